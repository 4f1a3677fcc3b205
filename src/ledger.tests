import ./protocol { Standing }

const lease = Lease { job: 0, limit: 10, deadline: 50 }

fn with_launch() -> Ledger {
  var ledger = Ledger(3)
  _ = ledger.open([0, 1], lease, 0)
  ledger
}

fn Ledger.hear(edit self, machine: MachineId, launch: LaunchId, phase: Phase) {
  @record(Report { machine, standing: Standing { launch, phase }, sent_at: 0 })
}

test "a launch starts once every member has joined, however often one answers" {
  var ledger = with_launch()
  for machine in [0, 0, 2] { ledger.hear(machine, 0, :joined) }
  expect not ledger.try_start(0)
  expect ledger.order_for(0) is none
  expect ledger.order_for(1)?.command == :prepare(lease)

  ledger.hear(1, 0, :joined)
  expect ledger.try_start(0)
  expect ledger.order_for(each(0, 1))?.command == :start
}

test "answers to an earlier launch neither start nor free a later one" {
  var ledger = with_launch()
  expect ledger.try_release(0, 50) and ledger.try_release(1, 50)
  launch = ledger.open([0, 1], Lease { ..lease, deadline: 100 }, 50)
  phase = each(Phase.all)
  for machine in 0..2 { ledger.hear(machine, 0, phase) }
  expect not ledger.try_start(launch)
  expect not ledger.try_release(0, 60)
}

test "a late answer doesn't bring back a member that has stopped" {
  var ledger = with_launch()
  ledger.hear(0, 0, :stopped)
  for machine in 0..2 { ledger.hear(machine, 0, :joined) }
  expect not ledger.try_start(0)
}

test "a failed launch's machine is freed by its confirmation or by the deadline" {
  var ledger = with_launch()
  ledger.stop(0)
  expect not ledger.try_release(0, 5)
  ledger.hear(0, 0, :stopped)
  expect ledger.try_release(0, 5)

  expect ledger.order_for(1)?.command == :stop
  expect not ledger.try_release(1, 49)
  expect ledger.try_release(1, 50)
}
