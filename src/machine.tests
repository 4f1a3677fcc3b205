import ./protocol { Command }

const prepare: Command = :prepare(Lease { job: 0, limit: 3, deadline: 50 })

fn after(orders: [(LaunchId, Command)], now: Tick = 0) -> Machine {
  var machine = Machine()
  for (launch, command) in orders { machine.obey(Order { machine: 0, launch, command }, now) }
  machine
}

test "a machine runs only the launch that it has joined" {
  expect after([(1, prepare)]).phase == :joined
  expect after([(1, prepare), (1, :start)]).phase == :running
  expect after([(1, :start)]).standing() is none
  expect after([(1, prepare), (each(0, 2), :start)]).phase == :joined
}

test "repeated and stale orders change nothing" {
  running = after([(1, prepare), (1, :start)])
  expect after([(1, prepare), (1, :start), (1, prepare), (0, :stop), (0, prepare)]) == running
}

test "a stop that overtakes its prepare still stops the launch" {
  expect after([(1, :stop), (1, prepare), (1, :start)]).phase == :stopped
  expect after([(1, :stop), (2, prepare)]).phase == :joined
}

test "a crashed machine doesn't rejoin its launch" {
  var machine = after([(1, prepare)])
  machine.halt()
  machine.obey(Order { machine: 0, launch: 1, command: each(prepare, :start) }, 1)
  expect machine.standing() == Standing { launch: 1, phase: :stopped }
}

test "a machine stops by itself at the deadline, and won't join after it" {
  var machine = after([(1, prepare), (1, :start)])
  machine.watch_deadline(49)
  expect machine.phase == :running
  machine.watch_deadline(50)
  expect machine.phase == :stopped
  expect after([(1, prepare)], now: 50).standing() is none
}

test "a job may use all of its limit, and no more" {
  work = each(3, 4)
  var machine = after([(1, prepare), (1, :start)])
  for now in 0..3 { machine.compute(work, now) }
  expect machine.phase == if work == 3 { :finished } else { :out_of_time }
}
