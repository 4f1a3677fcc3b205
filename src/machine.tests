import ./protocol { Command }
import ./saves { SavePlan }

const prepare: Command = :prepare(Lease { job: 0, limit: 3, deadline: 50 })

fn after(orders: [(LaunchId, Command)], now: Tick = 0) -> Machine {
  var machine = Machine()
  for (launch, command) in orders { machine.obey(Order { machine: 0, launch, command }, now) }
  machine
}

test "a machine runs only the launch that it has joined" {
  expect after([(1, prepare)]).phase == :joined
  expect after([(1, prepare), (1, :start)]).phase == :running
  expect after([(1, :start)]).standing() is none
  expect after([(1, prepare), (each(0, 2), :start)]).phase == :joined
}

test "repeated and stale orders change nothing" {
  running = after([(1, prepare), (1, :start)])
  expect after([(1, prepare), (1, :start), (1, prepare), (0, :stop), (0, prepare)]) == running
}

test "a stop that overtakes its prepare still stops the launch" {
  expect after([(1, :stop), (1, prepare), (1, :start)]).phase == :stopped
  expect after([(1, :stop), (2, prepare)]).phase == :joined
}

test "a crashed machine doesn't rejoin its launch" {
  var machine = after([(1, prepare)])
  machine.halt()
  machine.obey(Order { machine: 0, launch: 1, command: each(prepare, :start) }, 1)
  expect machine.standing() == Standing { launch: 1, phase: :stopped }
}

test "a machine stops by itself at the deadline, and won't join after it" {
  var machine = after([(1, prepare), (1, :start)])
  machine.watch_deadline(49)
  expect machine.phase == :running
  machine.watch_deadline(50)
  expect machine.phase == :stopped
  expect after([(1, prepare)], now: 50).standing() is none
}

test "a job may use all of its limit, and no more" {
  work = each(3, 4)
  var machine = after([(1, prepare), (1, :start)])
  for now in 0..3 { machine.compute(work, now) }
  expect machine.phase == if work == 3 { :finished } else { :out_of_time }
}

const saving_lease = Lease {
  job: 0,
  limit: 6,
  deadline: 50,
  save_plan: SavePlan { interval: 2, duration: 3 },
}

// A machine that has been running by itself for this many ticks.
fn after_running(ticks: Int, work: Int = 6, lease: Lease = saving_lease) -> Machine {
  var machine = after([(1, :prepare(lease)), (1, :start)])
  for now in 0..ticks {
    if machine.is_saving(now) { machine.save(now) } else { machine.compute(work, now) }
  }

  machine
}

test "a machine reports a checkpoint once it has finished saving it" {
  saved = List.filled_by(13, ticks => after_running(ticks).standing()?.saved)
  expect saved == [0, 0, 0, 0, 0, 2, 2, 2, 2, 2, 4, 4, 4]
}

test "nothing is saved at the end of the work, or at the limit" {
  expect after_running(7, work: 4).standing() == Standing { launch: 1, phase: :finished, saved: 2 }
  expect after_running(12, work: 7).standing()
    == Standing { launch: 1, phase: :out_of_time, saved: 4 }
}

test "a crash, a stop or the deadline loses the save under way, and keeps the one before" {
  var machine = after_running(9)
  match each("crash", "stop", "deadline") {
    "crash" => machine.halt()
    "stop" => machine.obey(Order { machine: 0, launch: 1, command: :stop }, 9)
    else => machine.watch_deadline(50)
  }

  expect not machine.is_saving(9)
  expect machine.standing() == Standing { launch: 1, phase: :stopped, saved: 2 }
}

test "a repeated order doesn't disturb a save" {
  var machine = after_running(9)
  machine.obey(Order { machine: 0, launch: 1, command: each(:prepare(saving_lease), :start) }, 9)
  expect machine == after_running(9)
}

test "one launch's checkpoint isn't reported as the next one's" {
  var machine = after_running(5)
  machine.halt()
  machine.obey(Order { machine: 0, launch: 2, command: each(prepare, :stop) }, 5)
  expect machine.standing() is some(Standing { launch: 2, saved: 0, .. })
}

test "the work, the limit and the saves all go by progress, and not by steps in this launch" {
  lease = Lease { ..saving_lease, resumes_from: 2 }
  expect after_running(0, lease: lease).saved == 0
  expect after_running(1, 3, lease).standing() == Standing { launch: 1, phase: :finished }
  expect after_running(7, 9, lease).standing()
    == Standing { launch: 1, phase: :out_of_time, saved: 4 }
}
