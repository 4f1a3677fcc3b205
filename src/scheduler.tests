import ./planner { Reason }
import ./protocol { Phase, Standing }

// One job, whose launch 0 is prepared on both machines at tick 0, with a deadline of 140.
fn preparing(save_plan: SavePlan? = none) -> Scheduler {
  var scheduler = Scheduler([Switch { name: "a", first: 0, end: 2 }], 20)
  scheduler.submit(2, 100, save_plan)
  _ = scheduler.tick(0)
  scheduler
}

fn Scheduler.hear(
  edit self,
  now: Tick,
  phases: [(MachineId, Phase)],
  saved: Int = 0,
) -> List<Notice> {
  for (machine, phase) in phases {
    @receive(Report { machine, standing: Standing { launch: 0, phase, saved }, sent_at: now })
  }

  @tick(now).1.filter(notice => notice is not :reservation_changed(_))
}

test "a launch is prepared, started, finished and released" {
  var scheduler = preparing()
  expect scheduler.hear(1, [(0, :joined)]).is_empty()
  expect scheduler.tick(2).0.map(order => order.machine) == [1]
  expect scheduler.hear(3, [(1, :joined)]) == [:started(0)]
  expect scheduler.hear(10, [(0, :finished)]) == [:ended(0, :finished)]
  expect scheduler.hear(11, [(1, :finished)]) == [:confirmed(0, [0, 1])]
  expect scheduler.open.is_empty()
}

test "a member that doesn't join in time fails the launch, and the job keeps its place" {
  var scheduler = preparing()
  scheduler.submit(1, 5)
  scheduler.receive(Report { machine: 1, standing: none, sent_at: 19 })
  expect scheduler.hear(20, [(0, :joined)]) == [:submitted(1), :failed(0, :not_joined([1]))]
  expect scheduler.hear(21, [(0, :stopped)]).is_empty()
  expect scheduler.hear(22, [(1, :stopped)]) == [:confirmed(0, [0, 1]), :prepared(1, none)]
  expect scheduler.ledger.launches[1].lease.job == 0
}

test "a silent member is held until the deadline" {
  var scheduler = preparing()
  expect scheduler.hear(20, [(0, :joined)]) == [:silent([1]), :failed(0, :silent([1]))]
  expect scheduler.hear(21, [(0, :stopped)]) == [:confirmed(0, [0])]
  expect scheduler.hear(139, [(0, :stopped)]).is_empty()
  expect scheduler.hear(140, []) == [:expired(0, [1])]
}

test "a member that answers but hasn't said that it stopped isn't called confirmed" {
  var scheduler = preparing()
  _ = scheduler.hear(2, [(0, :joined), (1, :joined)])
  expect scheduler.hear(139, [(0, :stopped), (1, :running)]) == [:failed(0, :dropped_out(0))]
  expect scheduler.hear(140, []) == [:confirmed(0, [0]), :expired(0, [1]), :prepared(1, none)]
}

test "an old report doesn't revive a silent machine" {
  var scheduler = preparing()
  _ = scheduler.hear(20, [(0, :joined)])
  scheduler.receive(Report { machine: 1, standing: none, sent_at: 0 })
  expect scheduler.hear(21, []).is_empty()
}

test "a job that no switch could ever hold is refused" {
  var scheduler = preparing()
  scheduler.submit(3, 5)
  expect scheduler.hear(1, []) == [:submitted(1), :ended(1, :too_large)]
}

// Its three saves put the deadline of `preparing` off to 155.
const with_saves = SavePlan { interval: 30, duration: 5 }

test "a checkpoint is logged once, when the last member reports it" {
  var scheduler = preparing(with_saves)
  expect scheduler.hear(1, [(0, :running), (0, :running)], saved: 60).is_empty()
  expect scheduler.hear(2, [(1, :running), (1, :running)], saved: 30) == [:saved(0, 30)]
  expect scheduler.hear(3, [(0, :running)], saved: 30).is_empty()
  expect scheduler.hear(4, [(1, :running)], saved: 90) == [:saved(0, 60)]
}

test "a checkpoint is logged before anything else that its report causes" {
  var scheduler = preparing(with_saves)
  _ = scheduler.hear(1, [(0, :running)], saved: 30)
  if each(true, false) {
    expect scheduler.hear(2, [(1, :finished)], saved: 30) == [:saved(0, 30), :ended(0, :finished)]
  } else {
    expect scheduler.hear(2, [(1, :stopped)], saved: 30)
      == [:saved(0, 30), :failed(0, :dropped_out(1))]
  }
}

test "no checkpoint is logged for a job that has ended" {
  var scheduler = preparing(with_saves)
  expect scheduler.hear(1, [(0, :finished), (1, :running)], saved: 90) == [:ended(0, :finished)]
}

test "a save counts even after its launch has released the machines" {
  var scheduler = preparing(with_saves)
  _ = scheduler.hear(40, [(0, :stopped)], saved: 30)
  expect scheduler.hear(155, []) == [:silent([0]), :expired(0, [1])]
  expect scheduler.hear(900, [(1, :stopped)], saved: 30) == [:saved(0, 30), :back([1])]
}

test "a retry resumes from the checkpoint, and its members have one timeout to join" {
  var scheduler = preparing(with_saves)
  expect scheduler.hear(10, [(0, :stopped), (1, :stopped)], saved: 30).has(:prepared(1, none))
  lease = scheduler.ledger.launches[1].lease
  expect lease.resumes_from == 30 and lease.deadline == 10 + 70 + 2 * 5 + 2 * 20

  // A higher checkpoint changes nothing about the launch that's under way.
  expect scheduler.hear(29, [(0, :stopped), (1, :stopped)], saved: 60) == [:saved(0, 60)]
  expect scheduler.ledger.launches[1].lease == lease
  expect scheduler.hear(30, []) == [:failed(1, :not_joined([0, 1]))]
}

test "a waiting job takes a gap on the tick that its checkpoint rises" {
  var scheduler =
    Scheduler([Switch { name: "a", first: 0, end: 1 }, Switch { name: "b", first: 1, end: 4 }], 20)
  scheduler.submit(2, 110)
  scheduler.submit(3, 10)
  scheduler.submit(1, 100, SavePlan { interval: 50, duration: 1 })
  _ = scheduler.tick(0)
  scheduler.receive(Report { machine: 3, standing: none, sent_at: 39 })
  expect scheduler.hear(40, [(1, :joined), (2, :joined)])
    == [:silent([0]), :started(0), :failed(1, :silent([0]))]

  // The report is too old to revive its machine, so the checkpoint is the only news.
  standing = Standing { launch: 1, phase: :running, saved: 50 }
  scheduler.receive(Report { machine: 0, standing, sent_at: 10 })
  expect scheduler.hear(41, []) == [:saved(1, 50), :prepared(2, Turn { job: 1, start: 150 })]
}

test "a cancelled launch is stopped and not started, though all its members have joined" {
  var scheduler = preparing()
  for machine in 0..2 {
    standing = Standing { launch: 0, phase: :joined }
    scheduler.receive(Report { machine, standing, sent_at: 1 })
  }

  scheduler.cancel(0, 3)
  (orders, notices) = scheduler.tick(3)
  expect notices == [:ended(0, :cancelled)]
  expect orders.map(order => (order.machine, order.command)) == [(0, :stop), (1, :stop)]
}

test "no late report changes a cancelled job" {
  var scheduler = preparing(with_saves)
  scheduler.cancel(0, 1)
  _ = scheduler.tick(1)
  phase = each(Phase.all)
  notices = scheduler.hear(2, [(0, phase), (1, phase)], saved: 30)
  expect if phase.is_active { notices.is_empty() } else { notices == [:confirmed(0, [0, 1])] }
}

test "cancelling a job that has ended does nothing" {
  var scheduler = preparing()
  _ = scheduler.hear(1, [(0, :finished)])
  scheduler.cancel(0, 2)
  expect scheduler.tick(2).1.is_empty() and scheduler.cancelled_at.is_empty()
}

test "a withdrawn reservation blames a cancel only if no result came first" {
  var scheduler = preparing()
  _ = scheduler.hear(1, [(0, :stopped)])
  (phase, outcome, reason) = each(
    (Phase.running, Outcome.cancelled, Reason.cancelled),
    (Phase.finished, Outcome.finished, Reason.ended),
  )
  scheduler.receive(Report { machine: 1, standing: Standing { launch: 0, phase }, sent_at: 1 })
  scheduler.cancel(0, 2)

  before = Booking { start: 140, machines: [0, 1] }
  expect scheduler.tick(2).1.filter(notice => notice is not :confirmed(_, _))
    == [:ended(0, outcome), :reservation_changed(Change { job: 0, before, after: none, reason })]
}

test "a member that has stopped waits for the rest until one timeout after a cancel" {
  var scheduler = preparing()
  has_failed = each(false, true)
  _ = scheduler.hear(2, [(0, if has_failed { :stopped } else { :joined }), (1, :joined)])
  scheduler.cancel(0, 10)
  expect scheduler.hear(10, []) == [:ended(0, :cancelled)]
  expect scheduler.hear(29, [(0, :stopped), (1, :joined)]).is_empty()
  expect scheduler.hear(30, []) == [:confirmed(0, [0])]
  expect scheduler.hear(31, [(1, :stopped)]) == [:confirmed(0, [1])]
}

test "a cancel just before the deadline doesn't put off the release" {
  var scheduler = preparing()
  _ = scheduler.hear(2, [(0, :joined), (1, :joined)])
  scheduler.cancel(0, 139)
  _ = scheduler.hear(139, [(0, :stopped), (1, :running)])
  expect scheduler.hear(140, []) == [:confirmed(0, [0]), :expired(0, [1])]
}
