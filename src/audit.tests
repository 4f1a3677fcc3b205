// The audit, which checks the rules in NOTES.md on a whole run. It reads only the run's record and
// its printed log, and calls none of the code that makes the decisions.
import ./booking { Promise }
import ./narrative
import ./planner { Change, Turn }
import ./protocol { JobId, LaunchId, MachineId, Tick }
import ./scenario { Scenario }
import ./scheduler { Notice, Outcome }
import ./simulation { Event, Run }
import ./totals { Totals }
import ./tracks { Status }
import ./transcript { read_log }

pub fn status_of(run: Run, machine: MachineId, at: Tick) -> Status {
  track = run.tracks[machine]
  track[track.partition_point(span => span.until <= at)].status
}

pub fn results_of(run: Run) -> List<Event> {
  run.events.filter(event => event.what is :notice(:ended(_, _)))
}

fn audit_gang(plot: Scenario, job: JobId, machines: [MachineId]) {
  size = plot.jobs[job].size
  expect machines.size == size and Set.of(machines).size == size
  expect plot.switches.any(each => machines.all(id => each.first <= id < each.end))
}

fn audit_launches(plot: Scenario, run: Run) {
  for launch in run.launches { audit_gang(plot, launch.lease.job, launch.members) }

  for track in run.tracks {
    for span in track {
      busy = span.status.busy_with else continue
      expect span.status.held_by == busy.launch
      expect span.until <= run.launches[busy.launch].lease.deadline
      if busy.phase != :running { continue }
      for member in run.launches[busy.launch].members {
        expect run.tracks[member].any(
          other => other.from < span.from and other.status.busy_with?.launch == busy.launch
        )
      }
    }
  }
}

// A machine computes on just those ticks when all of its launch's members are running that launch,
// and none is saving.
fn audit_computing(run: Run) {
  for id, launch in run.launches {
    for member in launch.members {
      for span in run.tracks[member] {
        statuses = launch.members.map(other => status_of(run, other, span.from))
        is_whole = statuses.all(status => is_running(status, id) and not status.is_saving)
        expect statuses.all(status => (status.is_computing and status.held_by == id) == is_whole)
      }
    }
  }

  for track in run.tracks {
    for span in track {
      if span.status.is_computing or span.status.is_saving {
        expect span.status.busy_with?.phase == :running
      }

      if span.status.condition == :down { expect span.status.busy_with is none }
    }
  }
}

fn is_running(status: Status, launch: LaunchId) -> Bool {
  status.busy_with is some(busy) and busy.launch == launch and busy.phase == :running
}

// What one member has done in one launch.
data Effort {
  progress: Int,
  saving: Int = 0,
  saved_at: Map<Int, Tick> = Map(),  // the last tick of each save that it finished
}

// Follows a member a tick at a time, and checks that it saves just when it should.
fn audit_member(plot: Scenario, run: Run, launch: LaunchId, member: MachineId) -> Effort {
  lease = run.launches[launch].lease
  job = plot.jobs[lease.job]
  var effort = Effort { progress: lease.resumes_from }, owed = 0, saved = 0
  for span in run.tracks[member] {
    if not is_running(span.status, launch) { continue }
    for now in span.from..span.until {
      expect span.status.is_saving == (owed > 0) and span.status.busy_with?.saved == saved
      if span.status.is_saving {
        effort.saving += 1
        owed -= 1
        if owed > 0 { continue }
        saved = effort.progress
        effort.saved_at[saved] = now
      } else if span.status.is_computing {
        effort.progress += 1
        plan = job.save_plan else continue
        if effort.progress % plan.interval == 0 and effort.progress < min(job.work, job.limit) {
          owed = plan.duration
        }
      }
    }
  }

  expect effort.progress <= min(job.work, job.limit)
  effort
}

fn audit_totals(plot: Scenario, run: Run, efforts: [List<Effort>]) {
  var computing = 0, saving = 0, needed = List.filled(plot.jobs.size, 0)
  for id, launch in run.launches {
    job = launch.lease.job
    for effort in efforts[id] {
      computing += effort.progress - launch.lease.resumes_from
      saving += effort.saving
      needed[job] = max(needed[job], plot.jobs[job].size * effort.progress)
    }
  }

  expect Totals(plot.jobs.size, run)
    == Totals { computing, repeated: computing - needed.sum(), saving }
  expect needed.sum() <= computing
}

// A machine that's released early must have been in reach since it stopped, so as to confirm it.
fn audit_reuse(run: Run) {
  for track in run.tracks {
    for hold in track.chunks_by(span => span.status.held_by) {
      launch = hold[0].status.held_by else continue
      released_at = hold[hold.size - 1].until
      last_busy = hold.find_last_where(span => span.status.busy_with is not none) else -1
      expect released_at > run.last_tick
        or released_at == run.launches[launch].lease.deadline
        or hold[last_busy + 1..].any(span => span.status.condition == :up)
    }
  }
}

// What a reader of the log would believe so far.
data Reader {
  efforts: List<List<Effort>>,  // what each launch's members really did, to judge the log by
  now: Tick = 0,
  reservation: Promise? = none,
  protected: List<Promise> = [],
  waiting: Set<JobId> = Set(),
  ended: Map<JobId, Outcome> = Map(),
  checkpoints: Map<JobId, Int> = Map(),
  silent: Set<MachineId> = Set(),
  held_until: Map<MachineId, Tick> = Map(),
  just_freed: Map<MachineId, Tick> = Map(),  // on this tick, each with the deadline that it had
  just_back: Set<MachineId> = Set(),
  unremarked: Set<MachineId> = Set(),  // silent, and not yet blamed for a reservation at risk
  told_no_room: Set<JobId> = Set(),
}

fn Reader.fits(self, plot: Scenario, job: JobId) -> Bool {
  plot.switches.any(each => {
    each.end - each.first - @silent.count(id => each.first <= id < each.end) >= plot.jobs[job].size
  })
}

fn Reader.is_next(self, plot: Scenario, job: JobId) -> Bool {
  @waiting.has(job) and @waiting.all(other => other >= job or not @fits(plot, other))
}

fn Reader.checkpoint(self, job: JobId) -> Int { @checkpoints.get(job) else 0 }

// The deadline that this job would have if it launched now.
fn Reader.deadline(self, plot: Scenario, id: JobId) -> Tick {
  job = plot.jobs[id]
  var deadline = @now + job.limit - @checkpoint(id) + 2 * plot.timeout
  if job.save_plan is some(plan) {
    first = @checkpoint(id) + plan.interval
    for _ in first..job.limit by plan.interval { deadline += plan.duration }
  }

  deadline
}

fn Reader.free_at(self, machine: MachineId) -> Tick { @held_until.get(machine) else @now }

// The first tick at which some switch is sure to have enough free machines that answer.
fn Reader.earliest_start(self, plot: Scenario, job: JobId) -> Tick? {
  var starts = List<Tick>()
  for switch in plot.switches {
    var ticks = List<Tick>()
    for id in switch.first..switch.end {
      if not @silent.has(id) { ticks.push(@free_at(id)) }
    }

    if ticks.sorted().get(plot.jobs[job].size - 1) is some(start) { starts.push(start) }
  }

  starts.min()
}

// Whether this job, as a gap filler, may hold the machine until the deadline.
fn Reader.can_spare(self, job: JobId, machine: MachineId, deadline: Tick) -> Bool {
  reservation = @reservation else panic("there's no gap without a reservation")
  not (@protected + [reservation]).any(promise => {
    promise.job < job
      and promise.booking.machines.has(machine)
      and @now < promise.booking.start < deadline
  })
}

fn Reader.has_gap(self, plot: Scenario, job: JobId) -> Bool {
  deadline = @deadline(plot, job)
  plot.switches.any(switch => {
    var spare = 0
    for machine in switch.first..switch.end {
      is_idle = not @held_until.has(machine) and not @silent.has(machine)
      if is_idle and @can_spare(job, machine, deadline) { spare += 1 }
    }

    spare >= plot.jobs[job].size
  })
}

fn Reader.read_change(edit self, plot: Scenario, change: Change) {
  if change.before is some(before) {
    expect @reservation == Promise { job: change.job, booking: before }
    @reservation = none
    if not @ended.has(change.job) {
      @protected.push(Promise { job: change.job, booking: before })
    }
  }

  if change.after is some(after) {
    expect @reservation is none and @is_next(plot, change.job)
    audit_gang(plot, change.job, after.machines)
    _ = @told_no_room.swap_remove(change.job)
    @reservation = Promise { job: change.job, booking: after }
    @protected.retain(
      protection => protection.job != change.job or protection.booking.start < after.start
    )
  }

  @check_reason(plot, change)
  if change.reason is :at_risk(lost) { @unremarked.retain(id => not lost.has(id)) }
  if change.reason is :no_room { expect @told_no_room.add(change.job) }
}

// A reason fits the change, and names just the machines that caused it.
fn Reader.check_reason(self, plot: Scenario, change: Change) {
  expect (change.after is none) == (change.reason is :no_room | :displaced(_) | :ended | :cancelled)
  match change.reason {
    :oldest(busy) => {
      expect change.before is none and busy.size > 0
      expect change.after is some(after)
        and busy == after.machines.filter(id => @held_until.get(id) == after.start)
    }
    :moved(lost, freed, returned) => {
      (some(before), some(after)) = (change.before, change.after) else panic("a move has two ends")
      expect after != before and @fits(plot, change.job)
      expect if after.start < before.start { freed.size + returned.size > 0 } else { lost.size > 0 }
      expect lost == before.machines.filter(id => @silent.has(id))
      expect returned == after.machines.filter(id => @just_back.has(id))
      expect freed == after.machines.filter(id => {
        @just_freed.get(id) is some(deadline) and deadline > after.start and not @just_back.has(id)
      })
    }
    :at_risk(lost) => {
      expect lost.size > 0
      expect change.before is some(before) and lost == before.machines.filter(id => @silent.has(id))
      expect change.after == change.before and not @fits(plot, change.job)
    }
    :no_room => expect not @fits(plot, change.job)
    :displaced(older) => expect older < change.job and @is_next(plot, older)
    :ended => expect @ended.get(change.job) is some(:finished | :out_of_time)
    :cancelled => expect @ended.get(change.job) == :cancelled
  }
}

fn Reader.read_launch(edit self, plot: Scenario, run: Run, id: LaunchId, ahead_of: Turn?) {
  launch = run.launches[id]
  if ahead_of is some(turn) {
    reservation = @reservation else panic("there's no gap without a reservation")
    expect turn == Turn { job: reservation.job, start: reservation.booking.start }
      and reservation.job < launch.lease.job
    expect launch.lease.deadline <= reservation.booking.start
      or launch.members.all(member => not reservation.booking.machines.has(member))
    expect launch.members.all(member => @can_spare(launch.lease.job, member, launch.lease.deadline))
    expect not @waiting.any(job => reservation.job < job < launch.lease.job and @has_gap(plot, job))
  } else {
    expect @is_next(plot, launch.lease.job)
    if @reservation.take() is some(reservation) {
      expect reservation.job == launch.lease.job
      expect reservation.booking.start == @now and reservation.booking.machines == launch.members
    }
  }

  @protected.retain(protection => {
    is_held_back = ahead_of is not none and protection.job < launch.lease.job
    is_overrun = launch.lease.deadline > protection.booking.start
      and launch.members.any(member => protection.booking.machines.has(member))
    protection.job != launch.lease.job and (is_held_back or not is_overrun)
  })

  expect launch.lease.resumes_from == @checkpoint(launch.lease.job)
  expect launch.lease.deadline == @deadline(plot, launch.lease.job)
  for member in launch.members {
    expect not @held_until.has(member) and not @silent.has(member)
    @held_until[member] = launch.lease.deadline
  }

  // Any launch shows that the job had room, so what it was told before explains no later wait.
  _ = @told_no_room.swap_remove(launch.lease.job)
  expect @waiting.swap_remove(launch.lease.job)
}

// A checkpoint only rises, and only to one that each member had really finished saving.
fn Reader.read_save(edit self, run: Run, launch: LaunchId, checkpoint: Int) {
  job = run.launches[launch].lease.job
  expect not @ended.has(job) and checkpoint > @checkpoint(job)
  expect @efforts[launch].all(effort => effort.saved_at.get(checkpoint) is some(at) and at < @now)
  @checkpoints[job] = checkpoint
}

fn Reader.read_end(edit self, plot: Scenario, run: Run, id: JobId, outcome: Outcome) {
  expect not @ended.has(id)
  @ended[id] = outcome
  _ = @waiting.swap_remove(id)
  @protected.retain(protection => protection.job != id)
  job = plot.jobs[id]
  if plot.switches.all(each => each.end - each.first < job.size) {
    expect outcome == :too_large
    return
  }

  if outcome == :cancelled {
    expect job.cancel_at == @now
    return
  }

  expect outcome == if job.work <= job.limit { :finished } else { :out_of_time }
  for number, launch in run.launches {
    if launch.lease.job != id { continue }
    if @efforts[number].all(effort => effort.progress == min(job.work, job.limit)) { return }
  }

  panic("{job.name} has a result that no launch computed")
}

fn Reader.read(edit self, plot: Scenario, run: Run, notice: Notice) {
  match notice {
    :submitted(job) => @waiting.add(job)
    :failed(launch, _) => {
      job = run.launches[launch].lease.job
      expect not @ended.has(job) and @waiting.add(job)
    }
    :reservation_changed(change) => @read_change(plot, change)
    :prepared(launch, ahead_of) => @read_launch(plot, run, launch, ahead_of)
    :saved(launch, checkpoint) => @read_save(run, launch, checkpoint)
    :ended(job, outcome) => @read_end(plot, run, job, outcome)
    :confirmed(_, machines) => for id in machines {
      @just_freed[id] = @held_until.swap_remove(id) else panic("machine {id} wasn't reservation")
    }
    :expired(_, machines) => for id in machines { expect @held_until.swap_remove(id) == @now }
    :silent(machines) => {
      @silent.extend(machines)
      @unremarked.extend(machines)
    }
    :back(machines) => for id in machines {
      expect @silent.swap_remove(id)
      @just_back.add(id)
    }
    :started(launch) => expect not @ended.has(run.launches[launch].lease.job)
  }
}

// The next job in line has the earliest reservation that it could, on machines that will be free.
fn Reader.check_reservation(self, plot: Scenario) {
  reservation = @reservation else {
    expect @waiting.all(job => not @fits(plot, job) and @told_no_room.has(job))
    return
  }

  expect @is_next(plot, reservation.job) and @now < reservation.booking.start
  expect reservation.booking.machines.all(id => @free_at(id) <= reservation.booking.start)

  // Older jobs have been told why they were passed over, and this one of each machine it has lost.
  expect @waiting.all(job => job >= reservation.job or @told_no_room.has(job))
  expect reservation.booking.machines.all(id => not (@silent.has(id) and @unremarked.has(id)))

  // If there's no room for the job, its reservation is only kept in case machines come back.
  if @earliest_start(plot, reservation.job) is some(start) {
    expect reservation.booking.start == start
      and reservation.booking.machines.all(id => not @silent.has(id))
  }
}

// No job is left waiting at the end of a tick in which it should have launched.
fn Reader.end_tick(edit self, plot: Scenario) {
  expect @held_until.all((_, deadline) => @now < deadline)
  for id, job in plot.jobs {
    if job.cancel_at == @now { expect @ended.has(id) }
  }

  for protection in @protected {
    if protection.booking.start > @now {
      expect protection.booking.machines.all(id => @free_at(id) <= protection.booking.start)
    } else {
      is_behind = @reservation is some(reservation) and reservation.job < protection.job
      expect is_behind or protection.booking.machines.any(id => @silent.has(id))
    }
  }

  @protected.retain(protection => protection.booking.start > @now)
  @check_reservation(plot)
  reservation = @reservation else return
  expect not @waiting.any(job => job > reservation.job and @has_gap(plot, job))
}

// Ticks that have no line in the log are checked too.
fn Reader.advance(edit self, plot: Scenario, to: Tick) {
  while @now < to {
    @end_tick(plot)
    @just_freed.clear()
    @just_back.clear()
    @now += 1
  }
}

// Whether all that could still happen after this tick is that a result arrives, or that a machine
// that's gone for good is released.
fn is_stalled(plot: Scenario, run: Run, now: Tick) -> Bool {
  script = plot.jobs.map(job => job.cancel_at else job.at)
    + plot.faults.map(fault => fault.until else fault.at)
  if script.any(at => now < at + plot.timeout) { return false }

  statuses = List.filled_by(run.tracks.size, id => status_of(run, id, now))
  if statuses.any(status => status.condition == :up and status.held_by is not none) { return false }

  var left: List<Int?> = plot.jobs.map(job => some(Int(job.size)))
  for event in run.events {
    if event.at <= now and event.what is :notice(:ended(job, _)) { left[job] = none }
  }

  smallest = left.filter_map(size => size).min() else return false
  plot.switches.all(each => {
    statuses[each.first..each.end].count(status => status.condition == :up) < smallest
  })
}

// A run is stuck on the first tick that it's stalled with no result to come.
fn audit_ending(plot: Scenario, run: Run) {
  if run.ending != :stuck { return }
  expect is_stalled(plot, run, run.last_tick)
  expect not is_stalled(plot, run, run.last_tick - 1) or results_of(run).last()?.at == run.last_tick
}

pub fn audit(plot: Scenario, run: Run) {
  audit_ending(plot, run)
  audit_launches(plot, run)
  audit_computing(run)
  audit_reuse(run)

  printed = read_log(narrative.tell(plot, run), plot, run.launches)
  expect printed == run.events

  efforts = List.filled_by(run.launches.size, id => {
    run.launches[id].members.map(member => audit_member(plot, run, id, member))
  })

  audit_totals(plot, run, efforts)

  var reader = Reader { efforts }
  for event in printed {
    reader.advance(plot, event.at)
    if reader.reservation is some(reservation) { expect event.at <= reservation.booking.start }
    if event.what is :notice(notice) { reader.read(plot, run, notice) }
  }

  reader.advance(plot, run.last_tick + 1)
  if run.ending == :complete { expect reader.ended.size == plot.jobs.size }
}
