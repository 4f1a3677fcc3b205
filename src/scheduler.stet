// The rules that the scheduler follows. It knows of the machines only what their reports tell it.
import ./booking {
  Booking, GangSize, Outlook, Placement, Promise, Request, are_oldest_first, has_room, is_gang_in,
  is_oldest_first, liveness,
}
import ./gaps { leaves_room }
import ./ledger { Launch, Ledger, steps_chain }
import ./planner {
  Change, Decision, Planner, Turn, is_best, is_next, is_waiting, launches, next_placement,
  placements,
}
import ./protocol { JobId, LaunchId, Lease, MachineId, Order, Report, Standing, Tick }
import ./saves { SavePlan }
import ./tally { Tally }
import ./timing { join_by, lease_time, repeat_interval }
import ./topology { Switch }

pub type Outcome = finished | out_of_time | too_large | cancelled

pub type Trouble =
  | dropped_out(MachineId)
  | silent(List<MachineId>)
  | not_joined(List<MachineId>)
  | overdue

pub type Notice =
  | submitted(JobId)
  | reservation_changed(Change)
  | prepared(LaunchId, ahead_of: Turn?)
  | started(LaunchId)
  | saved(LaunchId, checkpoint: Int)
  | failed(LaunchId, Trouble)
  | confirmed(LaunchId, List<MachineId>)  // released, having confirmed that they stopped
  | expired(LaunchId, List<MachineId>)    // released at the deadline
  | ended(JobId, Outcome)
  | silent(List<MachineId>)
  | back(List<MachineId>)

pub data Entry {
  request: Request,
  limit: Int,
  save_plan: SavePlan?,
  checkpoint: Size = 0,  // the highest that all the members of one launch have reported
  has_ended: Bool,
}

pub type Scheduler {
  pub readonly switches: List<Switch>,
  timeout: Int,
  pub readonly ledger: Ledger,
  pub readonly planner: Planner,
  last_heard: List<Tick>,
  is_live: List<Bool>,
  pub readonly jobs: List<Entry> = [],
  pub readonly queue: List<Request> = [],  // oldest first
  pub readonly open: List<LaunchId> = [],  // the launches that still hold a machine
  pub readonly tallies: Map<LaunchId, Tally> = Map(),
  pub readonly cancelled_at: Map<JobId, Tick> = Map(),
  needs_plan: Bool = false,
  advanced: List<LaunchId> = [],  // the launches whose new stage hasn't been sent yet
  pub readonly notices: List<Notice> = [],
}
  // No job is lost. Each has ended, is waiting or has a launch under way.
  claim every id, job in @jobs {
    job.has_ended
      or @queue.has(job.request)
      or any launch in @ledger.launches { launch.lease.job == id and launch.stage != :stopping }
  }

  // A job waits in the place that its age gives it, for what it now needs.
  claim is_oldest_first(@queue)
  claim every id, job in @jobs { job.request.job == id }
  claim every request in @queue {
    request.job < @jobs.size
      and @jobs[request.job].request == request
      and not @jobs[request.job].has_ended
  }

  // The time that it waits for allows for just the computing and saving after its checkpoint.
  claim every job in @jobs {
    job.request.ticks == lease_time(job.checkpoint, job.limit, job.save_plan, @timeout)
  }

  // No checkpoint that all of a launch's members are known to have saved is above its job's.
  claim every id, tally in @tallies {
    @ledger.launches.get(id) is some(launch)
      and tally.members == launch.members
      and @jobs.get(launch.lease.job) is some(job)
      and tally.saved_by_all <= job.checkpoint
  }

  // A job's checkpoint never goes down, and each launch begins from the one that its job has then.
  claim every method {
    old @jobs.size <= @jobs.size
      and every id, job in old @jobs { job.checkpoint <= @jobs[id].checkpoint }
  }
  claim every method {
    every id in old @ledger.launches.size..@ledger.launches.size {
      lease = @ledger.launches[id].lease
      @jobs.get(lease.job)?.checkpoint == lease.resumes_from
    }
  }

  // Every launch has as many machines as its job asked for, all under one switch.
  claim every launch in @ledger.launches {
    launch.lease.job < @jobs.size
      and is_gang_in(launch.members, @jobs[launch.lease.job].request.size, @switches)
  }

  // It has its job's limit, and saves as its job asked.
  claim every launch in @ledger.launches {
    @jobs.get(launch.lease.job) is some(job)
      and launch.lease.limit == job.limit
      and launch.lease.save_plan == job.save_plan
  }

  // A launch that's under way is supervised. Its job hasn't ended, isn't waiting and has no other.
  claim every id, launch in @ledger.launches {
    if launch.stage != :stopping {
      @open.has(id)
        and not @jobs[launch.lease.job].has_ended
        and every request in @queue { request.job != launch.lease.job }
    }
  }
  claim every id, launch in @ledger.launches {
    every earlier in 0..id {
      if @ledger.launches[earlier].lease.job == launch.lease.job {
        @ledger.launches[earlier].stage == :stopping
      }
    }
  }

  // It keeps all of its machines.
  claim every id, launch in @ledger.launches {
    if launch.stage != :stopping {
      every member in launch.members {
        member < @ledger.holds.size and @ledger.holds[member]?.launch == id
      }
    }
  }

  // No machine is held by a launch that's no longer supervised.
  claim every held in @ledger.holds {
    if held is some(hold) { @open.has(hold.launch) }
  }

  // No launch holds a machine past a reserved or a protected start that needs it.
  claim every promise in @planner.promised() {
    every machine in promise.booking.machines { @ledger.is_free_by(machine, promise.booking.start) }
  }

  // A tick only skips planning if the last plan still stands.
  claim @needs_plan or @has_best_reservation()
  claim @needs_plan or every protection in @planner.protections.list {
    @has_silent(protection.booking) or @planner.is_behind(protection.job)
  }

  // The reservation changes only in a tick, where that's explained.
  claim every pub method except [tick] { identical(@planner, old @planner) }

  // Only a report can have a job called finished.
  claim every method except [receive, conclude] { finishes_no_more(@notices, old @notices) }

  // Only `cancel` cancels a job, and nothing undoes that.
  claim every method except [cancel] { identical(@cancelled_at, old @cancelled_at) }
  claim every job, _ in @cancelled_at { @jobs.get(job)?.has_ended == true }

  // Only `cancel` has a job called cancelled, and that job is never given another result.
  claim every method except [cancel] { cancels_no_more(@notices, old @notices) }
  claim every notice in @notices { @agrees_with(notice) }

  // A cancelled job's launches are all stopping, and it never gets another.
  claim every launch in @ledger.launches {
    if @cancelled_at.has(launch.lease.job) { launch.stage == :stopping }
  }
  claim every method {
    every id in old @ledger.launches.size..@ledger.launches.size {
      not @cancelled_at.has(@ledger.launches[id].lease.job)
    }
  }

  // If the reserved job has left the queue, that's because it has ended.
  claim if @planner.reservation is some(reservation) {
    @jobs.get(reservation.job) is some(job) and (job.has_ended or @queue.has(job.request))
  }

  // The planner's next round relies on these.
  claim @is_live.size == @ledger.holds.size
  claim @planner.switches == @switches
  claim if @planner.reservation is some(reservation) {
    is_best(reservation.booking, @switches, @planner.previous)
  }
  claim every promise in @planner.promised() {
    promise.job < @jobs.size
      and is_gang_in(promise.booking.machines, @jobs[promise.job].request.size, @switches)
  }

pub fn Scheduler.new(switches: [Switch], timeout: Int) -> Scheduler {
  machines = switches.sum(switch => switch.size())
  Scheduler {
    switches,
    timeout,
    ledger: Ledger(machines),
    planner: Planner(switches),
    last_heard: List.filled(machines, 0),
    is_live: List.filled(machines, true),
  }
}

// Jobs are numbered in the order of these calls.
pub fn Scheduler.submit(edit self, size: GangSize, limit: Int, save_plan: SavePlan? = none) {
  claim @jobs.size == old @jobs.size + 1 and (old @jobs).is_prefix_of(@jobs)

  // A job is only refused if it's larger than every switch.
  claim @jobs.last() is some(job)
    and job.request.size == size
    and job.limit == limit
    and job.save_plan == save_plan
    and job.has_ended == every switch in @switches { switch.end - switch.first < size }

  request = Request { job: @jobs.size, size, ticks: lease_time(0, limit, save_plan, @timeout) }
  is_too_large = @switches.all(switch => switch.size() < size)
  @jobs.push(Entry { request, limit, save_plan, has_ended: is_too_large })
  @notices.push(:submitted(request.job))
  if is_too_large {
    @notices.push(:ended(request.job, :too_large))
  } else {
    enqueue(edit @queue, request)
  }

  @needs_plan = true
}

pub fn Scheduler.receive(edit self, report: Report) {
  claim @ledger.learns_only(old @ledger, report) and @ledger.starts_safely(old @ledger)

  // A job ends just when a result comes from one of its own launches.
  claim @jobs.size == old @jobs.size and every id, job in old @jobs {
    is_result = report.standing is some(standing)
      and standing.phase is :finished | :out_of_time
      and @ledger.launches.get(standing.launch)?.lease.job == id
    @jobs[id].has_ended == (job.has_ended or is_result) and @jobs[id].asks_the_same_as(job)
  }

  // It's called finished only if that's what the report says.
  claim every notice in @notices {
    if notice is :ended(id, :finished) and not (old @notices).has(notice) {
      report.standing is some(standing)
        and standing.phase == :finished
        and @ledger.launches.get(standing.launch)?.lease.job == id
    }
  }

  claim @counts_only(old self, report.machine, report.standing)
  claim if report.standing is some(standing) { @has_counted(report.machine, standing) }

  // A report that was long on its way doesn't show that its machine is still alive.
  @last_heard[report.machine] = max(@last_heard[report.machine], report.sent_at)
  @ledger.record(report)
  standing = report.standing else return
  job = @ledger.launches[standing.launch].lease.job
  @count_save(report.machine, standing)
  match standing.phase {
    :joined | :running => {}
    :finished => @conclude(job, :finished)
    :out_of_time => @conclude(job, :out_of_time)
    :stopped => @abandon(standing.launch, :dropped_out(report.machine))
  }
}

pub fn Scheduler.cancel(edit self, job: JobId, now: Tick) {
  claim @ledger.holds == old @ledger.holds and @ledger.starts_safely(old @ledger)
  claim @ledger.launches.size == old @ledger.launches.size

  // It ends this job, and no other.
  claim @jobs.size == old @jobs.size and every id, was in old @jobs {
    @jobs[id] == if id == job { Entry { ..was, has_ended: true } } else { was }
  }

  claim every id: JobId {
    is_new = id == job and not (old @jobs)[job].has_ended
    @cancelled_at.get(id) == if is_new { now } else { (old @cancelled_at).get(id) }
  }

  claim @notices
    == if (old @jobs)[job].has_ended {
      old @notices
    } else {
      old @notices + [:ended(job, :cancelled)]
    }

  if @jobs[job].has_ended { return }
  @retire(job)
  @cancelled_at[job] = now
  @notices.push(:ended(job, :cancelled))
}

// Call this once each tick, after that tick's jobs, reports and cancels. Returns the orders to
// send, and what has happened since the last call.
pub fn Scheduler.tick(edit self, now: Tick) -> (List<Order>, List<Notice>) {
  proved require every promise in @planner.promised() { now <= promise.booking.start }

  // Together these say that once a promised start has come, with all its machines answering, a job
  // that's next in line isn't left waiting.
  claim every promise in @planner.promised() { now < promise.booking.start }
  claim every promise in (old @planner).promised() { @honors(promise, old @ledger) }

  // No gap filler pushes back an older job's start, whoever has the reservation meanwhile.
  claim every promise in (old @planner).promised() { @protects(promise, old @ledger, now) }

  // A job that stays next in line keeps the reservation, unless a machine is silent at its start.
  claim if old @planner.reservation is some(reservation)
      and @is_still_next(reservation.job, old @ledger) {
    @planner.reservation?.job == reservation.job
      or (reservation.booking.start == now and @has_silent(reservation.booking))
  }

  // Each change that the planner makes is passed on.
  claim every Planner.plan(_, _, _, _, _) returned decisions { tell_of(result.1, decisions) }

  // A tick never decides that a job has finished, or is cancelled.
  claim finishes_no_more(result.1, old @notices)
  claim cancels_no_more(result.1, old @notices)
  claim @notices.is_empty() and every notice in result.1 { @agrees_with(notice) }

  // A cancelled job's machines are only ever told to stop.
  claim every order in result.0 {
    order.command == :stop or not @cancelled_at.has(@ledger.launches[order.launch].lease.job)
  }

  claim @has_best_reservation()
  claim @jobs == old @jobs and identical(@tallies, old @tallies)
  claim @ledger.may_follow(old @ledger, now)
  claim every order in result.0 { @ledger.allows(order) }

  @listen_for_silence(now)
  for launch in copy @open {
    invariant @ledger.may_follow(old @ledger, now)

    @supervise(launch, now)
  }

  @open = @open.filter(launch => @held_by(launch).size > 0)
  if @planner.is_due(now) { @needs_plan = true }
  if @needs_plan { @plan(now) }
  (@due_orders(now), replace(edit @notices, []))
}

fn enqueue(edit queue: List<Request>, request: Request) {
  proved require is_oldest_first(queue), every other in queue { other.job != request.job }

  claim is_oldest_first(queue) and queue.has(request)
  claim every other in queue { other == request or (old queue).has(other) }
  claim every other in old queue { queue.has(other) }

  queue.insert(queue.partition_point(other => other.job < request.job), request)
}

// Replaces a job's request, if it's waiting. Returns whether it is.
fn renew(edit queue: List<Request>, request: Request) -> Bool {
  proved require is_oldest_first(queue)

  claim result == is_waiting(request.job, old queue)
  claim if result { queue.has(request) } else { queue == old queue }
  claim queue.size == old queue.size and every at, other in old queue {
    queue[at] == if other.job == request.job { request } else { other }
  }

  place = queue.partition_point(other => other.job < request.job)
  if queue.get(place)?.job != request.job { return false }
  queue[place] = request
  true
}

// A save counts however late it's reported, even if its launch no longer holds the machine.
fn Scheduler.count_save(edit self, machine: MachineId, standing: Standing) {
  claim @counts_only(old self, machine, standing) and @has_counted(machine, standing)
  claim @ledger == old @ledger

  launch = @ledger.launches[standing.launch]
  edit job = @jobs[launch.lease.job]
  if standing.saved <= job.checkpoint or job.has_ended { return }

  edit tally = @tallies.get_or_insert_by(standing.launch, () => Tally(launch.members))
  tally.record(machine, standing.saved)
  if tally.saved_by_all <= job.checkpoint { return }

  job.checkpoint = tally.saved_by_all
  @notices.push(:saved(standing.launch, job.checkpoint))

  // Its next launch needs less time, so if it's waiting, it may now fit in a gap.
  job.request.ticks = lease_time(job.checkpoint, job.limit, job.save_plan, @timeout)
  if renew(edit @queue, job.request) { @needs_plan = true }
}

// A result counts even if its launch was given up on, and then any retry is called off.
fn Scheduler.conclude(edit self, job: JobId, outcome: Outcome) {
  proved require outcome != :cancelled

  if @jobs[job].has_ended { return }
  @retire(job)
  @notices.push(:ended(job, outcome))
}

// Ends a job, takes it out of the queue and stops its launches.
fn Scheduler.retire(edit self, job: JobId) {
  @jobs[job].has_ended = true
  @queue.retain(request => request.job != job)
  @needs_plan = true
  tries = @open.filter(launch => @ledger.launches[launch].lease.job == job)
  @ledger.stop_all(tries)
  @advanced.extend(tries)
}

fn Scheduler.abandon(edit self, launch: LaunchId, trouble: Trouble) {
  claim @ledger.holds == old @ledger.holds and @ledger.launches.size == old @ledger.launches.size
  claim every id, was in old @ledger.launches {
    @ledger.launches[id] == if id == launch { Launch { ..was, stage: :stopping } } else { was }
  }

  if @ledger.launches[launch].stage == :stopping { return }
  @ledger.stop(launch)
  @advanced.push(launch)
  @notices.push(:failed(launch, trouble))
  enqueue(edit @queue, @jobs[@ledger.launches[launch].lease.job].request)
  @needs_plan = true
}

fn Scheduler.listen_for_silence(edit self, now: Tick) {
  var silent = List<MachineId>(), back = List<MachineId>()
  for machine, heard in @last_heard {
    is_live = now - heard < @timeout
    if is_live == @is_live[machine] { continue }
    @is_live[machine] = is_live
    @needs_plan = true
    if is_live { back.push(machine) } else { silent.push(machine) }
  }

  if not silent.is_empty() { @notices.push(:silent(silent)) }
  if not back.is_empty() { @notices.push(:back(back)) }
}

fn Scheduler.supervise(edit self, launch: LaunchId, now: Tick) {
  claim @ledger.may_follow(old @ledger, now)

  if @trouble(launch, now) is some(trouble) { @abandon(launch, trouble) }
  if @ledger.try_start(launch) {
    @advanced.push(launch)
    @notices.push(:started(launch))
  }

  if @ledger.launches[launch].stage == :stopping { @release(launch, now) }
}

fn Scheduler.trouble(self, id: LaunchId, now: Tick) -> Trouble? {
  launch = @ledger.launches[id]
  silent = launch.members.filter(member => not @is_live[member])
  if not silent.is_empty() { return :silent(silent) }
  if now >= launch.lease.deadline { return :overdue }

  if launch.stage != :preparing or now < join_by(launch.prepared_at, @timeout) { return none }
  missing = launch.members.filter(member => @ledger.answer(id, member) == :awaited)
  if missing.is_empty() { none } else { :not_joined(missing) }
}

fn Scheduler.held_by(self, launch: LaunchId) -> List<MachineId> {
  @ledger.launches[launch].members.filter(member => @ledger.answer(launch, member) is not none)
}

// When the members that have confirmed stopping no longer wait for the rest. A cancel can't free
// those others any sooner, since they may still be computing.
fn Scheduler.settle_by(self, launch: LaunchId) -> Tick {
  lease = @ledger.launches[launch].lease
  cancelled_at = @cancelled_at.get(lease.job) else return lease.deadline
  min(cancelled_at + @timeout, lease.deadline)
}

fn Scheduler.release(edit self, launch: LaunchId, now: Tick) {
  proved require @ledger.launches.get(launch)?.stage == :stopping

  claim @ledger.may_follow(old @ledger, now)

  held = @held_by(launch)

  // The live members go back together. One at a time, they'd look like gaps, and small jobs would
  // take them from a gang that could have had them all a moment later.
  is_settling = held.any(member => @is_live[member] and @ledger.answer(launch, member) != :stopped)
  if is_settling and now < @settle_by(launch) { return }

  var confirmed = List<MachineId>(), expired = List<MachineId>()
  for member in held {
    has_confirmed = @ledger.answer(launch, member) == :stopped
    if not @ledger.try_release(member, now) { continue }
    @needs_plan = true
    if has_confirmed { confirmed.push(member) } else { expired.push(member) }
  }

  if not confirmed.is_empty() { @notices.push(:confirmed(launch, confirmed)) }
  if not expired.is_empty() { @notices.push(:expired(launch, expired)) }
}

fn Scheduler.outlook(self, machine: MachineId, now: Tick) -> Outlook {
  held_until = @ledger.holds[machine].map(hold => @ledger.launches[hold.launch].lease.deadline)
  Outlook { is_live: @is_live[machine], free_at: held_until else now }
}

fn Scheduler.plan(edit self, now: Tick) {
  proved require @needs_plan
  proved require every promise in @planner.promised() { now <= promise.booking.start }

  claim every Planner.plan(_, _, _, _, _) returned made { tell_of(@notices, made) }
  claim every promise in @planner.promised() { now < promise.booking.start }
  claim @ledger.may_follow(old @ledger, now)
  claim every promise in (old @planner).promised() { @honors(promise, old @ledger) }
  claim every promise in (old @planner).promised() { @protects(promise, old @ledger, now) }
  claim if old @planner.reservation is some(reservation)
      and @is_still_next(reservation.job, old @ledger) {
    @planner.reservation?.job == reservation.job
      or (reservation.booking.start == now and @has_silent(reservation.booking))
  }

  var outlooks = List.filled_by(@is_live.size, machine => @outlook(machine, now))
  prove liveness(outlooks) == @is_live

  decisions = @planner.plan(@queue, @cancelled_at, edit outlooks, now)
  @carry_out(decisions, now)

  prove every id in 0..outlooks.size { outlooks[id] == @outlook(id, now) }
  proof if @planner.reservation is some(reservation) {
    best_is_earliest(self, reservation.booking, outlooks, now)
  }

  @needs_plan = false
}

fn Scheduler.carry_out(edit self, decisions: [Decision], now: Tick) {
  proved require @needs_plan and are_oldest_first(placements(decisions))
  proved require every placed in placements(decisions) { @planner.reservation?.job != placed.job }
  proved require every placed in placements(decisions) { placed.serves(@queue, @switches, now) }
  proved require every placed in placements(decisions) {
    every promise in @planner.promised() { leaves_room(placed, promise.booking) }
  }

  claim @ledger.may_follow(old @ledger, now)

  claim tell_of(@notices, decisions)
  claim is_recorded(placements(decisions), old @ledger, @ledger)
  claim every placed in placements(decisions) { @has_launched(placed, old @ledger) }

  // Just the jobs that were placed leave the queue, each for a new launch.
  claim every request in @queue {
    (old @queue).has(request) and not launches(decisions, request.job)
  }

  claim every request in old @queue {
    @queue.has(request) or any id in old @ledger.launches.size..@ledger.launches.size {
      @ledger.launches[id].lease.job == request.job
    }
  }

  for done, decision in decisions {
    invariant tell_of(@notices, decisions[..done])
    invariant every placed in placements(decisions[..done]) { @has_launched(placed, old @ledger) }
    invariant is_recorded(placements(decisions[..done]), old @ledger, @ledger)
    invariant every request in @queue {
      (old @queue).has(request) and not launches(decisions[..done], request.job)
    }

    invariant every request in old @queue {
      @queue.has(request) or any id in old @ledger.launches.size..@ledger.launches.size {
        @ledger.launches[id].lease.job == request.job
      }
    }

    invariant @ledger.may_follow(old @ledger, now)
    invariant every i in placements(decisions[..done]).size..placements(decisions).size {
      placements(decisions)[i].serves(@queue, @switches, now)
    }

    spec before = @ledger
    proof next_placement(decisions, done)
    match decision {
      :change(change) => @notices.push(:reservation_changed(change))
      :launch(placed) => @prepare(placed, none, now)
      :fill(placed, ahead_of) => @prepare(placed, ahead_of, now)
    }

    proof steps_chain(old @ledger, before, @ledger, now)
  }
}

fn Scheduler.prepare(edit self, placed: Placement, ahead_of: Turn?, now: Tick) {
  proved require @needs_plan and @planner.reservation?.job != placed.job
  proved require any request in @queue {
    request.job == placed.job and is_gang_in(placed.machines, request.size, @switches)
  }

  proved require every promise in @planner.promised() { leaves_room(placed, promise.booking) }

  claim is_recorded([placed], old @ledger, @ledger)
  claim every tick: Tick { @ledger.may_follow(old @ledger, tick) }
  claim every request in old @queue { request.job == placed.job or @queue.has(request) }

  job = @jobs[placed.job]
  lease = Lease {
    job: placed.job,
    limit: job.limit,
    deadline: placed.deadline,
    save_plan: job.save_plan,
    resumes_from: job.checkpoint,
  }

  launch = @ledger.open(placed.machines, lease, now)
  @queue.retain(request => request.job != placed.job)
  @open.push(launch)
  @advanced.push(launch)
  @notices.push(:prepared(launch, ahead_of))
}

fn Scheduler.due_orders(edit self, now: Tick) -> List<Order> {
  claim every order in result { @ledger.allows(order) }

  advanced = replace(edit @advanced, [])
  due = if now % repeat_interval(@timeout) == 0 { @open[..] } else { advanced[..] }
  due.flat_map(launch => @held_by(launch).filter_map(member => @ledger.order_for(member)))
}

// The rest of this file is the terms that claims use, and a lemma.

// The highest checkpoint that this machine is known to have saved in this launch, or 0.
pub spec fn Scheduler.known_save(self, launch: LaunchId, machine: MachineId) -> Int {
  if @tallies.get(launch) is some(tally) { tally.saved_by(machine) } else { 0 }
}

// A reported save is remembered, unless it could no longer raise its job's checkpoint.
pub spec fn Scheduler.has_counted(self, machine: MachineId, said: Standing) -> Bool {
  @ledger.launches.get(said.launch) is some(launch)
    and @jobs.get(launch.lease.job) is some(job)
    and (job.has_ended or said.saved <= max(job.checkpoint, @known_save(said.launch, machine)))
}

// A report raises only what's known of its sender in the launch that it names. It can raise only
// that job's checkpoint, and only to the lowest that's known of that launch's members.
pub spec fn Scheduler.counts_only(
  self,
  earlier: Scheduler,
  sender: MachineId,
  said: Standing?,
) -> Bool {
  (every launch: LaunchId {
    every machine: MachineId {
      known = @known_save(launch, machine)
      before = earlier.known_save(launch, machine)
      known == before
        or (known > before
          and machine == sender
          and said is some(news)
          and news.launch == launch
          and news.saved == known)
    }
  })
    and @jobs.size == earlier.jobs.size
    and every id, job in @jobs {
      job.checkpoint == earlier.jobs[id].checkpoint
        or (said is some(news)
          and @is_lowest_known(news.launch, job.checkpoint)
          and @ledger.launches[news.launch].lease.job == id)
    }
}

pub spec fn Scheduler.is_lowest_known(self, id: LaunchId, checkpoint: Int) -> Bool {
  @ledger.launches.get(id) is some(launch)
    and (every member in launch.members { checkpoint <= @known_save(id, member) })
    and any member in launch.members { checkpoint == @known_save(id, member) }
}

pub spec fn finishes_no_more(notices: [Notice], earlier: [Notice]) -> Bool {
  every notice in notices {
    if notice is :ended(_, :finished) { earlier.has(notice) }
  }
}

pub spec fn cancels_no_more(notices: [Notice], earlier: [Notice]) -> Bool {
  every notice in notices {
    if notice is :ended(_, :cancelled) { earlier.has(notice) }
  }
}

// A job that's given a result has ended, and that result is `cancelled` just when the job was.
pub spec fn Scheduler.agrees_with(self, notice: Notice) -> Bool {
  if notice is :ended(job, outcome) {
    @jobs.get(job)?.has_ended == true and (outcome == :cancelled) == @cancelled_at.has(job)
  }
}

pub spec fn Entry.asks_the_same_as(self, other: Entry) -> Bool {
  @request.size == other.request.size and @limit == other.limit and @save_plan == other.save_plan
}

// If there's room for a waiting job, then it or an older one has the reservation. If any gang of
// answering machines could be booked for that job, it has one, and none could start sooner.
pub spec fn Scheduler.has_best_reservation(self) -> Bool {
  (every request in @queue {
    if has_room(request.size, @switches, @is_live) {
      @planner.reservation is some(reservation) and reservation.job <= request.job
    }
  })
    and if @planner.reservation is some(reservation) {
      (any request in @queue { request.job == reservation.job })
        and is_earliest(reservation.booking, @switches, @ledger, @is_live)
    }
}

pub spec fn is_earliest(booking: Booking, switches: [Switch], books: Ledger, live: [Bool]) -> Bool {
  every other: Booking {
    if is_gang_in(other.machines, booking.machines.size, switches)
        and can_keep(other, books, live) {
      booking.start <= other.start and can_keep(booking, books, live)
    }
  }
}

pub spec fn can_keep(booking: Booking, books: Ledger, live: [Bool]) -> Bool {
  every machine in booking.machines {
    live.get(machine) == true and books.is_free_by(machine, booking.start)
  }
}

// This job is still waiting and next in line, and no older one has launched since.
pub spec fn Scheduler.is_still_next(self, job: JobId, earlier: Ledger) -> Bool {
  is_next(job, @queue, @switches, @is_live)
    and every id in earlier.launches.size..@ledger.launches.size {
      @ledger.launches[id].lease.job >= job
    }
}

// A waiting job is kept from a start that it was promised only by a silent machine, or by an older
// job that has the reservation or has just overrun that start.
pub spec fn Scheduler.honors(self, promise: Promise, earlier: Ledger) -> Bool {
  not is_waiting(promise.job, @queue)
    or @planner.reserves_by(promise.job, promise.booking.start)
    or @has_silent(promise.booking)
    or @planner.is_behind(promise.job)
    or any placed: Placement {
      @has_launched(placed, earlier)
        and placed.job < promise.job
        and not leaves_room(placed, promise.booking)
    }
}

// A start that a waiting job has lost is protected until it comes, or a job that it doesn't hold
// back overruns it.
pub spec fn Scheduler.protects(self, promise: Promise, earlier: Ledger, now: Tick) -> Bool {
  not is_waiting(promise.job, @queue)
    or @planner.reserves_by(promise.job, promise.booking.start)
    or @planner.protections.list.has(promise)
    or promise.booking.start == now
    or any placed: Placement {
      @has_launched(placed, earlier)
        and not (@planner.holds_back(promise, placed.job) or leaves_room(placed, promise.booking))
    }
}

pub spec fn Scheduler.has_silent(self, booking: Booking) -> Bool {
  any machine in booking.machines { @is_live.get(machine) == false }
}

spec fn Scheduler.has_launched(self, placed: Placement, earlier: Ledger) -> Bool {
  any id in earlier.launches.size..@ledger.launches.size {
    launch = @ledger.launches[id]
    launch.lease.job == placed.job
      and launch.members == placed.machines
      and launch.lease.deadline == placed.deadline
  }
}

pub spec fn tell_of(notices: [Notice], decisions: [Decision]) -> Bool {
  every decision in decisions {
    if decision is :change(change) { notices.has(:reservation_changed(change)) }
  }
}

// These jobs' machines are now held until their deadlines, and the others are as they were.
spec fn is_recorded(made: [Placement], before: Ledger, after: Ledger) -> Bool {
  (every placed in made {
    every id in placed.machines {
      before.held_until(id) is none and after.held_until(id) == placed.deadline
    }
  })
    and every id: MachineId {
      after.held_until(id) == before.held_until(id)
        or any placed in made { placed.machines.has(id) }
    }
}

proof fn best_is_earliest(scheduler: Scheduler, booking: Booking, outlooks: [Outlook], now: Tick) {
  require now < booking.start, is_best(booking, scheduler.switches, outlooks)
  require outlooks.size == scheduler.is_live.size
  require every id in 0..outlooks.size { outlooks[id] == scheduler.outlook(id, now) }

  claim is_earliest(booking, scheduler.switches, scheduler.ledger, scheduler.is_live)

  prove every other: Booking {
    if can_keep(other, scheduler.ledger, scheduler.is_live) {
      Booking { ..other, start: max(other.start, now) }.is_sound(outlooks)
    }
  }
}
