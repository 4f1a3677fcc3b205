// Decides which jobs to launch, keeps the oldest job's reservation, and says why it changes.
part reserving

import ./booking {
  Booking, Outlook, Placement, Promise, Request, accounts_for, are_oldest_first, earliest,
  gangs_fit, has_room, is_gang, is_gang_in, is_oldest_first, keep_or_replace, live_under, liveness,
  only_idle_taken, place,
}
import ./explanations { Facts, as_told, is_unbroken }
import ./gaps {
  fill_gaps, is_ended_by, leaves_room, overrun_by_launches, spares, stands, was_on_offer,
}
import ./protections { Protections, is_in_force }
import ./protocol { JobId, MachineId, Tick }
import ./topology { Switch }

// A reservation without its machines, which are too many to record with each gap filler.
pub data Turn { job: JobId, start: Tick }

pub type Reason =
  | oldest(busy: List<MachineId>)  // made, to wait for these machines
  | moved(lost: List<MachineId>, freed: List<MachineId>, returned: List<MachineId>)
  | at_risk(lost: List<MachineId>)  // kept, since nothing can replace these machines
  | no_room                         // no switch has enough live machines
  | displaced(older: JobId)
  | ended  // the result of an earlier launch came late
  | cancelled

pub data Change { job: JobId, before: Booking?, after: Booking?, reason: Reason }

pub type Decision = change(Change) | launch(Placement) | fill(Placement, ahead_of: Turn)

pub type Planner {
  pub readonly switches: List<Switch>,
  pub readonly reservation: Promise? = none,
  pub readonly protections: Protections,
  pub readonly previous: List<Outlook> = [],  // how the last round left the machines
  passed_over: Set<JobId> = Set(),            // jobs that have been told that there's no room
}
  // No round leaves a protection whose job is reserved for that start or an earlier one.
  claim every pub method {
    every protection in @protections.list {
      if @reservation is some(reservation) and reservation.job == protection.job {
        protection.booking.start < reservation.booking.start
      }
    }
  }

  // The loss of a reservation for want of room is never kept quiet as old news.
  claim if @reservation is some(reservation) { not @passed_over.has(reservation.job) }

pub fn Planner.new(switches: [Switch]) -> Planner {
  Planner { switches, protections: Protections(switches.sum(switch => switch.size())) }
}

// Whether a reserved or a protected start has come.
pub fn Planner.is_due(self, now: Tick) -> Bool {
  @reservation?.booking.start == now
    or @protections.list.any(protection => protection.booking.start == now)
}

// Plans one round, for a queue that has the oldest job first. Call it whenever the queue or a
// machine's outlook changes, and at each tick when it `is_due`.
//
// A round launches jobs in turn, and then in gaps. Either step can end protections, and one that
// the first has ended mustn't hold back the second.
pub fn Planner.plan(
  edit self,
  queue: [Request],
  cancelled_at: Map<JobId, Tick>,
  edit outlooks: [Outlook],
  now: Tick,
) -> List<Decision> {
  proved require @is_ready_for(queue, outlooks, now)

  // Each promised start is still to come, and its machines will be free for it.
  claim @is_respected_by(result)
  claim every promise in @promised() {
    now < promise.booking.start and promise.booking.will_be_free(outlooks)
  }

  // A waiting job keeps or regains each promised start whose machines all answer, unless an older
  // job overruns it or has the reservation. No reservation is left for the present tick, so if that
  // start has come, the job launches.
  claim every promise in (old self).promised() {
    if is_waiting(promise.job, queue) and promise.booking.is_sound(old outlooks) {
      is_ended_by(promise, placements(result))
        or @reserves_by(promise.job, promise.booking.start)
        or @is_behind(promise.job)
    }
  }

  // While a job is next in line, it has the reservation until it launches or misses its start.
  claim if old @reservation is some(reservation)
      and is_next(reservation.job, queue, @switches, liveness(old outlooks)) {
    launches(result, reservation.job)
      or @reservation?.job == reservation.job
      or (reservation.booking.start == now and not reservation.booking.is_sound(old outlooks))
  }

  // A promised start is protected until it ends in one of four ways, and nothing else is.
  claim every promise in (old self).promised() {
    @protections.list.has(promise) or @has_ended(promise, queue, placements(result), now)
  }

  claim every protection in @protections.list {
    (old self).promised().has(protection)
      and not @has_ended(protection, queue, placements(result), now)
  }

  // Only the reservation, and the protections that older jobs still have, keep a job out of a gap.
  claim every gap: Placement {
    if gap.serves(queue, @switches, now)
        and was_on_offer(gap, placements(result), old outlooks, now)
        and @allows(gap) {
      launches(result, gap.job)
    }
  }

  // Each job that's placed gets a whole gang of idle machines, and just one.
  claim every placed in placements(result) { placed.serves(queue, @switches, now) }
  claim every placed in placements(result) { placed.takes_idle(old outlooks, outlooks, now) }
  claim only_idle_taken(old outlooks, outlooks, now)
  claim accounts_for(placements(result), old outlooks, outlooks)
  claim are_oldest_first(placements(result))
  claim every placed in placements(result) { @reservation?.job != placed.job }
  claim every request in queue { @suits(request) }
  claim if @reservation is some(reservation) {
    any request in queue { request.job == reservation.job }
  }

  // The oldest job that's left, of those that there's room for, has the reservation.
  claim every request in queue {
    if has_room(request.size, @switches, liveness(outlooks)) {
      launches(result, request.job)
        or (@reservation is some(reservation) and reservation.job <= request.job)
    }
  }

  claim if @reservation is some(reservation) { is_best(reservation.booking, @switches, outlooks) }

  // The decisions tell of each change to the reservation.
  claim is_unbroken(old @reservation, result, now)
    and as_told(old @reservation, result) == @reservation

  // Each reason that they give is true.
  claim (old self).facts(queue, cancelled_at, old outlooks).bear_out_all(result, outlooks)
  claim @previous == outlooks

  var decisions = @launch_in_turn(queue, cancelled_at, edit outlooks, now)
  @end_protections(queue, decisions, outlooks, now)
  spec (halfway, in_turn, unfilled) = (self, placements(decisions), outlooks)
  fillers = @launch_in_gaps(queue, edit outlooks, now, edit decisions)
  if not fillers.is_empty() { @end_protections(queue, decisions, outlooks, now) }
  @previous = outlooks

  // The rest is proof, which joins what the two halves of the round claim.
  prove every promise in (old self).promised() {
    halfway.protections.list.has(promise) or halfway.has_ended(promise, queue, in_turn, now)
  }

  prove every protection in halfway.protections.list {
    protection.booking.will_be_free(outlooks)
      or @has_ended(protection, queue, placements(decisions), now)
  }

  prove every placed in fillers {
    every promise in @promised() { leaves_room(placed, promise.booking) }
  }

  proof overrun_by_launches(placements(decisions), old outlooks, outlooks, now)
  prove every gap: Placement {
    if @is_behind(gap.job) and was_on_offer(gap, placements(decisions), old outlooks, now) {
      was_on_offer(gap, fillers, unfilled, now)
    }
  }

  decisions
}

// Launches each job that's next in line, until one has to wait. That one gets the reservation.
fn Planner.launch_in_turn(
  edit self,
  queue: [Request],
  cancelled_at: Map<JobId, Tick>,
  edit outlooks: [Outlook],
  now: Tick,
) -> List<Decision> {
  spec facts = (old self).facts(queue, cancelled_at, old outlooks)

  proved require @is_ready_for(queue, outlooks, now)

  claim are_well_placed(placements(result), queue, @switches, old outlooks, outlooks, now)
  claim every placed in placements(result) {
    if @reservation is some(reservation) { placed.job < reservation.job }
  }

  claim facts.bear_out_all(result, outlooks)

  // A promised start that hasn't ended is protected, and these jobs haven't overrun it.
  claim every promise in (old self).promised() {
    @protections.list.has(promise) or @has_ended(promise, queue, placements(result), now)
  }

  claim every promise in (old self).promised() {
    promise.booking.will_be_free(outlooks) or @has_ended(promise, queue, placements(result), now)
  } by {
    overrun_by_launches(placements(result), old outlooks, outlooks, now)
  }

  var decisions = @withdraw_if_ended(queue, cancelled_at)
  room = most_live(@switches, outlooks)
  for place_in_line, request in queue {
    invariant every decision in decisions { decision is not :fill(_, _) }
    invariant are_well_placed(placements(decisions), queue, @switches, old outlooks, outlooks, now)
    invariant is_unbroken(old @reservation, decisions, now)
    invariant as_told(old @reservation, decisions) == @reservation
    invariant every decision in decisions {
      if decision is :change(change) { change.reason is not :oldest(_) and facts.bear_out(change) }
    }

    invariant if place_in_line < queue.size {
      every placed in placements(decisions) { placed.job < queue[place_in_line].job }
    }

    invariant every waiting in queue { @suits(waiting) }
    invariant if @reservation is not none {
      @reservation == old @reservation and outlooks == old outlooks
    }

    invariant if @reservation is none
        and old @reservation is some(reservation)
        and is_next(reservation.job, queue, @switches, liveness(old outlooks)) {
      launches(decisions, reservation.job)
        or (reservation.booking.start == now and not reservation.booking.is_sound(old outlooks))
    }

    invariant liveness(outlooks) == liveness(old outlooks)
    invariant every older in queue[..place_in_line] {
      launches(decisions, older.job) or not has_room(older.size, @switches, liveness(old outlooks))
    }

    invariant if @reservation is some(reservation) {
      any waiting in queue[place_in_line..] { waiting.job == reservation.job }
    }

    invariant every protection in @protections.list { (old self).promised().has(protection) }
    invariant every promise in (old self).promised() {
      if now < promise.booking.start and is_waiting(promise.job, queue) {
        @protections.list.has(promise)
          or @reservation == promise
          or launches(decisions, promise.job)
      }
    }

    invariant every promise in (old self).promised() {
      if is_waiting(promise.job, queue[..place_in_line])
          and promise.booking.is_sound(old outlooks) {
        is_ended_by(promise, placements(decisions))
      }
    }

    prove every promise in (old self).promised() {
      if promise.job == request.job and promise.booking.is_sound(old outlooks) {
        is_gang_in(promise.booking.machines, request.size, @switches)
          and (promise.booking.is_sound(outlooks) or is_ended_by(promise, placements(decisions)))
      }
    } by {
      overrun_by_launches(placements(decisions), old outlooks, outlooks, now)
    }

    if @passed_over.has(request.job) and request.size > room { continue }
    next = @find_start(request, outlooks, now, edit decisions) else continue
    if next.start > now { break }

    @reservation = none
    decisions.push(:launch(place(request, next.machines, edit outlooks, now)))
  }

  decisions
}

// Launches each job behind the reservation that fits in a gap, and returns those.
fn Planner.launch_in_gaps(
  edit self,
  queue: [Request],
  edit outlooks: [Outlook],
  now: Tick,
  edit decisions: List<Decision>,
) -> List<Placement> {
  proved require is_oldest_first(queue)

  // It adds just these launches to the decisions.
  claim @adds_fillers(result, old decisions, decisions, now)
  claim every placed in result { @is_behind(placed.job) }
  claim are_well_placed(result, queue, @switches, old outlooks, outlooks, now)

  // They leave room for the reservation, and for each protection that they don't end.
  claim if @reservation is some(reservation) and reservation.booking.will_be_free(old outlooks) {
    reservation.booking.will_be_free(outlooks)
  }

  claim every protection in @protections.list {
    if stands(protection, result, old outlooks) { protection.booking.will_be_free(outlooks) }
  }

  // Nothing else keeps a job out of a gap.
  claim every gap: Placement {
    if @reservation is some(reservation)
        and reservation.job < gap.job
        and gap.serves(queue, @switches, now)
        and was_on_offer(gap, result, old outlooks, now)
        and leaves_room(gap, reservation.booking)
        and spares(gap, @protections.list, result, old outlooks) {
      launches(decisions, gap.job)
    }
  }

  reservation = @reservation else return []
  younger = queue[queue.partition_point(request => request.job <= reservation.job)..]
  fillers = fill_gaps(younger, reservation.booking, @protections, @switches, edit outlooks, now)
  for done, placed in fillers {
    invariant @adds_fillers(fillers[..done], old decisions, decisions, now)

    _ = @passed_over.swap_remove(placed.job)
    decisions.push(:fill(placed, Turn { job: reservation.job, start: reservation.booking.start }))
  }

  fillers
}

// This is the only place where protections end. README.md lists the four ways, by these numbers.
fn Planner.end_protections(
  edit self,
  queue: [Request],
  decisions: [Decision],
  outlooks: [Outlook],
  now: Tick,
) {
  proved require is_oldest_first(queue)
  proved require if placements(decisions).is_empty() {
    every protection in @protections.list { protection.booking.will_be_free(outlooks) }
  }

  claim every promise: Promise {
    @protections.list.has(promise)
      == ((old @protections.list).has(promise)
        and now < promise.booking.start
        and not @reserves_by(promise.job, promise.booking.start)
        and is_waiting(promise.job, queue)
        and is_in_force(promise, placements(decisions), outlooks))
  }

  if @protections.list.is_empty() { return }

  launched = launched_jobs(decisions)
  has_ended = @protections.list.map(protection => {
    (job, start) = (protection.job, protection.booking.start)
    has_come = start <= now                                          // ending 1
    is_regained = @has_regained(job, start)                          // ending 2
    has_left_queue = launched.has(job) or not is_queued(job, queue)  // ending 3
    has_come or is_regained or has_left_queue
  })

  @protections.remove(has_ended)
  if not launched.is_empty() { @protections.remove_overrun(outlooks) }  // ending 4
}

fn Planner.has_regained(self, job: JobId, start: Tick) -> Bool {
  @reservation is some(reservation)
    and reservation.job == job
    and reservation.booking.start <= start
}

fn launched_jobs(decisions: [Decision]) -> Set<JobId> {
  claim every job: JobId { result.has(job) == launches(decisions, job) }
  claim result.is_empty() == placements(decisions).is_empty()

  var jobs = Set<JobId>()
  for done, decision in decisions {
    invariant every job: JobId { jobs.has(job) == launches(decisions[..done], job) }

    if decision is :launch(placed) | :fill(placed, _) { jobs.add(placed.job) }
  }

  jobs
}

fn is_queued(job: JobId, queue: [Request]) -> Bool {
  proved require is_oldest_first(queue)

  claim result == is_waiting(job, queue)

  queue.get(queue.partition_point(request => request.job < job))?.job == job
}

// The size of the largest gang that could be made of live machines.
fn most_live(switches: [Switch], outlooks: [Outlook]) -> Int {
  claim every size: Int {
    if size > result { not has_room(size, switches, liveness(outlooks)) }
  }

  claim every other: Booking {
    if other.is_sound(outlooks) and is_gang_in(other.machines, other.machines.size, switches) {
      other.machines.size <= result
    }
  }

  prove every switch in switches {
    switch.end > outlooks.size or every other: Booking {
      if other.is_sound(outlooks) and is_gang(other.machines, other.machines.size, switch) {
        other.machines.size <= live_under(switch, liveness(outlooks))
      }
    }
  } by {
    gangs_fit(switch, outlooks)
  }

  switches.map(switch => outlooks[switch.first..switch.end].count(each => each.is_live)).max()
    else 0
}

// The rest of this file is the terms that claims use, and lemmas.

// What a round relies on, of the queue and of how the last round left the promises.
spec fn Planner.is_ready_for(self, queue: [Request], outlooks: [Outlook], now: Tick) -> Bool {
  is_oldest_first(queue)
    and (every request in queue { @suits(request) })
    and (every promise in @promised() {
      now <= promise.booking.start and promise.booking.will_be_free(outlooks)
    })
    and if @reservation is some(reservation) { is_best(reservation.booking, @switches, @previous) }
}

spec fn Planner.facts(
  self,
  queue: [Request],
  cancelled_at: Map<JobId, Tick>,
  outlooks: [Outlook],
) -> Facts {
  Facts {
    queue,
    cancelled: cancelled_at.keys(),
    switches: @switches,
    previous: @previous,
    outlooks,
  }
}

spec fn Planner.adds_fillers(
  self,
  fillers: [Placement],
  before: [Decision],
  after: [Decision],
  now: Tick,
) -> Bool {
  placements(after) == placements(before) + fillers
    and (every decision in after {
      before.has(decision) or (decision is :fill(filler, _) and fillers.has(filler))
    })
    and every first: Promise? {
      if is_unbroken(first, before, now) and as_told(first, before) == @reservation {
        is_unbroken(first, after, now) and as_told(first, after) == @reservation
      }
    }
}

// Each of these jobs gets a whole gang of idle machines, and just one, and no other machine
// changes.
spec fn are_well_placed(
  launched: [Placement],
  queue: [Request],
  switches: [Switch],
  before: [Outlook],
  after: [Outlook],
  now: Tick,
) -> Bool {
  (every placed in launched { placed.serves(queue, switches, now) })
    and (every placed in launched { placed.takes_idle(before, after, now) })
    and only_idle_taken(before, after, now)
    and accounts_for(launched, before, after)
    and are_oldest_first(launched)
}

// No gap filler holds a machine past a reserved or a protected start that needs it.
spec fn Planner.is_respected_by(self, decisions: [Decision]) -> Bool {
  every decision in decisions {
    if decision is :fill(placed, _) {
      @reservation is some(reservation)
        and leaves_room(placed, reservation.booking)
        and every protection in @protections.list { leaves_room(placed, protection.booking) }
    }
  }
}

// The jobs that these decisions launch, whether in turn or in a gap.
pub spec fn placements(decisions: [Decision]) -> List<Placement> {
  last = decisions.last() else return []
  earlier = placements(decisions[..decisions.size - 1])
  match last {
    :change(_) => earlier
    :launch(placed) | :fill(placed, _) => earlier + [placed]
  }
}

pub spec fn launches(decisions: [Decision], job: JobId) -> Bool {
  any placed in placements(decisions) { placed.job == job }
}

// If any gang of live machines could be booked, then this is one, and none could start sooner.
pub spec fn is_best(booking: Booking, switches: [Switch], outlooks: [Outlook]) -> Bool {
  opaque
  every other: Booking {
    if other.is_sound(outlooks) and is_gang_in(other.machines, booking.machines.size, switches) {
      booking.is_sound(outlooks) and booking.start <= other.start
    }
  }
}

// The reserved start and the protected ones.
pub spec fn Planner.promised(self) -> List<Promise> {
  if @reservation is some(reservation) {
    @protections.list + [reservation]
  } else {
    @protections.list
  }
}

pub spec fn Planner.reserves_by(self, job: JobId, start: Tick) -> Bool {
  @reservation is some(reservation)
    and reservation.job == job
    and reservation.booking.start <= start
}

// An older job has the reservation, so this one can launch only as a gap filler.
pub spec fn Planner.is_behind(self, job: JobId) -> Bool {
  @reservation is some(reservation) and reservation.job < job
}

// A protection holds back only gap fillers that are younger than its job.
pub spec fn Planner.holds_back(self, protection: Promise, job: JobId) -> Bool {
  protection.job < job and @is_behind(job)
}

// It's for a gap filler, and leaves room for all that older jobs are promised.
spec fn Planner.allows(self, gap: Placement) -> Bool {
  @is_behind(gap.job)
    and every promise in @promised() { promise.job >= gap.job or leaves_room(gap, promise.booking) }
}

// The ways that a protection ends, in a round that `launched` these jobs.
spec fn Planner.has_ended(
  self,
  promise: Promise,
  queue: [Request],
  launched: [Placement],
  now: Tick,
) -> Bool {
  promise.booking.start <= now
    or @reserves_by(promise.job, promise.booking.start)
    or not is_waiting(promise.job, queue)
    or any placed in launched {
      placed.job == promise.job
        or not (@holds_back(promise, placed.job) or leaves_room(placed, promise.booking))
    }
}

pub spec fn is_waiting(job: JobId, queue: [Request]) -> Bool {
  any request in queue { request.job == job }
}

// It's waiting, and there's no room for any older job that is.
pub spec fn is_next(job: JobId, queue: [Request], switches: [Switch], live: [Bool]) -> Bool {
  is_waiting(job, queue) and every request in queue {
    request.job >= job or not has_room(request.size, switches, live)
  }
}

// All that this job is promised are gangs of the right size.
pub spec fn Planner.suits(self, request: Request) -> Bool {
  every promise in @promised() {
    if promise.job == request.job {
      is_gang_in(promise.booking.machines, request.size, @switches)
    }
  }
}

pub proof fn next_placement(decisions: [Decision], at: Int) {
  require 0 <= at < decisions.size

  spec count = placements(decisions[..at]).size
  claim if decisions[at] is :launch(placed) | :fill(placed, _) {
    placements(decisions).get(count) == placed
  }

  claim placements(decisions[..at + 1]).size
    == if decisions[at] is :change(_) { count } else { count + 1 }

  if at < decisions.size - 1 { next_placement(decisions[..decisions.size - 1], at) }
}
