// Makes, moves and withdraws the reservation, and gives the reason for each change.
part of planner

// A job that has left the queue gives up its reservation.
fn Planner.withdraw_if_ended(
  edit self,
  queue: [Request],
  cancelled_at: Map<JobId, Tick>,
) -> List<Decision> {
  proved require is_oldest_first(queue)

  job = @reservation?.job else return []
  if is_queued(job, queue) { return [] }
  [@record_change(job, none, if cancelled_at.has(job) { :cancelled } else { :ended })]
}

// Finds a start for the job that's next in line, and brings the reservation up to date with it.
fn Planner.find_start(
  edit self,
  request: Request,
  outlooks: [Outlook],
  now: Tick,
  edit decisions: List<Decision>,
) -> Booking? {
  proved require @suits(request)
  proved require if @reservation is some(reservation) {
    request.job <= reservation.job and is_best(reservation.booking, @switches, @previous)
  }

  proved require if @reservation is some(reservation) {
    now <= reservation.booking.start and reservation.booking.will_be_free(outlooks)
  }

  claim if result is some(next) and next.start > now { @reservation?.booking == next }

  // It adds only changes, with true reasons, and they tell of all that it does to the reservation.
  claim placements(decisions) == placements(old decisions)
  claim every decision in decisions {
    facts = Facts {
      queue: [request],
      cancelled: [],
      switches: @switches,
      previous: @previous,
      outlooks,
    }

    (old decisions).has(decision)
      or (decision is :change(change)
        and change.reason is not :ended | :cancelled
        and facts.bear_out(change)
        and (if change.reason is :oldest(_) {
          change.after == result and result is some(next) and now < next.start
        })
        and if change.before is not none { old @reservation is not none })
  }

  claim every first: Promise? {
    if is_unbroken(first, old decisions, now)
        and as_told(first, old decisions) == old @reservation {
      is_unbroken(first, decisions, now) and as_told(first, decisions) == @reservation
    }
  }

  claim if result is some(next) {
    is_best(next, @switches, outlooks) and next.will_be_free(outlooks)
  }

  // The only start that it may newly protect is the one that was reserved.
  claim every protection in @protections.list {
    (old @protections.list).has(protection)
      or (now < protection.booking.start and old @reservation == protection)
  }

  claim every promise in (old self).promised() {
    promise.booking.start <= now
      or @protections.list.has(promise)
      or @reservation == promise
      or (promise.job == request.job
        and result is some(next)
        and next.start <= promise.booking.start)
  }

  // A reservation is lost only if it can't be kept when it comes, or to an older job with room.
  claim if old @reservation is some(reservation) and reservation.job == request.job {
    if result is none {
      reservation.booking.start == now and not reservation.booking.is_sound(outlooks)
    }
  } else if result is none {
    @reservation == old @reservation and @protections.list == old @protections.list
  } else {
    has_room(request.size, @switches, liveness(outlooks))
  }

  claim if result is none {
    @reservation?.job != request.job and not has_room(request.size, @switches, liveness(outlooks))
  }

  claim every other: Booking {
    if other.is_sound(outlooks) and is_gang_in(other.machines, request.size, @switches) {
      result is some(next) and next.start <= other.start
    }
  }

  claim if result is some(next) { is_gang_in(next.machines, request.size, @switches) }
  claim if result is some(next) and next.start <= now { next.is_sound(outlooks) }
  claim if @reservation is some(reservation) {
    if result is some(next) {
      reservation.job == request.job and reservation.booking == next
    } else {
      old @reservation == reservation
    }
  }

  found = if @booking_of(request.job) is some(current) {
    @update_reservation(request, current, outlooks, now, edit decisions)
  } else {
    @make_reservation(request, outlooks, now, edit decisions)
  }

  if found is none and not @passed_over.has(request.job) {
    decisions.push(@record_change(request.job, none, :no_room))
    @passed_over.add(request.job)
  }

  found
}

fn Planner.make_reservation(
  edit self,
  request: Request,
  outlooks: [Outlook],
  now: Tick,
  edit decisions: List<Decision>,
) -> Booking? {
  found = try earliest(@switches, outlooks, request.size)
  _ = @passed_over.swap_remove(request.job)
  if copy @reservation is some(younger) {
    decisions.push(@record_change(younger.job, none, :displaced(request.job)))

    // The older job may be out of the way again in time for this start.
    if now < younger.booking.start { @protections.add(younger) }
  }

  if found.start > now {
    busy = found.machines.filter(machine => outlooks[machine].free_at == found.start)

    // If it waited for no machine, it could start a tick sooner.
    prove not Booking { ..found, start: found.start - 1 }.is_sound(outlooks)
    prove busy.size > 0
    decisions.push(@record_change(request.job, found, :oldest(busy)))
  }

  found
}

fn Planner.update_reservation(
  edit self,
  request: Request,
  current: Booking,
  outlooks: [Outlook],
  now: Tick,
  edit decisions: List<Decision>,
) -> Booking? {
  proved require @reservation == Promise { job: request.job, booking: current }
  proved require current.machines.size == request.size and current.will_be_free(outlooks)
  proved require is_best(current, @switches, @previous)

  // A move to a later start protects the one that it leaves.
  claim if result is some(next) {
    every promise in (old self).promised() {
      if now < promise.booking.start
          and (promise.job != request.job or promise.booking.start < next.start) {
        @protections.list.has(promise)
      }
    }
  }

  lost = current.machines.filter(machine => not outlooks[machine].is_live)
  next = keep_or_replace(current, @switches, outlooks, request.size) else {
    // If it were dropped at once, a brief silence would let long jobs take its other machines.
    if now >= current.start { return none }
    if lost.any(machine => @previous[machine].is_live) {
      decisions.push(@record_change(request.job, current, :at_risk(lost)))
    }

    return current
  }

  if next != current {
    // The last round left the best booking, so a better one wasn't to be had then.
    prove if next.start < current.start or not current.is_sound(@previous) {
      not next.is_sound(@previous)
    }

    (freed, returned) = @gains(next)
    decisions.push(@record_change(request.job, next, :moved(lost, freed, returned)))

    // The silent machines may yet answer in time for the start that it had.
    if now < current.start < next.start {
      @protections.add(Promise { job: request.job, booking: current })
    }
  }

  next
}

// The machines that ruled this booking out in the last round: those held too long, and the silent.
fn Planner.gains(self, next: Booking) -> (List<MachineId>, List<MachineId>) {
  claim next.is_sound(@previous) or result.0.size + result.1.size > 0
  claim every id in result.0 {
    next.machines.has(id) and @previous.get(id) is some(was) and was.free_at > next.start
  }

  claim every id in result.1 {
    next.machines.has(id) and @previous.get(id)?.is_live == false
  }

  returned = next.machines.filter(machine => not @previous[machine].is_live)
  freed = next.machines.filter(
    machine => @previous[machine].is_live and @previous[machine].free_at > next.start
  )
  (freed, returned)
}

fn Planner.booking_of(self, job: JobId) -> Booking? {
  if @reservation is some(reservation) and reservation.job == job {
    reservation.booking
  } else {
    none
  }
}

// Apart from a launch that uses it up, this is the only way that a reservation changes.
fn Planner.record_change(edit self, job: JobId, after: Booking?, reason: Reason) -> Decision {
  proved require after is none or not @passed_over.has(job)

  before = @booking_of(job)
  if after is some(next) {
    @reservation = Promise { job, booking: next }
  } else if before is not none {
    @reservation = none
  }

  :change(Change { job, before, after, reason })
}
