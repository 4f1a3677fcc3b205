// Slips younger jobs in around the reservation, and the protected starts of older jobs.
import ./booking {
  Booking, Outlook, Placement, Request, Reservation, accounts_for, are_oldest_first, fits_among,
  free_by, is_gang, is_gang_in, is_oldest_first, only_idle_taken, place,
}
import ./protocol { JobId, MachineId, Tick }
import ./topology { Switch }

// Keeps, for each machine, the first start that needs it.
fn note_start(edit starts: Map<MachineId, Tick>, booking: Booking) {
  claim every machine: MachineId {
    before = (old starts).get(machine)
    first = min(before else booking.start, booking.start)
    starts.get(machine) == if booking.machines.has(machine) { first } else { before }
  }

  for machine in booking.machines {
    edit start = starts.get_or_insert(machine, booking.start)
    start = min(start, booking.start)
  }
}

// Picks idle machines for a job that's launched out of turn, under the first switch with enough.
fn first_gap(
  switches: [Switch],
  request: Request,
  reserved: Booking,
  protected_from: Map<MachineId, Tick>,
  outlooks: [Outlook],
  now: Tick,
) -> List<MachineId>? {
  claim if result is some(gang) { is_gang_in(gang, request.size, switches) }
  claim if result is some(gang) { Booking { start: now, machines: gang }.is_sound(outlooks) }
  claim if result is some(gang) and now + request.ticks > reserved.start {
    every machine in gang { not reserved.machines.has(machine) }
  }

  claim if result is some(gang) {
    every machine in gang {
      if protected_from.get(machine) is some(start) { now + request.ticks <= start }
    }
  }

  claim result is not none or every other: Placement {
    if is_gang_in(other.machines, request.size, switches)
        and fits(other, reserved, protected_from, outlooks, now) {
      other.deadline < now + request.ticks
    }
  }

  // This goes by the deadline, since a launch that fails may hold its machines until then.
  deadline = now + request.ticks
  promised = Set.of(reserved.machines)
  for switch in switches {
    usable = free_by(now, switch, outlooks).filter(machine => {
      if protected_from.get(machine) is some(start) and start < deadline { return false }
      deadline <= reserved.start or not promised.has(machine)
    })

    prove every other: Placement {
      if is_gang(other.machines, request.size, switch)
          and fits(other, reserved, protected_from, outlooks, now)
          and other.deadline >= deadline {
        request.size <= usable.size
      }
    } by {
      fits_among(other.machines, usable)
    }

    if usable.size < request.size { continue }

    // A short job takes reserved machines first, since only the others will do for a long one.
    return usable.sorted_by(machine => not promised.has(machine))[..request.size].sorted()
  }

  none
}

// The last start before this deadline that's reserved, or protected on an idle machine. If there's
// none, it's the present tick.
fn last_obstacle(
  deadline: Tick,
  reserved: Booking,
  protected_from: Map<MachineId, Tick>,
  outlooks: [Outlook],
  now: Tick,
) -> Tick {
  // A gap that outlasts it is long enough for this deadline.
  claim every other: Placement {
    if fits(other, reserved, protected_from, outlooks, now) and result < other.deadline {
      fits(Placement { ..other, deadline }, reserved, protected_from, outlooks, now)
    }
  }

  var last = if now < reserved.start < deadline { reserved.start } else { now }
  for machine, start in protected_from {
    invariant every id, tick in protected_from {
      _rest.has(id)
        or not (last < tick < deadline
          and outlooks.get(id) is some(outlook)
          and outlook.is_live
          and outlook.free_at <= now)
    }

    is_idle = outlooks[machine].is_live and outlooks[machine].free_at <= now
    if is_idle and last < start < deadline { last = start }
  }

  last
}

// A job either keeps off the booking's machines, or has to leave them by its start.
pub spec fn leaves_room(placed: Placement, booking: Booking) -> Bool {
  placed.deadline <= booking.start
    or every machine in placed.machines { not booking.machines.has(machine) }
}

// Whether its own job is among those launched, or an older one has overrun it.
pub spec fn is_ended_by(had: Reservation, launched: [Placement]) -> Bool {
  any placed in launched {
    placed.job == had.job or (placed.job < had.job and not leaves_room(placed, had.booking))
  }
}

// It wasn't overrun before these launches, and they haven't ended it.
pub spec fn stands(had: Reservation, launched: [Placement], before: [Outlook]) -> Bool {
  had.booking.will_be_free(before) and not is_ended_by(had, launched)
}

// Its machines were live and idle, and no older job has been launched on any of them.
pub spec fn was_on_offer(
  gap: Placement,
  launched: [Placement],
  before: [Outlook],
  now: Tick,
) -> Bool {
  Booking { start: now, machines: gap.machines }.is_sound(before) and every placed in launched {
    placed.job >= gap.job or every machine in placed.machines { not gap.machines.has(machine) }
  }
}

// It leaves room for each older job's protection that hasn't ended.
pub spec fn spares(
  gap: Placement,
  protected: [Reservation],
  launched: [Placement],
  before: [Outlook],
) -> Bool {
  every had in protected {
    if had.job < gap.job and stands(had, launched, before) { leaves_room(gap, had.booking) }
  }
}

// Places each of these jobs that fits, oldest first. A protection no longer counts once its job is
// placed or it's overrun, but it's for the caller to remove it.
pub fn fill_gaps(
  queue: [Request],
  reserved: Booking,
  protected: [Reservation],
  switches: [Switch],
  edit outlooks: [Outlook],
  now: Tick,
) -> List<Placement> {
  proved require is_oldest_first(queue)

  claim every placed in result { leaves_room(placed, reserved) }

  // If the oldest job could start on time before, it still can.
  claim if reserved.is_sound(old outlooks) { reserved.is_sound(outlooks) }

  // A reserved or protected machine that would have been free in time still will be, even if it's
  // silent now.
  claim if reserved.will_be_free(old outlooks) { reserved.will_be_free(outlooks) }
  claim every had in protected {
    if stands(had, result, old outlooks) { had.booking.will_be_free(outlooks) }
  }

  // Nothing else keeps a job out of a gap.
  claim every gap: Placement {
    if gap.serves(queue, switches, now)
        and was_on_offer(gap, result, old outlooks, now)
        and leaves_room(gap, reserved)
        and spares(gap, protected, result, old outlooks) {
      any placed in result { placed.job == gap.job }
    }
  }

  // Each job that's placed gets a whole gang of idle machines, and just one.
  claim every placed in result { placed.serves(queue, switches, now) }
  claim every placed in result { placed.takes_idle(old outlooks, outlooks, now) }
  claim only_idle_taken(old outlooks, outlooks, now)
  claim accounts_for(result, old outlooks, outlooks)
  claim are_oldest_first(result)

  var placements = List<Placement>(), protected_from = Map<MachineId, Tick>()
  by_age = protected.sorted_by(had => had.job)
  var older: Size = 0  // how many of those belong to jobs that have had their turn

  // For each size that didn't fit, a tick that no gap outlasts. Gaps only shrink, so it stays true.
  var gaps_end = Map<Int, Tick>()
  for at, request in queue {
    invariant accounts_for(placements, old outlooks, outlooks)
    invariant if at < queue.size {
      every placed in placements { placed.job < queue[at].job }
    }

    invariant every had in protected {
      if stands(had, placements, old outlooks) { had.booking.will_be_free(outlooks) }
    }

    invariant older <= by_age.size and every had in by_age[..older] {
      if stands(had, placements, old outlooks) { covers(protected_from, had.booking) }
    }

    invariant if at < queue.size {
      come_from(protected_from, queue[at].job, protected, placements, old outlooks)
    }

    invariant every gap: Placement {
      if gaps_end.get(gap.machines.size) is some(end)
          and is_gang_in(gap.machines, gap.machines.size, switches)
          and fits(gap, reserved, protected_from, outlooks, now) {
        gap.deadline <= end
      }
    }

    invariant every gap: Placement {
      if gap.serves(queue[..at], switches, now)
          and was_on_offer(gap, placements, old outlooks, now)
          and leaves_room(gap, reserved)
          and spares(gap, protected, placements, old outlooks) {
        any placed in placements { placed.job == gap.job }
      }
    }

    // Each job that could end these protections has had its turn, so they hold for all the rest.
    while by_age.get(older) is some(had) and had.job < request.job {
      invariant older <= by_age.size and every seen in by_age[..older] {
        if stands(seen, placements, old outlooks) { covers(protected_from, seen.booking) }
      }

      invariant come_from(protected_from, request.job, protected, placements, old outlooks)
      invariant every gap: Placement {
        if gaps_end.get(gap.machines.size) is some(end)
            and is_gang_in(gap.machines, gap.machines.size, switches)
            and fits(gap, reserved, protected_from, outlooks, now) {
          gap.deadline <= end
        }
      }

      has_ended =
        placements.any(placed => placed.job == had.job) or had.booking.is_overrun(outlooks)
      prove protected.has(had) and has_ended == not stands(had, placements, old outlooks)
      if not has_ended { note_start(edit protected_from, had.booking) }
      older += 1
    }

    prove every gap: Placement {
      if gap.job == request.job
          and was_on_offer(gap, placements, old outlooks, now)
          and leaves_room(gap, reserved)
          and spares(gap, protected, placements, old outlooks) {
        fits(gap, reserved, protected_from, outlooks, now)
      }
    }

    deadline = now + request.ticks
    if gaps_end.get(request.size) is some(end) and end < deadline { continue }
    if first_gap(switches, request, reserved, protected_from, outlooks, now) is some(gang) {
      placements.push(place(request, gang, edit outlooks, now))
    } else {
      gaps_end[request.size] = last_obstacle(deadline, reserved, protected_from, outlooks, now)
    }
  }

  placements
}

// The rest of this file is terms that only the proofs use, and a lemma.

// Its machines are idle, and it would leave each before any of these starts needs it.
spec fn fits(
  gap: Placement,
  reserved: Booking,
  starts: Map<MachineId, Tick>,
  outlooks: [Outlook],
  now: Tick,
) -> Bool {
  Booking { start: now, machines: gap.machines }.is_sound(outlooks)
    and leaves_room(gap, reserved)
    and every machine in gap.machines {
      if starts.get(machine) is some(start) { gap.deadline <= start }
    }
}

// Each of these starts is that of a protection that stands, and is older than this job.
spec fn come_from(
  starts: Map<MachineId, Tick>,
  job: JobId,
  protected: [Reservation],
  launched: [Placement],
  before: [Outlook],
) -> Bool {
  every machine, start in starts {
    any had in protected {
      had.job < job
        and stands(had, launched, before)
        and had.booking.start == start
        and had.booking.machines.has(machine)
    }
  }
}

spec fn covers(starts: Map<MachineId, Tick>, booking: Booking) -> Bool {
  every machine in booking.machines {
    starts.get(machine) is some(start) and start <= booking.start
  }
}

// A booking is overrun just when one of a round's launches leaves it no room.
pub proof fn overrun_by_launches(
  launched: [Placement],
  before: [Outlook],
  after: [Outlook],
  now: Tick,
) {
  require only_idle_taken(before, after, now), accounts_for(launched, before, after)
  require every placed in launched { placed.takes_idle(before, after, now) }

  claim every booking: Booking {
    if booking.will_be_free(before) {
      booking.will_be_free(after) == every placed in launched { leaves_room(placed, booking) }
    }
  }
}
