// Slips younger jobs in around the oldest job's reservation and its protected starts.
import ./booking {
  Booking, Outlook, Placement, Request, accounts_for, are_oldest_first, free_by, is_gang_in,
  is_oldest_first, only_idle_taken, place,
}
import ./protocol { MachineId, Tick }
import ./topology { Switch }

// For each machine of these bookings, the first start that needs it.
fn first_starts(bookings: [Booking]) -> Map<MachineId, Tick> {
  claim every booking in bookings {
    every machine in booking.machines {
      result.get(machine) is some(start) and start <= booking.start
    }
  }

  var starts = Map<MachineId, Tick>()
  for booking in bookings {
    for machine in booking.machines {
      edit start = starts.get_or_insert(machine, booking.start)
      start = min(start, booking.start)
    }
  }

  starts
}

// Picks idle machines for a job that's launched out of turn, under the first switch with enough.
fn first_gap(
  switches: [Switch],
  request: Request,
  reserved: Booking,
  protected_from: Map<MachineId, Tick>,
  outlooks: [Outlook],
  now: Tick,
) -> List<MachineId>? {
  claim if result is some(gang) { is_gang_in(gang, request.size, switches) }
  claim if result is some(gang) { Booking { start: now, machines: gang }.is_sound(outlooks) }
  claim if result is some(gang) and now + request.ticks > reserved.start {
    every machine in gang { not reserved.machines.has(machine) }
  }

  claim if result is some(gang) {
    every machine in gang {
      if protected_from.get(machine) is some(start) { now + request.ticks <= start }
    }
  }

  // This goes by the deadline, since a launch that fails may hold its machines until then.
  deadline = now + request.ticks
  promised = Set.of(reserved.machines)
  for switch in switches {
    usable = free_by(now, switch, outlooks).filter(machine => {
      if protected_from.get(machine) is some(start) and start < deadline { return false }
      deadline <= reserved.start or not promised.has(machine)
    })

    if usable.size < request.size { continue }

    // A short job takes reserved machines first, since only the others will do for a long one.
    return usable.sorted_by(machine => not promised.has(machine))[..request.size].sorted()
  }

  none
}

// A job either keeps off the booking's machines, or has to leave them by its start.
pub spec fn leaves_room(placed: Placement, booking: Booking) -> Bool {
  placed.deadline <= booking.start
    or every machine in placed.machines { not booking.machines.has(machine) }
}

// Places each of these jobs that fits, oldest first.
pub fn fill_gaps(
  queue: [Request],
  reserved: Booking,
  protected: [Booking],
  switches: [Switch],
  edit outlooks: [Outlook],
  now: Tick,
) -> List<Placement> {
  claim every placed in result { leaves_room(placed, reserved) }
  claim every placed in result {
    every booking in protected { leaves_room(placed, booking) }
  }

  // If the oldest job could start on time before, it still can.
  claim if reserved.is_sound(old outlooks) { reserved.is_sound(outlooks) }

  // A reserved or protected machine that would have been free in time still will be, even if it's
  // silent now.
  claim if reserved.will_be_free(old outlooks) { reserved.will_be_free(outlooks) }
  claim every booking in protected {
    every machine in booking.machines {
      if (old outlooks).get(machine) is some(before) and before.free_at <= booking.start {
        outlooks[machine].free_at <= booking.start
      }
    }
  }

  // Each job that's placed gets a whole gang of idle machines, and just one.
  claim every placed in result { placed.serves(queue, switches, now) }
  claim every placed in result { placed.takes_idle(old outlooks, outlooks, now) }
  claim only_idle_taken(old outlooks, outlooks, now)
  claim accounts_for(result, old outlooks, outlooks)
  claim if is_oldest_first(queue) { are_oldest_first(result) }

  protected_from = first_starts(protected)
  starts = protected.map(booking => booking.start) + [reserved.start]
  var placements = List<Placement>()

  // Gaps only shrink, so there's no need to search again for a shape that didn't fit. A job's
  // shape is its size, and the number of starts that it would overrun.
  var misfits = Set<(Int, Int)>()
  for at, request in queue {
    invariant accounts_for(placements, old outlooks, outlooks)
    invariant if is_oldest_first(queue) and at < queue.size {
      every placed in placements { placed.job < queue[at].job }
    }

    shape = (Int(request.size), starts.count(start => start < now + request.ticks))
    if misfits.has(shape) { continue }
    if first_gap(switches, request, reserved, protected_from, outlooks, now) is some(gang) {
      placements.push(place(request, gang, edit outlooks, now))
    } else {
      misfits.add(shape)
    }
  }

  placements
}
