// Slips younger jobs in around the oldest job's reservation.
import ./booking { Booking, Outlook, Placement, Request, free_by, is_gang, place }
import ./protocol { MachineId, Tick }
import ./topology { Switch }

// Picks idle machines under this switch for a job that's launched out of turn.
fn gap_under(
  switch: Switch,
  request: Request,
  reserved: Booking,
  outlooks: [Outlook],
  now: Tick,
) -> List<MachineId>? {
  claim if result is some(gang) { is_gang(gang, request.size, switch) }
  claim if result is some(gang) { Booking { start: now, machines: gang }.is_sound(outlooks) }
  claim if result is some(gang) and now + request.ticks > reserved.start {
    every machine in gang { not reserved.machines.has(machine) }
  }

  // This goes by the deadline, since a launch that fails may hold its machines until then.
  ends_in_time = now + request.ticks <= reserved.start
  promised = Set.of(reserved.machines)
  usable =
    free_by(now, switch, outlooks).filter(machine => ends_in_time or not promised.has(machine))
  if usable.size < request.size { return none }

  // A short job takes reserved machines first, since only the others will do for a long one.
  usable.sorted_by(machine => not promised.has(machine))[..request.size].sorted()
}

// Places each of these jobs that fits, oldest first.
pub fn fill_gaps(
  queue: [Request],
  reserved: Booking,
  switches: [Switch],
  edit outlooks: [Outlook],
  now: Tick,
) -> List<Placement> {
  // A job either keeps off the reserved machines, or has to leave them by the reserved start.
  claim every placed in result {
    placed.deadline <= reserved.start
      or every machine in placed.machines { not reserved.machines.has(machine) }
  }

  // If the oldest job could start on time before, it still can.
  claim if reserved.is_sound(old outlooks) { reserved.is_sound(outlooks) }

  var placements = List<Placement>()

  // Gaps only shrink, so there's no need to search again for a shape that didn't fit.
  var misfits = Set<(Int, Bool)>()
  for request in queue {
    shape = (Int(request.size), now + request.ticks <= reserved.start)
    if misfits.has(shape) { continue }
    gangs = switches.filter_map(switch => gap_under(switch, request, reserved, outlooks, now))
    if gangs.first() is some(gang) {
      placements.push(place(request, gang, edit outlooks, now))
    } else {
      misfits.add(shape)
    }
  }

  placements
}
