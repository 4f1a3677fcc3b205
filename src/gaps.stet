// Slips younger jobs in around the reservation, and the protected starts of older jobs.
import ./booking {
  Booking, Outlook, Placement, Promise, Request, accounts_for, are_oldest_first, fits_among,
  free_by, is_gang, is_gang_in, is_oldest_first, only_idle_taken, place,
}
import ./protections { Needs, Protections, covers, is_in_force }
import ./protocol { JobId, MachineId, Tick }
import ./topology { Switch }

// Remembers the gaps as they were when a search last failed. In a round they only shrink, so a job
// that those rule out needs no search.
data GapFinder { known_ends: List<Tick>? = none }

fn GapFinder.rules_out(self, request: Request, now: Tick) -> Bool {
  ends = @known_ends else return false
  end = ends.get(request.size - 1) else return true
  end < now + request.ticks
}

fn GapFinder.find(
  edit self,
  switches: [Switch],
  request: Request,
  reserved: Booking,
  needed_from: [Tick],
  outlooks: [Outlook],
  now: Tick,
) -> List<MachineId>? {
  gang = first_gap(switches, request, reserved, needed_from, outlooks, now)
  if gang is none { @known_ends = gap_ends(switches, needed_from, outlooks, now) }
  gang
}

// Picks idle machines for a job that's launched out of turn, under the first switch with enough.
fn first_gap(
  switches: [Switch],
  request: Request,
  reserved: Booking,
  needed_from: [Tick],
  outlooks: [Outlook],
  now: Tick,
) -> List<MachineId>? {
  claim if result is some(gang) { is_gang_in(gang, request.size, switches) }
  claim if result is some(gang) { Booking { start: now, machines: gang }.is_sound(outlooks) }
  claim if result is some(gang) {
    every machine in gang {
      needed_from.get(machine) is some(start) and now + request.ticks <= start
    }
  }

  claim result is not none or every other: Placement {
    if is_gang_in(other.machines, request.size, switches)
        and fits(other, needed_from, outlooks, now) {
      other.deadline < now + request.ticks
    }
  }

  // This goes by the deadline, since a launch that fails may hold its machines until then.
  deadline = now + request.ticks
  var usable = List<MachineId>()
  for switch in switches {
    list_usable(edit usable, switch, deadline, needed_from, outlooks, now)

    prove every other: Placement {
      if is_gang(other.machines, request.size, switch)
          and fits(other, needed_from, outlooks, now)
          and other.deadline >= deadline {
        request.size <= usable.size
      }
    } by {
      fits_among(other.machines, usable)
    }

    if usable.size < request.size { continue }

    // A short job takes reserved machines first, since only the others will do for a long one.
    promised = Set.of(reserved.machines)
    return usable.sorted_by(machine => not promised.has(machine))[..request.size].sorted()
  }

  none
}

// The idle machines that can be spared until this deadline. One list serves for every switch, since
// with many small ones, making a list for each is most of the work.
fn list_usable(
  edit usable: List<MachineId>,
  switch: Switch,
  deadline: Tick,
  needed_from: [Tick],
  outlooks: [Outlook],
  now: Tick,
) {
  claim is_gang(usable, usable.size, switch)
  claim every machine in switch.first..switch.end {
    usable.has(machine)
      == (outlooks.get(machine) is some(outlook)
        and outlook.is_live
        and outlook.free_at <= now
        and needed_from.get(machine) is some(start)
        and deadline <= start)
  }

  usable.clear()
  for machine in switch.first..switch.end {
    invariant every found in usable {
      switch.first <= found < machine and usable.count_of(found) == 1
    }

    is_idle = outlooks[machine].is_live and outlooks[machine].free_at <= now
    if is_idle and deadline <= needed_from[machine] { usable.push(machine) }
  }
}

// For each size of gang from 1 to the widest gap, the latest deadline that a gap allows.
fn gap_ends(switches: [Switch], needed_from: [Tick], outlooks: [Outlook], now: Tick) -> List<Tick> {
  claim are_gap_ends(result, switches, needed_from, outlooks, now)

  var ends = List<Tick>()
  for switch in switches {
    raise_to(edit ends, gap_ends_under(switch, needed_from, outlooks, now))
  }

  ends
}

fn gap_ends_under(
  switch: Switch,
  needed_from: [Tick],
  outlooks: [Outlook],
  now: Tick,
) -> List<Tick> {
  claim every gap: Placement {
    if is_gang(gap.machines, gap.machines.size, switch) and fits(gap, needed_from, outlooks, now) {
      is_within(gap, result)
    }
  }

  idle = free_by(now, switch, outlooks)
  var ticks = idle.map(machine => needed_from[machine])
  ticks.sort()
  prove every gap: Placement {
    if is_gang(gap.machines, gap.machines.size, switch)
        and fits(gap, needed_from, outlooks, now)
        and gap.machines.size >= 1 {
      ticks.get(ticks.size - gap.machines.size) is some(tick) and gap.deadline <= tick
    }
  } by {
    last_needed_are_no_sooner(gap, idle, needed_from, ticks)
  }

  ticks.reverse()
  ticks
}

fn raise_to(edit ends: List<Tick>, others: [Tick]) {
  claim every at, end in old ends { at < ends.size and end <= ends[at] }
  claim every at, end in others { at < ends.size and end <= ends[at] }

  for at, end in others {
    if at < ends.size { ends[at] = max(ends[at], end) } else { ends.push(end) }
  }
}

// A job either keeps off the booking's machines, or has to leave them by its start.
pub spec fn leaves_room(placed: Placement, booking: Booking) -> Bool {
  placed.deadline <= booking.start
    or every machine in placed.machines { not booking.machines.has(machine) }
}

// Whether its own job is among those launched, or an older one has overrun it.
pub spec fn is_ended_by(promise: Promise, launched: [Placement]) -> Bool {
  any placed in launched {
    placed.job == promise.job
      or (placed.job < promise.job and not leaves_room(placed, promise.booking))
  }
}

// It wasn't overrun before these launches, and they haven't ended it.
pub spec fn stands(protection: Promise, launched: [Placement], before: [Outlook]) -> Bool {
  protection.booking.will_be_free(before) and not is_ended_by(protection, launched)
}

// Its machines were live and idle, and no older job has been launched on any of them.
pub spec fn was_on_offer(
  gap: Placement,
  launched: [Placement],
  before: [Outlook],
  now: Tick,
) -> Bool {
  Booking { start: now, machines: gap.machines }.is_sound(before) and every placed in launched {
    placed.job >= gap.job or every machine in placed.machines { not gap.machines.has(machine) }
  }
}

// It leaves room for each older job's protection that hasn't ended.
pub spec fn spares(
  gap: Placement,
  protected: [Promise],
  launched: [Placement],
  before: [Outlook],
) -> Bool {
  every protection in protected {
    if protection.job < gap.job and stands(protection, launched, before) {
      leaves_room(gap, protection.booking)
    }
  }
}

// Places each of these jobs that fits, oldest first. A protection no longer counts once its job is
// placed or it's overrun, but it's for the caller to remove it.
pub fn fill_gaps(
  queue: [Request],
  reserved: Booking,
  protections: Protections,
  switches: [Switch],
  edit outlooks: [Outlook],
  now: Tick,
) -> List<Placement> {
  require protections.machine_count == outlooks.size
  proved require is_oldest_first(queue)

  claim every placed in result { leaves_room(placed, reserved) }

  // If the oldest job could start on time before, it still can.
  claim if reserved.is_sound(old outlooks) { reserved.is_sound(outlooks) }

  // A reserved or protected machine that would have been free in time still will be, even if it's
  // silent now.
  claim if reserved.will_be_free(old outlooks) { reserved.will_be_free(outlooks) }
  claim every protection in protections.list {
    if stands(protection, result, old outlooks) { protection.booking.will_be_free(outlooks) }
  }

  // Nothing else keeps a job out of a gap.
  claim every gap: Placement {
    if gap.serves(queue, switches, now)
        and was_on_offer(gap, result, old outlooks, now)
        and leaves_room(gap, reserved)
        and spares(gap, protections.list, result, old outlooks) {
      any placed in result { placed.job == gap.job }
    }
  }

  // Each job that's placed gets a whole gang of idle machines, and just one.
  claim every placed in result { placed.serves(queue, switches, now) }
  claim every placed in result { placed.takes_idle(old outlooks, outlooks, now) }
  claim only_idle_taken(old outlooks, outlooks, now)
  claim accounts_for(result, old outlooks, outlooks)
  claim are_oldest_first(result)

  if queue.is_empty() { return [] }

  var placements = List<Placement>(), needs = Needs(reserved, outlooks.size), finder = GapFinder {}
  for at, request in queue {
    invariant accounts_for(placements, old outlooks, outlooks)
    invariant every protection in protections.list {
      stands(protection, placements, old outlooks) == is_in_force(protection, placements, outlooks)
    }

    invariant if at < queue.size {
      job = queue[at].job
      (every placed in placements { placed.job < job })
        and needs.has_kept_up(job, protections, placements, outlooks)
        and come_from(needs.needed_from, job, reserved, protections.list, placements, old outlooks)
    }

    invariant needs.needed_from.size == outlooks.size and covers(needs.needed_from, reserved)
    invariant finder.misses_no_gap(switches, needs.needed_from, outlooks, now)

    prove every gap: Placement {
      if gap.job == request.job
          and was_on_offer(gap, placements, old outlooks, now)
          and leaves_room(gap, reserved)
          and spares(gap, protections.list, placements, old outlooks) {
        fits(gap, needs.needed_from, outlooks, now)
      }
    }

    if finder.rules_out(request, now) { continue }
    needs.advance_to(request.job, protections, placements, outlooks)
    prove come_from(
      needs.needed_from,
      request.job,
      reserved,
      protections.list,
      placements,
      old outlooks,
    )

    gang = finder.find(switches, request, reserved, needs.needed_from, outlooks, now) else continue
    placements.push(place(request, gang, edit outlooks, now))
  }

  placements
}

// The rest of this file is terms that only the proofs use, and lemmas.

// Its machines are idle, and it would leave each before it's needed.
spec fn fits(gap: Placement, needed_from: [Tick], outlooks: [Outlook], now: Tick) -> Bool {
  Booking { start: now, machines: gap.machines }.is_sound(outlooks)
    and every machine in gap.machines {
      machine < needed_from.size and gap.deadline <= needed_from[machine]
    }
}

spec fn is_within(gap: Placement, ends: [Tick]) -> Bool {
  gap.machines.is_empty() or (ends.get(gap.machines.size - 1) is some(end) and gap.deadline <= end)
}

// No gap is wider or longer than these allow.
spec fn are_gap_ends(
  ends: [Tick],
  switches: [Switch],
  needed_from: [Tick],
  outlooks: [Outlook],
  now: Tick,
) -> Bool {
  every gap: Placement {
    if is_gang_in(gap.machines, gap.machines.size, switches)
        and fits(gap, needed_from, outlooks, now) {
      is_within(gap, ends)
    }
  }
}

spec fn GapFinder.misses_no_gap(
  self,
  switches: [Switch],
  needed_from: [Tick],
  outlooks: [Outlook],
  now: Tick,
) -> Bool {
  if @known_ends is some(ends) { are_gap_ends(ends, switches, needed_from, outlooks, now) }
}

// Each machine is needed only for the reserved start, or that of a protection that stands and is
// older than this job.
spec fn come_from(
  needed_from: [Tick],
  job: JobId,
  reserved: Booking,
  protected: [Promise],
  launched: [Placement],
  before: [Outlook],
) -> Bool {
  every machine, start in needed_from {
    start == Int.max_value()
      or (start == reserved.start and reserved.machines.has(machine))
      or any protection in protected {
        protection.job < job
          and stands(protection, launched, before)
          and protection.booking.start == start
          and protection.booking.machines.has(machine)
      }
  }
}

// If a gap's machines aren't needed before its deadline, then nor are that many of the last needed.
proof fn last_needed_are_no_sooner(
  gap: Placement,
  idle: [MachineId],
  needed_from: [Tick],
  ticks: [Tick],
) {
  require every machine in idle { machine < needed_from.size }
  require is_permutation(idle.map(machine => needed_from[machine]), ticks), ticks.is_sorted()
  require gap.machines.size >= 1
  require every machine in gap.machines {
    idle.has(machine)
      and gap.machines.count_of(machine) == 1
      and gap.deadline <= needed_from[machine]
  }

  claim ticks.get(ticks.size - gap.machines.size) is some(tick) and gap.deadline <= tick

  fits_among(gap.machines, idle.filter(machine => gap.deadline <= needed_from[machine]))
  late_ticks_sort_last(
    idle.map(machine => needed_from[machine]),
    ticks,
    gap.machines.size,
    gap.deadline,
  )
}

proof fn late_ticks_sort_last(ticks: [Tick], sorted: [Tick], count: Int, limit: Tick) {
  require is_permutation(ticks, sorted), sorted.is_sorted()
  require 1 <= count <= ticks.count(tick => limit <= tick)
  claim count <= sorted.size and limit <= sorted[sorted.size - count]

  after = sorted.size - count + 1
  prove sorted[..after] + sorted[after..] == sorted
}

// A booking is overrun just when one of a round's launches leaves it no room.
pub proof fn overrun_by_launches(
  launched: [Placement],
  before: [Outlook],
  after: [Outlook],
  now: Tick,
) {
  require only_idle_taken(before, after, now), accounts_for(launched, before, after)
  require every placed in launched { placed.takes_idle(before, after, now) }

  claim every booking: Booking {
    if booking.will_be_free(before) {
      booking.will_be_free(after) == every placed in launched { leaves_room(placed, booking) }
    }
  }
}
