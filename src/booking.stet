// Finds when and where a whole gang can start.
import ./protocol { JobId, MachineId, Tick }
import ./topology { Switch }

pub type GangSize = Size where it >= 1

// What the scheduler knows of a machine. `free_at` is the present tick if it's idle, and otherwise
// the deadline of the launch that holds it.
pub data Outlook { is_live: Bool, free_at: Tick }

// A waiting job. `ticks` is the longest that a launch of it can hold its machines.
pub data Request { job: JobId, size: GangSize, ticks: Int } where ticks >= 1

pub data Booking { start: Tick, machines: List<MachineId> }

// A start that's kept clear for a job. It's either the one reservation, or a protection, which is a
// start that the job has lost and may get back.
pub data Promise { job: JobId, booking: Booking }

// A job to launch now.
pub data Placement { job: JobId, machines: List<MachineId>, deadline: Tick }

// The right number of different machines, all under one switch.
pub spec fn is_gang(machines: [MachineId], size: Int, switch: Switch) -> Bool {
  machines.size == size
    and (every machine in machines { switch.first <= machine < switch.end })
    and (every machine in machines { machines.count_of(machine) == 1 })
}

pub spec fn is_gang_in(machines: [MachineId], size: Int, switches: [Switch]) -> Bool {
  opaque

  claim if result { machines.size == size }

  any switch in switches { is_gang(machines, size, switch) }
}

pub spec fn liveness(outlooks: [Outlook]) -> List<Bool> { outlooks.map(outlook => outlook.is_live) }

// Some switch has this many live machines.
pub spec fn has_room(size: Int, switches: [Switch], live: [Bool]) -> Bool {
  opaque
  any switch in switches { live_under(switch, live) >= size }
}

pub spec fn live_under(switch: Switch, live: [Bool]) -> Int {
  if switch.end <= live.size { live[switch.first..switch.end].count(is_live => is_live) } else { 0 }
}

// Each of its machines will be free in time, though some may be silent.
pub spec fn Booking.will_be_free(self, outlooks: [Outlook]) -> Bool {
  every machine in @machines {
    machine < outlooks.size and outlooks[machine].free_at <= @start
  }
}

pub spec fn is_oldest_first(queue: [Request]) -> Bool {
  every j in 0..queue.size {
    every i in 0..j { queue[i].job < queue[j].job }
  }
}

// It gives one of these jobs just what that asked for.
pub spec fn Placement.serves(self, queue: [Request], switches: [Switch], now: Tick) -> Bool {
  any request in queue {
    @job == request.job
      and @deadline == now + request.ticks
      and is_gang_in(@machines, request.size, switches)
  }
}

// Its machines were live and idle before, and are held until its deadline afterward.
pub spec fn Placement.takes_idle(self, before: [Outlook], after: [Outlook], now: Tick) -> Bool {
  now < @deadline and every machine in @machines {
    machine < before.size
      and machine < after.size
      and before[machine].is_live
      and before[machine].free_at <= now
      and after[machine].free_at == @deadline
  }
}

// The only difference is that some idle machines are now held.
pub spec fn only_idle_taken(before: [Outlook], after: [Outlook], now: Tick) -> Bool {
  after.size == before.size and every id in 0..before.size {
    after[id].is_live == before[id].is_live
      and (after[id].free_at == before[id].free_at or before[id].free_at <= now < after[id].free_at)
  }
}

// Each machine whose outlook has changed went to one of these jobs.
pub spec fn accounts_for(placements: [Placement], before: [Outlook], after: [Outlook]) -> Bool {
  every id: MachineId {
    before.get(id) == after.get(id) or any placed in placements { placed.machines.has(id) }
  }
}

// So no job is placed twice.
pub spec fn are_oldest_first(placements: [Placement]) -> Bool {
  every j in 0..placements.size {
    every i in 0..j { placements[i].job < placements[j].job }
  }
}

// Whether each of its machines is live, and will be free in time.
pub fn Booking.is_sound(self, outlooks: [Outlook]) -> Bool {
  // Other claims rely on this meaning, so a slip in the code mustn't change it.
  claim result == every machine in @machines {
    outlooks.get(machine) is some(outlook) and outlook.is_live and outlook.free_at <= @start
  }

  @machines.all(machine => {
    machine < outlooks.size and outlooks[machine].is_live and outlooks[machine].free_at <= @start
  })
}

// Whether some launch may hold one of its machines past its start.
pub fn Booking.is_overrun(self, outlooks: [Outlook]) -> Bool {
  claim result == not @will_be_free(outlooks)

  @machines.any(machine => outlooks[machine].free_at > @start)
}

// Keeps, for each machine, the first start that needs it.
pub fn note_start(edit needed_from: [Tick], booking: Booking) {
  claim every machine in booking.machines { machine < needed_from.size }
  claim every machine, before in old needed_from {
    needed_from[machine]
      == if booking.machines.has(machine) { min(before, booking.start) } else { before }
  }

  for machine in booking.machines {
    needed_from[machine] = min(needed_from[machine], booking.start)
  }
}

// The live machines of a switch that will be free at this tick.
pub fn free_by(tick: Tick, switch: Switch, outlooks: [Outlook]) -> List<MachineId> {
  claim is_gang(result, result.size, switch)
  claim if tick == Int.max_value() { result.size == live_under(switch, liveness(outlooks)) }
  claim Booking { start: tick, machines: result }.is_sound(outlooks)
  claim every machine in switch.first..switch.end {
    if outlooks[machine].is_live and outlooks[machine].free_at <= tick { result.has(machine) }
  }

  var free = List<MachineId>()
  for machine in switch.first..switch.end {
    invariant if tick == Int.max_value() and machine > switch.first {
      machine <= outlooks.size
        and free.size == liveness(outlooks)[switch.first..machine].count(is_live => is_live)
    }

    invariant every found in free {
      switch.first <= found < machine and free.count_of(found) == 1
    }

    if outlooks[machine].is_live and outlooks[machine].free_at <= tick { free.push(machine) }
  }

  free
}

fn earliest_under(
  switch: Switch,
  outlooks: [Outlook],
  size: GangSize,
  preferred: [MachineId],
) -> Booking? {
  claim (result is not none) == (live_under(switch, liveness(outlooks)) >= size)
  claim if result is some(booking) {
    is_gang(booking.machines, size, switch) and booking.is_sound(outlooks)
  }

  claim every other: Booking {
    if is_gang(other.machines, size, switch) and other.is_sound(outlooks) {
      result is some(booking) and booking.start <= other.start
    }
  }

  live = free_by(Int.max_value(), switch, outlooks)
  ticks = live.map(machine => outlooks[machine].free_at).sorted()
  prove every other: Booking {
    if is_gang(other.machines, size, switch) and other.is_sound(outlooks) {
      ticks.get(size - 1) is some(tick) and tick <= other.start
    }
  } by {
    first_free_are_no_later(other, live, outlooks, ticks)
  }

  start = try ticks.get(size - 1)

  // Taking the machines that come free last leaves the idle ones for jobs of any length.
  kept = Set.of(preferred)
  ranked = free_by(start, switch, outlooks)
    .sorted_by(machine => (not kept.has(machine), -outlooks[machine].free_at))
  Booking { start, machines: ranked[..size].sorted() }
}

// The earliest booking, using the `preferred` machines where that costs no time. Returns none if no
// switch has enough live machines.
pub fn earliest(
  switches: [Switch],
  outlooks: [Outlook],
  size: GangSize,
  preferred: [MachineId] = [],
) -> Booking? {
  claim (result is not none) == has_room(size, switches, liveness(outlooks))
  claim if result is some(booking) {
    booking.is_sound(outlooks)
      and any switch in switches { is_gang(booking.machines, size, switch) }
  }

  claim every other: Booking {
    if other.is_sound(outlooks)
        and any switch in switches { is_gang(other.machines, size, switch) } {
      result is some(booking) and booking.start <= other.start
    }
  }

  switches
    .filter_map(switch => earliest_under(switch, outlooks, size, preferred))
    .min_by(booking => booking.start)
}

// Keeps a booking unless it has lost a machine or can be brought forward.
pub fn keep_or_replace(
  current: Booking,
  switches: [Switch],
  outlooks: [Outlook],
  size: GangSize,
) -> Booking? {
  // A sound booking is never dropped or put off.
  claim if current.is_sound(outlooks) { result is some(next) and next.start <= current.start }
  claim if result is some(next) { next.is_sound(outlooks) }
  claim if result is none { not has_room(size, switches, liveness(outlooks)) }
  claim if result is some(next) {
    next == current or any switch in switches { is_gang(next.machines, size, switch) }
  }

  // No gang could start sooner, so a protected start comes back once its machines all answer.
  claim every other: Booking {
    if other.is_sound(outlooks)
        and any switch in switches { is_gang(other.machines, size, switch) } {
      result is some(next) and next.start <= other.start
    }
  }

  best = earliest(switches, outlooks, size, current.machines)
  is_sooner = best is some(booking) and booking.start < current.start
  if current.is_sound(outlooks) and not is_sooner { current } else { best }
}

// Gives a job these machines from now until its deadline.
pub fn place(
  request: Request,
  machines: [MachineId],
  edit outlooks: [Outlook],
  now: Tick,
) -> Placement {
  proved require Booking { start: now, machines }.is_sound(outlooks)

  claim result.job == request.job and result.machines == machines
  claim result.deadline == now + request.ticks
  claim result.takes_idle(old outlooks, outlooks, now)
  claim only_idle_taken(old outlooks, outlooks, now)
  claim every id in 0..outlooks.size { machines.has(id) or outlooks[id] == (old outlooks)[id] }

  deadline = now + request.ticks
  for machine in machines { outlooks[machine].free_at = deadline }
  Placement { job: request.job, machines, deadline }
}

// If a gang is free by its start, then so are that many of the first machines to come free.
proof fn first_free_are_no_later(
  gang: Booking,
  live: [MachineId],
  outlooks: [Outlook],
  ticks: [Tick],
) {
  require every machine in live { machine < outlooks.size }
  require ticks == live.map(machine => outlooks[machine].free_at).sorted()
  require gang.machines.size >= 1
  require every machine in gang.machines {
    live.has(machine)
      and gang.machines.count_of(machine) == 1
      and outlooks[machine].free_at <= gang.start
  }

  claim ticks.get(gang.machines.size - 1) is some(tick) and tick <= gang.start

  in_time = live.filter(machine => outlooks[machine].free_at <= gang.start)
  fits_among(gang.machines, in_time)
  early_ticks_sort_first(
    live.map(machine => outlooks[machine].free_at),
    ticks,
    gang.machines.size - 1,
    gang.start,
  )
}

proof fn early_ticks_sort_first(ticks: [Tick], sorted: [Tick], at: Int, limit: Tick) {
  require is_permutation(ticks, sorted), sorted.is_sorted()
  require 0 <= at < ticks.count(tick => tick <= limit)
  claim at < sorted.size and sorted[at] <= limit

  prove sorted[..at] + sorted[at..] == sorted
}

// No gang of live machines is larger than the number that its switch has.
pub proof fn gangs_fit(switch: Switch, outlooks: [Outlook]) {
  claim switch.end > outlooks.size or every gang: Booking {
    if gang.is_sound(outlooks) and is_gang(gang.machines, gang.machines.size, switch) {
      gang.machines.size <= live_under(switch, liveness(outlooks))
    }
  }

  if switch.end > outlooks.size { return }
  prove every gang: Booking {
    if gang.is_sound(outlooks) and is_gang(gang.machines, gang.machines.size, switch) {
      gang.machines.size <= live_under(switch, liveness(outlooks))
    }
  } by {
    fits_among(gang.machines, live_ids(switch.first, switch.end, liveness(outlooks)))
  }
}

spec fn live_ids(first: MachineId, end: MachineId, live: [Bool]) -> List<MachineId> {
  claim if first <= end <= live.size {
    result.size == live[first..end].count(is_live => is_live)
      and every id in first..end { result.has(id) or not live[id] }
  }

  if end <= first or end > live.size { return [] }
  earlier = live_ids(first, end - 1, live)
  if live[end - 1] { earlier + [end - 1] } else { earlier }
}

pub proof fn fits_among(gang: [MachineId], machines: [MachineId]) {
  require every machine in gang { machines.has(machine) and gang.count_of(machine) == 1 }

  claim gang.size <= machines.size

  prove every i in 0..gang.size {
    every j in 0..i { gang[i] != gang[j] }
  }

  pigeonhole(gang, machine => machine, machines)
}
