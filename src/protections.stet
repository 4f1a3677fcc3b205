// The lost starts that jobs may yet get back. Hundreds can have nearly the same machines, so this
// also keeps just what each adds to those before it, which is all that most rounds have to read.
part needs

import ./booking { Booking, Outlook, Placement, Promise, note_start }
import ./protocol { JobId, Tick }

pub type Protections {
  pub readonly machine_count: Size,
  pub readonly list: List<Promise> = [],  // oldest job first

  // Each one's booking, less the machines that one before it needs as soon or sooner.
  trimmed: List<Booking> = [],
}
  claim is_by_age(@list)
  claim @trimmed.size == @list.size and are_trimmed(@trimmed, @list, @machine_count)

pub fn Protections.new(machine_count: Size) -> Protections { Protections { machine_count } }

pub fn Protections.add(edit self, take added: Promise) {
  claim every protection: Promise {
    @list.has(protection) == (protection == added or (old @list).has(protection))
  }

  place = @list.partition_point(protection => protection.job <= added.job)
  @list.insert(place, added)
  @trimmed.truncate(place)
  trim_rest(edit @trimmed, @list, @machine_count)
}

// Takes a flag for each protection in `list`. If it took a closure, its claims would have to assume
// that the closure returns.
pub fn Protections.remove(edit self, has_ended: [Bool]) {
  require has_ended.size == @list.size

  claim every protection in @list {
    any at, was in old @list { was == protection and not has_ended[at] }
  }

  claim every at, protection in old @list { @list.has(protection) or has_ended[at] }

  for at in reverse 0..@list.size {
    invariant is_by_age(@list) and at <= @list.size and @list[..at] == (old @list)[..at]
    invariant every place, protection in old @list {
      place < at or @list[at..].has(protection) or has_ended[place]
    }

    if not has_ended[at] { continue }
    _ = @list.remove(at)
    @trimmed.truncate(at)
  }

  if @trimmed.size < @list.size { trim_rest(edit @trimmed, @list, @machine_count) }
}

pub fn Protections.remove_overrun(edit self, outlooks: [Outlook]) {
  claim every protection in @list {
    (old @list).has(protection) and protection.booking.will_be_free(outlooks)
  }

  claim every protection in old @list {
    @list.has(protection) or not protection.booking.will_be_free(outlooks)
  }

  if @has_overrun(outlooks) {
    @remove(@list.map(protection => protection.booking.is_overrun(outlooks)))
  }
}

fn Protections.has_overrun(self, outlooks: [Outlook]) -> Bool {
  require outlooks.size == @machine_count

  claim result == any protection in @list { not protection.booking.will_be_free(outlooks) }

  @trimmed.any(booking => booking.is_overrun(outlooks))
}

fn trim_rest(edit trimmed: List<Booking>, list: [Promise], machine_count: Size) {
  proved require trimmed.size <= list.size and are_trimmed(trimmed, list, machine_count)

  claim trimmed.size == list.size and are_trimmed(trimmed, list, machine_count)

  var needed_from = List.filled(machine_count, Int.max_value())
  for part in trimmed { note_start(edit needed_from, part) }

  while list.get(trimmed.size) is some(protection) {
    invariant needed_from.size == machine_count and is_set_by(needed_from, trimmed)

    start = protection.booking.start
    machines = protection.booking.machines.filter(machine => start < needed_from[machine])
    part = Booking { start, machines }
    note_start(edit needed_from, part)
    trimmed.push(part)
  }
}

// The rest of this file is the terms that claims use.

pub spec fn is_by_age(list: [Promise]) -> Bool {
  opaque
  every j in 0..list.size {
    every i in 0..j { list[i].job <= list[j].job }
  }
}

// Each is part of its protection, and with those before it, stands in for the whole.
pub spec fn are_trimmed(trimmed: [Booking], list: [Promise], machine_count: Int) -> Bool {
  opaque
  every at, part in trimmed {
    at < list.size
      and part.start == list[at].booking.start
      and (every machine in part.machines { list[at].booking.machines.has(machine) })
      and every machine in list[at].booking.machines {
        machine < machine_count
          and (part.start == Int.max_value() or any earlier in 0..=at {
            trimmed[earlier].machines.has(machine) and trimmed[earlier].start <= part.start
          })
      }
  }
}

spec fn is_set_by(needed_from: [Tick], parts: [Booking]) -> Bool {
  every machine, start in needed_from {
    start == Int.max_value()
      or any at in 0..parts.size { parts[at].machines.has(machine) and parts[at].start == start }
  }
}
