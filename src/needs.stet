// What a gap filler has to leave room for: the reservation, and the protections of older jobs.
part of protections

// It takes in each protection once, as a round goes down the queue.
pub type Needs {
  pub readonly needed_from: List<Tick>,  // for each machine, the first start that needs it
  seen: Size = 0,                        // how many of the protections it has come to
  all_in_force: Bool = true,             // none of those had ended
}

pub fn Needs.new(reserved: Booking, machine_count: Size) -> Needs {
  var needed_from = List.filled(machine_count, Int.max_value())
  note_start(edit needed_from, reserved)
  Needs { needed_from }
}

// Takes in the protections that hold this job back. Each job that could end one has had its turn,
// so they hold back the rest of the queue too.
pub fn Needs.advance_to(
  edit self,
  job: JobId,
  protections: Protections,
  launched: [Placement],
  outlooks: [Outlook],
) {
  proved require @needed_from.size == outlooks.size == protections.machine_count
  proved require @has_kept_up(job, protections, launched, outlooks)

  claim @has_kept_up(job, protections, launched, outlooks)
  claim @adds_only_older(old self, job, protections, launched, outlooks)
  claim every protection in protections.list {
    if protection.job < job and is_in_force(protection, launched, outlooks) {
      covers(@needed_from, protection.booking)
    }
  }

  while protections.list.get(@seen) is some(protection) and protection.job < job {
    // What was trimmed from this one may have been covered only by one that has ended.
    booking = if @all_in_force { protections.trimmed[@seen] } else { protection.booking }
    has_ended = launched.any(placed => placed.job == protection.job) or booking.is_overrun(outlooks)

    // Either form gives the same answer as the whole protection would.
    prove protections.list.has(protection)
    prove has_ended == not is_in_force(protection, launched, outlooks)
    if has_ended { @all_in_force = false } else { note_start(edit @needed_from, booking) }
    @seen += 1
  }
}

// The rest of this file is the terms that claims use.

// Its job isn't among those just launched, and nothing has overrun it.
pub spec fn is_in_force(protection: Promise, launched: [Placement], outlooks: [Outlook]) -> Bool {
  protection.booking.will_be_free(outlooks)
    and every placed in launched { placed.job != protection.job }
}

pub spec fn covers(needed_from: [Tick], booking: Booking) -> Bool {
  every machine in booking.machines {
    machine < needed_from.size and needed_from[machine] <= booking.start
  }
}

// It has come only to protections that are older than this job, and covers those that are in force.
pub spec fn Needs.has_kept_up(
  self,
  job: JobId,
  protections: Protections,
  launched: [Placement],
  outlooks: [Outlook],
) -> Bool {
  @seen <= protections.list.size and every protection in protections.list[..@seen] {
    protection.job < job
      and if is_in_force(protection, launched, outlooks) {
        covers(@needed_from, protection.booking)
      } else {
        not @all_in_force
      }
  }
}

// A machine is needed as it was, or else sooner, for an older job's protection that's in force.
pub spec fn Needs.adds_only_older(
  self,
  earlier: Needs,
  job: JobId,
  protections: Protections,
  launched: [Placement],
  outlooks: [Outlook],
) -> Bool {
  @needed_from.size == earlier.needed_from.size and every machine, start in @needed_from {
    start == earlier.needed_from[machine]
      or (start < earlier.needed_from[machine] and any protection in protections.list {
        protection.job < job
          and is_in_force(protection, launched, outlooks)
          and protection.booking.start == start
          and protection.booking.machines.has(machine)
      })
  }
}
