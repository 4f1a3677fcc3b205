// What it means for a round's decisions to explain the reservation. Only claims use this module.
import ./booking { Booking, Outlook, Request, Promise, has_room, liveness }
import ./planner { Change, Decision }
import ./protocol { JobId, MachineId, Tick }
import ./topology { Switch }

// What someone who knew the `first` reservation would take it to be after reading these decisions.
pub spec fn as_told(first: Promise?, decisions: [Decision]) -> Promise? {
  last = decisions.last() else return first
  match last {
    :change(Change { job, after: some(booking), .. }) => Promise { job, booking }
    :change(Change { before: some(_), .. }) | :launch(_) => none
    :change(_) | :fill(_, _) => as_told(first, decisions[..decisions.size - 1])
  }
}

// Each decision begins with the reservation that the ones before it left, so none is missing.
pub spec fn is_unbroken(first: Promise?, decisions: [Decision], now: Tick) -> Bool {
  last = decisions.last() else return true
  earlier = decisions[..decisions.size - 1]
  is_unbroken(first, earlier, now) and begins_with(last, as_told(first, earlier), now)
}

spec fn begins_with(decision: Decision, known: Promise?, now: Tick) -> Bool {
  match decision {
    :change(Change { job, before: some(before), .. }) =>
      known?.job == job and known?.booking == before
    :change(Change { after: some(_), .. }) => known is none
    :change(change) => known?.job != change.job
    :launch(placed) => if known is some(reservation) {
      reservation.job == placed.job
        and reservation.booking.machines == placed.machines
        and reservation.booking.start <= now
    }
    :fill(_, ahead_of) => known?.job == ahead_of.job and known?.booking.start == ahead_of.start
  }
}

// What a reason is judged by: who is waiting or was cancelled, and the machines in the last round
// and in this one.
pub spec data Facts {
  queue: List<Request>,
  cancelled: List<JobId>,
  switches: List<Switch>,
  previous: List<Outlook>,
  outlooks: List<Outlook>,
}

// A new reservation may be waiting for jobs that the same round launched, so its reason is judged
// by how the round `left` the machines.
pub spec fn Facts.bear_out_all(self, decisions: [Decision], left: [Outlook]) -> Bool {
  every decision in decisions {
    if decision is :change(change) {
      if change.reason is :oldest(_) {
        Facts { ..self, outlooks: left }.bear_out(change)
      } else {
        @bear_out(change)
      }
    }
  }
}

pub spec fn Facts.bear_out(self, change: Change) -> Bool {
  opaque
  match (change.before, change.after, change.reason) {
    (none, some(made), :oldest(busy)) => busy.size > 0 and every id in busy {
      made.machines.has(id) and @outlooks.get(id)?.free_at == made.start
    }
    (some(before), some(next), :moved(lost, freed, returned)) => next != before
      and @are_lost(lost, before)
      and (every id in freed { next.machines.has(id) and @came_free(id, next.start) })
      and (every id in returned { next.machines.has(id) and @came_back(id) })
      and @account_for(before, next, losses: lost.size, gains: freed.size + returned.size)
    (some(before), some(next), :at_risk(lost)) => next == before
      and lost.size > 0
      and @are_lost(lost, before)
      and @is_waiting(change.job, with_room: false)
    (_, none, :no_room) => @is_waiting(change.job, with_room: false)
    (some(_), none, :displaced(older)) => older < change.job and @is_waiting(older, with_room: true)
    (some(_), none, :ended | :cancelled) => (change.reason == :cancelled)
        == @cancelled.has(change.job)
      and every request in @queue { request.job != change.job }
    else => false
  }
}

// A reason can be true and still explain nothing. It takes machines that came free or came back to
// bring a start forward or to rescue one at risk, and a silence for any move that isn't forward.
spec fn Facts.account_for(self, before: Booking, next: Booking, losses: Int, gains: Int) -> Bool {
  (if next.start < before.start or not before.is_sound(@previous) { gains > 0 })
    and if next.start >= before.start { losses > 0 }
}

spec fn Facts.came_free(self, id: MachineId, start: Tick) -> Bool {
  @previous.get(id) is some(before)
    and @outlooks.get(id) is some(after)
    and after.free_at <= start < before.free_at
}

spec fn Facts.came_back(self, id: MachineId) -> Bool {
  @previous.get(id)?.is_live == false and @outlooks.get(id)?.is_live == true
}

// These are just the booking's silent machines.
spec fn Facts.are_lost(self, lost: [MachineId], booking: Booking) -> Bool {
  every id: MachineId {
    lost.has(id) == (booking.machines.has(id) and @outlooks.get(id)?.is_live == false)
  }
}

spec fn Facts.is_waiting(self, job: JobId, with_room: Bool) -> Bool {
  any request in @queue {
    request.job == job and has_room(request.size, @switches, liveness(@outlooks)) == with_room
  }
}
