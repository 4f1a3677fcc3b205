// What it means for a round's decisions to explain the reservation. Only claims use this module.
import ./planner { Change, Decision, Reservation }
import ./protocol { JobId, MachineId, Tick }

// What someone who knew the `first` reservation would take it to be after reading these decisions.
pub spec fn as_told(first: Reservation?, decisions: [Decision]) -> Reservation? {
  last = decisions.last() else return first
  match last {
    :change(Change { job, after: some(booking), .. }) => Reservation { job, booking }
    :change(Change { before: some(_), .. }) | :launch(_) => none
    :change(_) | :fill(_, _) => as_told(first, decisions[..decisions.size - 1])
  }
}

// Each decision begins with the reservation that the ones before it left, so none is missing.
pub spec fn is_unbroken(first: Reservation?, decisions: [Decision], now: Tick) -> Bool {
  last = decisions.last() else return true
  earlier = decisions[..decisions.size - 1]
  is_unbroken(first, earlier, now) and begins_with(last, as_told(first, earlier), now)
}

spec fn begins_with(decision: Decision, known: Reservation?, now: Tick) -> Bool {
  match decision {
    :change(Change { job, before: some(had), .. }) => known?.job == job and known?.booking == had
    :change(Change { after: some(_), .. }) => known is none
    :change(change) => known?.job != change.job
    :launch(placed) => if known is some(held) {
      held.job == placed.job
        and held.booking.machines == placed.machines
        and held.booking.start <= now
    }
    :fill(_, ahead_of) => known == ahead_of
  }
}
