// What several modules' tests share: two small switches, and short ways to write the planner's
// data.
import ./booking { Booking, Outlook, Promise }
import ./protocol { JobId, MachineId, Tick }
import ./topology { Switch }

pub const switches: List<Switch> = [
  Switch { name: "a", first: 0, end: 4 },
  Switch { name: "b", first: 4, end: 6 },
]

pub const silent = -1

// Takes the tick at which each machine is free, or `silent`.
pub fn free_at(ticks: [Int]) -> List<Outlook> {
  ticks.map(tick => Outlook { is_live: tick != silent, free_at: max(tick, 0) })
}

pub fn protection(job: JobId, start: Tick, machines: [MachineId]) -> Promise {
  Promise { job, booking: Booking { start, machines } }
}
