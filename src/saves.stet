// When a job stops computing to save a checkpoint, and how much time that adds.

// After each `interval` ticks of computing, a save takes `duration` ticks.
pub data SavePlan { interval: Int, duration: Int } where interval >= 1 and duration >= 1

// The ticks of computing and saving that it takes to get from a checkpoint, or 0, to the limit.
pub fn running_time(from: Int, limit: Int, save_plan: SavePlan?) -> Int {
  plan = save_plan else return limit - from
  saves = (limit - 1) / plan.interval - from / plan.interval
  limit - from + saves * plan.duration
}
