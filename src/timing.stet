// The times in a launch, which all follow from the job and the network's timeout.
import ./protocol { Tick }
import ./saves { SavePlan, running_time }

// How often a machine reports, and an order that isn't confirmed is sent again.
pub fn repeat_interval(timeout: Int) -> Int { timeout.ceil_div(10) }

// The ticks from a launch's prepare to its deadline. Its members get one timeout to join and one to
// start, so neither uses up the job's own time.
pub fn lease_time(checkpoint: Int, limit: Int, save_plan: SavePlan?, timeout: Int) -> Int {
  running_time(checkpoint, limit, save_plan) + 2 * timeout
}

// When the first of those two timeouts is over.
pub fn join_by(prepared_at: Tick, timeout: Int) -> Tick { prepared_at + timeout }
