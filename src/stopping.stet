// Decides when a run stops: when it's complete, when it's stuck, or at its last tick.
import ./faults { Faults }
import ./network { Network }
import ./protocol { JobId, Report, Standing, Tick }
import ./scenario { Scenario }
import ./scheduler { Scheduler }
import ./timing { lease_time }
import ./world { World }

pub type Ending =
  | complete
  | still_held  // it reached its last tick after every job had ended, but with a machine held
  | stuck
  | cut_short

// A bad enough network defeats every launch. Unless it's told when to stop, a run gives up once
// there has been time to try each job this often, one after another.
const patience = 20

pub type StopRules {
  stuck_from: Tick,  // the first tick at which the run may be called stuck
  last_tick: Tick,
  fitting: List<JobId>,  // the jobs with lasting room, less some that have ended
}

pub fn StopRules.new(scenario: Scenario, until: Tick?) -> StopRules {
  script_end = last_scripted_tick(scenario)
  serial_time = scenario.jobs.sum(job => lease_time(0, job.limit, job.save_plan, scenario.timeout))
  StopRules {
    stuck_from: script_end + scenario.timeout,
    last_tick: until else (script_end + patience * serial_time),
    fitting: jobs_with_lasting_room(scenario),
  }
}

// The tick of the last job, fault or cancel.
fn last_scripted_tick(scenario: Scenario) -> Tick {
  ticks = scenario.jobs.map(job => job.at)
    + scenario.faults.map(fault => fault.until else fault.at)
    + scenario.jobs.filter_map(job => job.cancel_at)
  ticks.max() else 0
}

// The jobs that fit on the machines that no fault takes away for good.
fn jobs_with_lasting_room(scenario: Scenario) -> List<JobId> {
  var is_lost = List.filled(scenario.switches.sum(switch => switch.size()), false)
  for fault in scenario.faults {
    if fault.until is not none { continue }
    for id in fault.machines { is_lost[id] = true }
  }

  room = scenario.switches
      .map(switch => is_lost[switch.first..switch.end].count(lost => not lost))
      .max()
    else 0
  var fitting = List<JobId>()
  for id, job in scenario.jobs {
    if job.size <= room { fitting.push(id) }
  }

  fitting
}

// Call this after each tick. Returns none if the run goes on.
pub fn StopRules.ending(
  edit self,
  are_all_submitted: Bool,
  world: World,
  faults: Faults,
  reports: Network<Report>,
) -> Ending? {
  scheduler = world.scheduler
  if are_all_submitted and scheduler.open.is_empty() and scheduler.queue.is_empty() {
    return :complete
  }

  if @is_stuck(world, faults, reports) { return :stuck }
  if world.now < @last_tick { return none }

  has_work_left = not are_all_submitted or scheduler.jobs.any(job => not job.has_ended)
  if has_work_left { :cut_short } else { :still_held }
}

fn StopRules.is_stuck(edit self, world: World, faults: Faults, reports: Network<Report>) -> Bool {
  claim if result {
    any job in world.scheduler.jobs { not job.has_ended }
  }

  scheduler = world.scheduler
  if world.now < @stuck_from or scheduler.queue.is_empty() { return false }

  // The first waiting job shows that work is left.
  prove not scheduler.jobs[scheduler.queue[0].job].has_ended

  // One job that fits and hasn't ended keeps the run going, so no tick has to search the queue.
  while @fitting.last() is some(job) and scheduler.jobs[job].has_ended { _ = @fitting.pop() }

  @fitting.is_empty()
    and not holds_a_machine_in_reach(scheduler, faults)
    and not is_result_coming(world, faults, reports)
}

// This and the next take it that no more faults will begin or end.
fn holds_a_machine_in_reach(scheduler: Scheduler, faults: Faults) -> Bool {
  claim result or every id, hold in scheduler.ledger.holds {
    hold is none or (faults.hosts.get(id) is some(host) and (host.crashes > 0 or host.cuts > 0))
  }

  for id, hold in scheduler.ledger.holds {
    if hold is not none and faults.is_up(id) { return true }
  }

  false
}

// A result may be on the network, or on a machine that will repeat it in its next heartbeat.
fn is_result_coming(world: World, faults: Faults, reports: Network<Report>) -> Bool {
  for id, node in world.machines {
    if faults.is_up(id) and would_end_a_job(node.standing(), world.scheduler) { return true }
  }

  reports.due.any((_, arriving) => {
    arriving.any(report => {
      faults.is_connected(report.machine) and would_end_a_job(report.standing, world.scheduler)
    })
  })
}

fn would_end_a_job(standing: Standing?, scheduler: Scheduler) -> Bool {
  standing is some(Standing { launch, phase: :finished | :out_of_time, .. })
    and not scheduler.jobs[scheduler.ledger.launches[launch].lease.job].has_ended
}
