// Runs a scheduler and its machines on the simulated network, a tick at a time, and records what
// really happened.
import random
import ./booking { is_gang_in }
import ./faults { Condition, Faults }
import ./ledger { Launch }
import ./network { Network }
import ./protocol { JobId, MachineId, Order, Report, Tick }
import ./scenario { Job, Scenario }
import ./scheduler { Notice, Scheduler }
import ./stopping { Ending, StopRules }
import ./timing { repeat_interval }
import ./tracks { Span, Status, Track, spans_of }
import ./world { World }

pub type Happening = notice(Notice) | condition(Condition, List<MachineId>)
pub data Event { at: Tick, what: Happening }

pub data Run {
  ending: Ending,
  last_tick: Tick,
  events: List<Event>,
  launches: List<Launch>,
  tracks: List<List<Span>>,  // for each machine
}

pub data Settings { seed: Int = 1, until: Tick? = none }

type Simulation {
  scenario: Scenario,
  world: World,
  faults: Faults,
  tracks: List<Track>,
  orders: Network<Order>,
  reports: Network<Report>,
  cancels: Map<Tick, List<JobId>>,
  submitted: Size = 0,
  events: List<Event> = [],
}
  // The scheduler has the scenario's switches, and each job so far as it was written.
  claim @world.scheduler.switches == @scenario.switches
  claim @world.scheduler.jobs.size == @submitted
  claim every id, entry in @world.scheduler.jobs {
    @scenario.jobs.get(id) is some(job)
      and entry.request.size == job.size
      and entry.limit == job.limit
      and entry.save_plan == job.save_plan
      and @world.work.get(id) == job.work
  }

  // A job is cancelled only at the tick that the scenario gives it.
  claim every at, jobs in @cancels {
    every job in jobs { @scenario.jobs.get(job)?.cancel_at == at }
  }
  claim every job, at in @world.scheduler.cancelled_at { @scenario.jobs.get(job)?.cancel_at == at }
  claim every event in @events { is_borne_out(event, @world.scheduler) }

  // The network carries only what the nodes have really sent.
  claim every _, orders in @orders.due {
    every order in orders { @world.orders.has(order) }
  }
  claim every _, reports in @reports.due {
    every report in reports { @world.reports.has(report) }
  }

// If it gives a job's result, the scheduler agrees with that, and with the tick of a cancel.
spec fn is_borne_out(event: Event, scheduler: Scheduler) -> Bool {
  if event.what is :notice(notice) {
    scheduler.agrees_with(notice)
      and if notice is :ended(job, :cancelled) { scheduler.cancelled_at.get(job) == event.at }
  }
}

pub fn play(scenario: Scenario, settings: Settings = Settings {}) -> Run {
  // A job gets exactly as many machines as it asked for, all under one switch.
  claim every launch in result.launches {
    scenario.jobs.get(launch.lease.job) is some(job)
      and is_gang_in(launch.members, job.size, scenario.switches)
  }

  // A job is called cancelled only at the tick that the scenario gives it, and has no other result.
  claim every event in result.events {
    if event.what is :notice(:ended(job, :cancelled)) {
      scenario.jobs.get(job)?.cancel_at == event.at and every other in result.events {
        if other.what is :notice(:ended(id, outcome)) and id == job { outcome == :cancelled }
      }
    }
  }

  machines = scenario.switches.sum(switch => switch.size())
  var simulation = Simulation {
    scenario,
    world: World(scenario.switches, scenario.timeout),
    faults: Faults(scenario.faults, machines),
    tracks: List.filled(machines, Track {}),
    orders: Network<Order>(scenario.quality, random.stream(settings.seed, 0)),
    reports: Network<Report>(scenario.quality, random.stream(settings.seed, 1)),
    cancels: cancels_by_tick(scenario.jobs),
  }

  ending = simulation.run(settings.until)
  Run {
    ending,
    last_tick: simulation.world.now,
    events: simulation.events,
    launches: simulation.world.scheduler.ledger.launches,
    tracks: spans_of(take simulation.tracks),
  }
}

// Each tick's jobs are oldest first.
fn cancels_by_tick(jobs: [Job]) -> Map<Tick, List<JobId>> {
  claim every at, ids in result {
    every id in ids { jobs.get(id)?.cancel_at == at }
  }

  var cancels = Map<Tick, List<JobId>>()
  for id, job in jobs {
    if job.cancel_at is some(at) { cancels.get_or_insert(at, []).push(id) }
  }

  cancels
}

fn Simulation.run(edit self, until: Tick?) -> Ending {
  // A run is only complete once every job has ended and every machine is released.
  claim if result == :complete {
    @world.scheduler.jobs.size == @scenario.jobs.size
      and (every job in @world.scheduler.jobs { job.has_ended })
      and every hold in @world.scheduler.ledger.holds { hold is none }
  }

  // It says that work is left just when some job hasn't ended.
  claim (result is :stuck | :cut_short)
    == (@world.scheduler.jobs.size != @scenario.jobs.size
      or any job in @world.scheduler.jobs { not job.has_ended })

  // A stuck run leaves a machine held only if it's down or cut off.
  claim if result == :stuck {
    every id, hold in @world.scheduler.ledger.holds {
      hold is none or (@faults.hosts.get(id) is some(host) and (host.crashes > 0 or host.cuts > 0))
    }
  }

  var stop_rules = StopRules(@scenario, until)
  loop {
    @step()
    are_all_submitted = @submitted == @scenario.jobs.size
    if stop_rules.ending(are_all_submitted, @world, @faults, @reports) is some(ending) {
      return ending
    }

    @world.pass_time()
  }
}

fn Simulation.step(edit self) {
  claim @world.is_tick_done()

  @apply_faults()
  @run_machines()
  @run_scheduler()
  @calculate()
}

fn Simulation.log(edit self, take what: Happening) {
  proved require is_borne_out(Event { at: @world.now, what }, @world.scheduler)

  @events.push(Event { at: @world.now, what })
}

fn Simulation.apply_faults(edit self) {
  if not @faults.is_due(@world.now) { return }

  for (condition, machines) in @faults.advance(@world.now) {
    // A machine loses its calculation as it goes down. It hears no orders until it's up again, so
    // coming back needs no step of its own.
    if condition == :down {
      for id in machines { @world.crash(id) }
    }

    @log(:condition(condition, machines))
  }
}

fn Simulation.run_machines(edit self) {
  for order in @orders.deliver(@world.now) {
    if not @faults.is_up(order.machine) { continue }
    @world.deliver_order(order)
    @send_report(order.machine)
  }

  is_heartbeat = @world.now % repeat_interval(@scenario.timeout) == 0
  for id in 0..@world.machines.size {
    @world.watch_deadline(id)
    if is_heartbeat and @faults.is_up(id) { @send_report(id) }
  }
}

fn Simulation.send_report(edit self, id: MachineId) {
  report = @world.report_from(id)
  @reports.send(report, @world.now)
}

fn Simulation.run_scheduler(edit self) {
  claim @world.is_tick_done()

  while @scenario.jobs.get(@submitted) is some(job) and job.at == @world.now {
    @world.submit(job)
    @submitted += 1
  }

  for report in @reports.deliver(@world.now) {
    if @faults.is_connected(report.machine) { @world.deliver_report(report) }
  }

  @apply_cancels()

  (orders, notices) = @world.schedule()
  for notice in notices { @log(:notice(notice)) }
  for order in orders {
    if @faults.is_connected(order.machine) { @orders.send(order, @world.now) }
  }
}

fn Simulation.apply_cancels(edit self) {
  due = @cancels.swap_remove(@world.now) else return
  prove every job in due { @scenario.jobs.get(job)?.cancel_at == @world.now }
  for job in due { @world.cancel(job) }
}

fn Simulation.calculate(edit self) {
  can_compute = @world.who_can_compute()
  for id, node in @world.machines {
    status = Status {
      condition: @faults.condition(id),
      held_by: @world.scheduler.ledger.holds[id]?.launch,
      busy_with: if node.phase.is_active { node.standing() } else { none },
      is_computing: can_compute[id],
      is_saving: node.is_saving(@world.now),
    }

    @tracks[id].note(status, @world.now)
  }

  @world.compute(can_compute)
}
