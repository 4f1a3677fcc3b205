// Tests that play random scenarios from beginning to end.
import ./audit { audit, results_of, status_of }
import ./narrative
import ./protocol { MachineId, Tick }
import ./random_scenarios {
  cancelling_scenario, crowded_scenario, doomed_scenario, dwindling_scenario, flickering_scenario,
  random_scenario, retrying_scenario, stranded_scenario, wide_scenario, with_and_without_saves,
}
import ./scenario { Scenario, parse }
import ./simulation { Event, Run, Settings, play }

fn audited_run(text: Str, settings: Settings) -> Run {
  plot = parse(text)
  run = play(plot, settings)
  audit(plot, run)
  run
}

// The run keeps every rule, ends every job and releases every machine.
fn expect_complete(text: Str, settings: Settings = Settings {}) {
  expect audited_run(text, settings).ending == :complete
}

test "once the faults are over, every job gets its result" (seed: u32) {
  text = random_scenario(seed, true) + "network loss=20 duplicate=20 late=10 delay=3"
  expect_complete(with_and_without_saves(text, seed), Settings { seed })
}

type Share = Int where 0 <= it <= 100
type Wait = Int where 1 <= it <= 40

test "the rules hold on any network" (
  seed: u32,
  loss: Share,
  duplicate: Share,
  late: Share,
  timeout: Wait,
) {
  network =
    "network loss={loss} duplicate={duplicate} late={late} delay={1 + seed % 4} timeout={timeout}"
  text = with_and_without_saves(random_scenario(seed, false) + network, seed)
  _ = audited_run(text, Settings { seed, until: 1000 })
}

test "the rules hold when silences put off a wide job" (seed: u32, is_lossy: Bool) {
  text = crowded_scenario(seed) + if is_lossy { "network loss=20 delay=3" } else { "" }
  expect_complete(with_and_without_saves(text, seed), Settings { seed })
}

test "the rules hold when older jobs come back into line" (seed: u32, is_lossy: Bool) {
  text = retrying_scenario(seed) + if is_lossy { "network loss=20 delay=3" } else { "" }
  expect_complete(with_and_without_saves(text, seed), Settings { seed })
}

test "the rules hold when news of a checkpoint comes late" (seed: u32, is_lossy: Bool) {
  network = if is_lossy { "network loss=20 duplicate=20 late=30 delay=3" } else { "" }
  expect_complete(stranded_scenario(seed) + network, Settings { seed })
}

test "the rules hold when room comes and goes" (seed: u32) {
  expect_complete(flickering_scenario(seed))
}

test "the rules hold when jobs are cancelled" (seed: u32, is_lossy: Bool) {
  network = if is_lossy { "network loss=30 duplicate=20 late=20 delay=3" } else { "" }
  expect_complete(cancelling_scenario(seed, network), Settings { seed })
}

fn is_cut(plot: Scenario, machine: MachineId, now: Tick) -> Bool {
  plot.faults.any(fault => {
    is_over = fault.until is some(until) and until <= now
    fault.kind == :cut and fault.machines.has(machine) and fault.at <= now and not is_over
  })
}

// The audit believes the log about who is silent, so this holds the log to what really happened.
test "on a perfect network, a machine is silent just when it has missed a timeout's heartbeats" (
  seed: u32,
) {
  plot = parse(random_scenario(seed, false) + "network timeout=10")
  run = play(plot, Settings { until: 800 })
  for id in 0..run.tracks.size {
    var expected = List<(Tick, Bool)>(), last_heard = 0, was_silent = false
    for now in 1..=run.last_tick {
      // With this timeout it reports on every tick, and a report takes one tick.
      if status_of(run, id, now - 1).condition == :up and not is_cut(plot, id, now) {
        last_heard = now - 1
      }

      is_silent = now >= last_heard + 10
      if is_silent != was_silent { expected.push((now, is_silent)) }
      was_silent = is_silent
    }

    expect expected == run.events.filter_map(event => match event.what {
      :notice(:silent(ids)) if ids.has(id) => (event.at, true)
      :notice(:back(ids)) if ids.has(id) => (event.at, false)
      else => none
    })
  }
}

test "if no message is lost or late, a cancel frees the machines in reach within a timeout" (
  seed: u32,
) {
  plot = parse(cancelling_scenario(seed, "network delay={1 + seed % 8}"))
  run = play(plot, Settings { seed, until: 600 })
  for id, job in plot.jobs {
    at = job.cancel_at else continue
    if not run.events.has(Event { at, what: :notice(:ended(id, :cancelled)) }) { continue }

    due = min(at + plot.timeout, run.last_tick)
    for machine, track in run.tracks {
      launch = status_of(run, machine, due).held_by else continue
      expect run.launches[launch].lease.job != id
        or track.any(span => span.from <= due and at < span.until and span.status.condition != :up)
    }
  }
}

test "a run is only stuck if going on would end no more jobs" (seed: u32) {
  text = doomed_scenario(seed)
  run = audited_run(text, Settings { seed, until: 2000 })
  expect run.ending != :cut_short

  // This machine is already down for good, so the fault does nothing but keep the run going.
  longer = play(parse(text + "crash s.1 at=1000"), Settings { seed })
  expect results_of(run) == results_of(longer)
}

test "a run that loses machines for good stops as soon as it can, and misses nothing" (
  seed: u32,
  is_lossy: Bool,
) {
  network = if is_lossy { "network loss=20 duplicate=20 late=30 delay=3\n" } else { "" }
  text = dwindling_scenario(seed) + network
  run = audited_run(text, Settings { seed })
  expect run.ending is :complete | :stuck

  // Stopping does nothing of its own, such as release a machine.
  longer = play(parse(text + "crash s0.1 at={run.last_tick + 1000}"), Settings { seed })
  expect run.events == longer.events.filter(event => event.at <= run.last_tick)
  expect results_of(run) == results_of(longer)
}

// Events are kept until the end of a run, so one that holds more than it prints can fill memory.
test "however wide the gangs, an event holds little more than its line says" (seed: u32) {
  plot = parse(wide_scenario(seed))
  run = play(plot, Settings { until: 60 })
  for at, line in narrative.tell(plot, run).lines() {
    // A reservation at risk is printed once, and held as both the old booking and the new.
    ranges = line.count("-") * if line.contains("at risk") { 2 } else { 1 }

    // Allow for the names of fields, and for spelling out each range of up to 100 machines.
    expect "{run.events[at]}".size <= line.size + 200 + 400 * ranges
  }
}
