// Makes the scenarios that whole_runs.tests plays. Each kind aims at cases that the others seldom
// reach.
import random
import ./scenario { parse }
import ./simulation { Settings, play }

// Up to 3 switches, 12 jobs and 6 faults. It leaves the network to the caller.
pub fn random_scenario(seed: Int, faults_end: Bool) -> Text {
  var rng = random.new(seed), text = ""
  sizes = List.filled_by(rng.between(1, 3), _ => rng.between(1, 5))
  for index, size in sizes { text.add("switch s{index} machines={size}\n") }
  for index in 0..rng.between(1, 12) {
    limit = rng.between(1, if rng.chance(0.5) { 20 } else { 300 })
    text.add("job j{index} size={rng.between(1, 4)} limit={limit} ")
    text.add("work={rng.between(1, limit + 5)} at={rng.below(5) * 50}\n")
  }

  for _ in 0..rng.below(7) {
    index = rng.below(sizes.size)
    text.add(if rng.chance(0.5) { "crash s{index}" } else { "cut s{index}" })
    if rng.chance(0.8) { text.add(".{rng.between(1, sizes[index])}") }
    text.add(" at={rng.below(400)}")
    if faults_end or rng.chance(0.7) {
      text.add(" for={rng.between(1, if rng.chance(0.3) { 5 } else { 300 })}")
    }

    text.add("\n")
  }

  text
}

// A wide job waits on a few idle machines and some that come free at different times, while small
// jobs arrive and machines go silent. So its reservation often moves later, and more than once.
pub fn crowded_scenario(seed: Int) -> Text {
  var rng = random.new(seed), text = ""
  sizes = List.filled_by(rng.between(1, 2), _ => rng.between(6, 8))
  for index, size in sizes {
    text.add("switch s{index} machines={size}\n")
    for number in 1..=size {
      is_brief = rng.chance(0.5)
      limit = if is_brief { 1 } else { rng.between(2, 12) * 50 }
      text.add("job first{index}_{number} size=1 limit={limit}\n")
      if rng.chance(if is_brief { 0.6 } else { 0.05 }) {
        text.add("cut s{index}.{number} at={rng.between(10, 150)} for={rng.between(20, 150)}\n")
      }
    }
  }

  text.add("job wide size={rng.between(4, 6)} limit=20\n")
  for index in 0..rng.between(2, 8) {
    text.add("job small{index} size={rng.between(1, 2)} ")
    text.add("limit={rng.between(1, 40) * 10} at={rng.below(20) * 10}\n")
  }

  text
}

// Wide jobs wait for a large switch, with small ones behind them, while faults send the jobs that
// are already running back into line. Times are round numbers, so that they often tie.
pub fn retrying_scenario(seed: Int) -> Text {
  var rng = random.new(seed), text = ""
  sizes = [rng.between(4, 6), rng.between(2, 6), 2]
  for index, size in sizes {
    text.add("switch s{index} machines={size}\n")
    text.add("job first{index} size={size - rng.below(2)} limit={rng.between(5, 30) * 10}\n")
    for _ in 0..rng.between(1, 3) {
      text.add(if rng.chance(0.5) { "crash s{index}" } else { "cut s{index}" })
      if rng.chance(0.7) { text.add(".{rng.between(1, size)}") }
      text.add(" at={rng.between(1, 20) * 10 + 2} for={rng.between(1, 20) * 10}\n")
    }
  }

  for index in 0..rng.between(3, 10) {
    size = if rng.chance(0.4) { rng.between(3, sizes[0]) } else { rng.between(1, 2) }
    text.add("job j{index} size={size} limit={rng.between(1, 40) * 10} at={index / 3 * 30}\n")
  }

  text
}

// Jobs go on saving while they're cut off and back in the queue, and then bring news that may fit
// them into a gap before a wide job. Members come back at different times.
pub fn stranded_scenario(seed: Int) -> Text {
  var rng = random.new(seed), text = "switch a machines=4\nswitch b machines=8\n"
  text.add("job hold size=5 limit={rng.between(40, 70) * 10}\njob wide size=8 limit=20\n")
  for index in 0..3 {
    text.add("job j{index} size={rng.between(1, 2)} limit={rng.between(25, 35) * 10} ")
    text.add("checkpoint={rng.between(10, 60)} save={rng.between(1, 4)}\n")
  }

  for number in 1..=4 {
    text.add("cut a.{number} at={rng.between(60, 200)} for={rng.between(50, 200)}\n")
    if rng.chance(0.3) {
      text.add("crash a.{number} at={rng.between(100, 300)} for=10\n")
    }
  }

  text
}

// Most of one switch goes down again and again, so jobs lose their room, run and lose it again.
pub fn flickering_scenario(seed: Int) -> Text {
  var rng = random.new(seed), text = "switch s machines=5\n"
  text.add("job first size=1 limit={rng.between(100, 400)}\n")
  for index in 0..rng.between(2, 6) {
    text.add("job j{index} size={rng.between(2, 5)} limit={rng.between(1, 100)} at=30\n")
  }

  for round in 0..4 {
    ticks = rng.between(40, 110)
    for number in 2..=5 {
      if rng.chance(0.9) { text.add("crash s.{number} at={round * 120} for={ticks}\n") }
    }
  }

  text
}

// Any of the scenarios above, with some of its jobs cancelled. Each cancel is within a tick of
// something that happens without them, so that they often tie.
pub fn cancelling_scenario(seed: Int, network: Str) -> Text {
  var text = network
    + "\n"
    + each(
      random_scenario(seed, true),
      crowded_scenario(seed),
      retrying_scenario(seed),
      stranded_scenario(seed),
      flickering_scenario(seed),
    )

  plot = parse(text)
  events = play(plot, Settings { seed, until: 500 }).events
  var rng = random.stream(seed, 3)
  for job in plot.jobs {
    if rng.chance(0.5) { continue }
    later = events.filter(event => event.at >= job.at)
    at = later[rng.below(later.size)].at + rng.between(-1, 1)
    text.add("cancel {job.name} at={max(at, job.at)}\n")
  }

  text
}

// Just after a job computes its last step, one of its machines dies, and the other dies or is cut
// off for a while. So its result has few chances on a poor network.
pub fn doomed_scenario(seed: Int) -> Text {
  var rng = random.new(seed), text = "switch s machines=2\n"
  text.add("job x size=2 limit=10 work={rng.between(8, 12)}\n")
  text.add("job y size=2 limit=10\n")
  text.add("network loss={rng.below(30)} late={rng.between(20, 60)} timeout={rng.between(5, 10)}\n")

  unharmed = play(parse(text), Settings { seed })
  done = unharmed.tracks[0].first_where(span => span.status.is_computing)?.until else 0
  text.add("crash s.1 at={done + 1}\n")
  text + if rng.chance(0.5) { "crash s.2 at={done + 1}\n" } else { "cut s.2 at={done} for=60\n" }
}

// Many of a random scenario's machines are lost for good, and s0.1 always is.
pub fn dwindling_scenario(seed: Int) -> Text {
  var rng = random.stream(seed, 4), text = random_scenario(seed, false)
  for switch in parse(text).switches {
    for number in 1..=switch.size() {
      kind = if rng.chance(0.5) { "crash" } else { "cut" }
      if rng.chance(0.4) {
        text.add("{kind} {switch.name}.{number} at={rng.below(500)}\n")
      }
    }
  }

  text + "crash s0.1 at={rng.below(500)}\n"
}

// Small jobs fill the gaps around gangs of up to 100 machines.
pub fn wide_scenario(seed: Int) -> Text {
  var rng = random.new(seed), text = "switch s machines=100\n"
  for index in 0..12 {
    size = if rng.chance(0.3) { rng.between(60, 100) } else { rng.between(1, 3) }
    text.add("job j{index} size={size} limit={rng.between(1, 20)} at={index}\n")
  }

  text + "crash s.{rng.between(1, 100)} at={rng.below(20)} for=30\n"
}

// Has the test run twice: on the scenario as it is, and with checkpoints for most of its jobs.
pub fn with_and_without_saves(text: Str, seed: Int) -> Text {
  if each(true, false) { return text }

  var rng = random.stream(seed, 2), changed = ""
  for line in text.lines() {
    changed.add(line)
    if line.starts_with("job ") and rng.chance(0.8) {
      changed.add(" checkpoint={rng.between(1, 6) * if rng.chance(0.2) { 1 } else { 10 }}")
      if rng.chance(0.5) { changed.add(" save={rng.between(2, 5)}") }
    }

    changed.add("\n")
  }

  changed
}
