const sample = """
  # Every kind of line.
  switch a machines=2
  switch b machines=3
  network loss=10 duplicate=5 late=1 delay=6

  job late size=1 limit=9 at=7
  job first size=2 limit=50 work=40  # ties go in the order that they're written
  job second size=1 limit=5
  job saver size=1 limit=9 at=8 checkpoint=4 save=2
  crash b.2 at=3
  cut a at=4 for=6
  cancel late at=7
  """

test "reads each kind of line" {
  expect parse(sample) == Scenario {
    switches: [Switch { name: "a", first: 0, end: 2 }, Switch { name: "b", first: 2, end: 5 }],
    jobs: [
      Job { name: "first", size: 2, limit: 50, work: 40, at: 0 },
      Job { name: "second", size: 1, limit: 5, work: 5, at: 0 },
      Job { name: "late", size: 1, limit: 9, work: 9, at: 7, cancel_at: 7 },
      Job {
        name: "saver",
        size: 1,
        limit: 9,
        work: 9,
        at: 8,
        save_plan: SavePlan { interval: 4, duration: 2 },
      },
    ],
    faults: [
      Fault { kind: :crash, machines: [3], at: 3, until: none },
      Fault { kind: :cut, machines: [0, 1], at: 4, until: 10 },
    ],
    quality: Quality { loss: 10, duplicate: 5, late: 1, delay: 6 },
    timeout: 30,
  }
}

test "a job and a switch may share a name" {
  plot = parse("switch a machines=1\njob a size=1 limit=5\ncancel a at=2\ncut a at=3")
  expect plot.jobs[0].cancel_at == 2 and plot.faults[0].machines == [0]
}

test "says what's wrong with a line" {
  (line, message) = each(
    ("rack b", "expected switch, job, cancel, crash, cut or network, not rack"),
    ("job", "expected a name after job"),
    ("cut at=1", "expected a name after cut"),
    ("job x size=1", "limit is missing"),
    ("job x size=0 limit=1", "size must be a whole number from 1 to 1,000,000,000"),
    ("job x size=1 size=2", "size is given twice"),
    ("job x size=1 limit=1 speed=2", "unknown key speed"),
    ("job x size=1 limit=9 save=5", "save needs checkpoint"),
    ("job x size=1 limit=9 checkpoints=3 save=5", "unknown key checkpoints"),
    (
      "job x size=1 limit=9 checkpoint=0",
      "checkpoint must be a whole number from 1 to 1,000,000,000",
    ),
    (
      "job x size=1 limit=9 checkpoint=1 save=0",
      "save must be a whole number from 1 to 1,000,000,000",
    ),
    ("job x 4", "expected key=number, not 4"),
    ("job x\u{1b} size=1 limit=1", "a name can't have control characters"),
    ("switch a machines=1", "switch a is declared twice"),
    ("switch b.1 machines=1", "a switch's name can't have a dot"),
    ("switch b machines=999999", "more than 1,000,000 machines"),
    ("crash a.3 at=1", "no switch or machine above is named a.3"),
    ("network loss=101", "loss must be a whole number from 0 to 100"),
  )

  expect parse("switch a machines=2\n{line}") fails problem
    and problem.message == "line 2: {message}"
}

test "an unknown line is told of each kind that there is" {
  expect parse("rack b") fails problem and problem.message.contains(each(Keyword.all).name)
}

test "says what's wrong with a cancel" {
  (line, message) = each(
    ("cancel", "expected a name after cancel"),
    ("cancel x", "at is missing"),
    ("cancel x at=-1", "at must be a whole number from 0 to 1,000,000,000"),
    ("cancel x at=1000000001", "at must be a whole number from 0 to 1,000,000,000"),
    ("cancel x at=1 for=2", "unknown key for"),
    ("cancel a at=1", "no job above is named a"),
  )

  expect parse("switch a machines=2\njob x size=1 limit=1\n{line}") fails problem
    and problem.message == "line 3: {message}"
}

fn save_plan_of(fields: Str) -> SavePlan? {
  parse("switch a machines=1\njob x size=1 {fields}").jobs[0].save_plan
}

expect save_plan_of("limit=9 checkpoint=4") == SavePlan { interval: 4, duration: 1 }

test "a limit and its saves may come to a billion ticks, and no more" {
  expect save_plan_of("limit=10 checkpoint=5 save=999999990") is not none
  expect save_plan_of("limit=1000000000 checkpoint=1000000000 save=1000000000") is not none

  too_long = each(
    "limit=10 checkpoint=5 save=999999991",
    "limit=10 work=1 checkpoint=5 save=999999991",
    "limit=1000000000 checkpoint=1 save=1000000000",
  )
  expect save_plan_of(too_long) fails problem
    and problem.message == "line 2: limit and saves come to over a billion ticks"
}

expect parse("") fails Invalid { message: "the scenario has no switch" }

test "damaged input is read or refused, and never panics" (position: u16, byte: u8?) {
  var input = copy sample.bytes
  index = Int(position) % input.size
  if byte is some(other) { input[index] = other } else { input.truncate(index) }
  _ = parse(input.utf8_lossy()) catch _ { return }
}
