// These tests run the real main on a simulated machine.
import server/scenarios { CommandResult, run_command }

const readme: Str = embed "../README.md"
const first_run: Str = embed "../examples/first.txt"
const repair: Str = embed "../examples/repair.txt"
const repair_output: Str = embed "../test/repair.out"
const storm: Str = embed "../examples/storm.txt"
const intervals: Str = embed "../examples/intervals.txt"

// Each NAME.txt is a scenario, whose comments give its options and exit code. NAME.out is its
// output.
const cases: [(Str, Str)] = embed "../test/cases/"

fn with_tool(scene: fn()) {
  scenarios.run(main, autostart: false, files: [("repair", repair)], scene)
}

// A file that lacks its other half is listed too, so that it fails.
fn case_names() -> List<Text> { Set.of(cases.map(file => "{file.0.cut_last('.').0}")).keys() }

fn case_file(path: Str) -> Str {
  cases.first_where(file => file.0 == path)?.1 else panic("{path} is missing")
}

// Reads a comment such as "# exit code: 1".
fn case_setting(input: Str, key: Str) -> Text {
  for line in input.lines() {
    if line.strip_prefix("# {key}:") is some(value) { return value.trim() }
  }

  panic("the case doesn't give its {key}")
}

test "each scenario in test/cases prints its .out file" with scenarios {
  name = each(case_names())
  input = case_file("{name}.txt")
  exit_code = case_setting(input, "exit code").to_int() else panic("an exit code is a number")
  with_tool(() => {
    expect run_command(case_setting(input, "options"), input: input)
      == CommandResult { exit_code, stdout: case_file("{name}.out") }
  })
}

fn readme_shows(block: Str) -> Bool { readme.replace("\n    ", "\n").contains("\n\n{block}\n") }

test "the first run is as README.md shows" with scenarios {
  with_tool(() => {
    outcome = run_command("", input: first_run)
    expect outcome.exit_code == 0 and readme_shows(first_run) and readme_shows(outcome.stdout)
  })
}

test "prints the timeline, the jobs and the events" with scenarios {
  with_tool(() => {
    expect run_command("repair --width 70") == CommandResult { stdout: repair_output }
  })
}

test "explains each way that a reservation is lost or regained" with scenarios {
  with_tool(() => {
    output = run_command("", input: storm).stdout
    for line in [
      "* membrane: can't be reserved: no switch has enough machines that answer",
      "* solvent: reservation for 560 on b.1-2 withdrawn: kinase is older, and is back in line",
      "* kinase: reservation for 830 on a.1-4 withdrawn: the result of an earlier launch came in",
      "* screen: moved from 830 on a.1-3 to 762 on b.1, b.3-4: b.1 answered again",
    ] {
      expect output.contains(line)
    }

    expect run_command("--seed 2", input: storm).stdout != output
  })
}

test "a run that leaves work undone exits with 1" with scenarios {
  with_tool(() => {
    early = run_command("repair --until 50")
    expect early.exit_code == 1 and early.stdout.contains("Stopped at tick 50 with work left.")

    stuck = run_command("", input: "switch a machines=1\njob x size=1 limit=9\ncrash a at=0")
    expect stuck.exit_code == 1 and stuck.stdout.contains("too few machines are left")
  })
}

test "a run exits with 0 if every job has ended, though a machine is still held" with scenarios {
  input = "switch a machines=2\njob x size=1 limit=5000 work=50\ncrash a.1 at=10"
  with_tool(() => {
    outcome = run_command("--until 100", input: input)
    expect outcome.exit_code == 0
    expect outcome.stdout.ends_with(
      "Every job has ended, but not every machine is released, at tick 100.\n"
    )
  })
}

test "bad input exits with 2" with scenarios {
  with_tool(() => {
    expect run_command("x")
      == CommandResult { exit_code: 2, stderr: "gangs: \"x\": no such file or folder\n" }
    expect run_command("", input: "switch a")
      == CommandResult { exit_code: 2, stderr: "gangs: line 1: machines is missing\n" }
    expect run_command("repair --until -1").exit_code == 2
  })
}

test "a job, a switch or the network that's declared twice is bad input" with scenarios {
  (lines, what) = each(
    ("job x size=1 limit=5\njob x size=2 limit=9", "job x"),
    ("switch b machines=1\nswitch b machines=2", "switch b"),
    ("network\nnetwork loss=5", "the network"),
    // That's reported ahead of anything else that's wrong with the line.
    ("job x size=1 limit=5\njob x 4", "job x"),
    ("switch b machines=1\nswitch b 4", "switch b"),
    ("network\nnetwork 4", "the network"),
  )
  with_tool(() => {
    expect run_command("", input: "switch a machines=2\n{lines}\n")
      == CommandResult { exit_code: 2, stderr: "gangs: line 3: {what} is declared twice\n" }
  })
}

test "a brief silence doesn't let a long job take the reserved machines" with scenarios {
  input = """
    switch a machines=3
    job x size=1 limit=100
    job wide size=3 limit=5
    job long size=1 limit=500
    cut a.2 at=10 for=30
    """

  with_tool(() => {
    output = run_command("", input: input).stdout
    expect output.contains("* wide: reservation for 140 on a.1-3 at risk: a.2 went silent")
    expect output.contains("105   wide: launch 2 prepares on a.1-3")
  })
}

test "a reservation that's rescued names the machines that came back" with scenarios {
  input = """
    switch a machines=2
    switch b machines=2
    job x size=1 limit=500
    job wide size=2 limit=10 at=30
    cut b at=0 for=100
    crash a.2 at=40
    """

  with_tool(() => {
    expect run_command("", input: input).stdout.contains(
      "moved from 540 on a.1-2 to 101 on b.1-2: a.2 went silent, and b.1-2 answered again\n"
    )
  })
}

test "a silence doesn't get the credit when machines come free on the same tick" with scenarios {
  input = """
    switch a machines=2
    switch b machines=2
    job x size=1 limit=500
    job y size=2 limit=900 work=53
    job wide size=2 limit=10
    crash a.2 at=48
    network timeout=10
    """

  with_tool(() => {
    expect run_command("", input: input).stdout.contains(
      "moved from 520 on a.1-2 to 57 on b.1-2: a.2 went silent, and b.1-2 came free early\n"
    )
  })
}

test "a gap filler that fails is told again that it has no room" with scenarios {
  input = """
    switch a machines=3
    job x size=1 limit=200
    job wide size=3 limit=10 at=30
    job pair size=2 limit=100 at=30
    job young size=1 limit=10 at=300
    cut a.2 at=0 for=50
    cut a.3 at=0 for=50
    crash a.2 at=60
    crash a.3 at=60
    """

  with_tool(() => {
    output = run_command("", input: input).stdout
    expect output.contains(" 30 * pair: can't be reserved")
    expect output.contains(" 51   pair: launch 2 prepares on a.2-3, deadline 191, in a gap")
    expect output.contains("240 * pair: can't be reserved")
  })
}

test "the totals add just one line to a run without checkpoints" with scenarios {
  input = "switch a machines=2\njob x size=2 limit=1000\ncrash a.2 at=603 for=1"
  line = "Machine-ticks: 3200 computing, of which 1200 repeated, and 0 saving."
  with_tool(() => {
    expect run_command("--totals", input: input).stdout
      == run_command("", input: input).stdout.replace("Every job", "{line}\nEvery job")
  })
}

test "a save with no checkpoint, or too much saving, is bad input" with scenarios {
  (fields, message) = each(
    ("limit=100 save=5", "save needs checkpoint"),
    (
      "limit=1000000000 checkpoint=1 save=1000000000",
      "limit and saves come to over a billion ticks",
    ),
  )
  with_tool(() => {
    expect run_command("", input: "switch a machines=2\njob fold size=2 {fields}\n")
      == CommandResult { exit_code: 2, stderr: "gangs: line 2: {message}\n" }
  })
}

test "two intervals compare as README.md shows" with scenarios {
  (interval, counts) = each(
    (50, "4256 computing, of which 256 repeated, and 397 saving"),
    (200, "5544 computing, of which 1544 repeated, and 80 saving"),
  )
  input = intervals.replace("checkpoint=50", "checkpoint={interval}")
  with_tool(() => {
    expect run_command("--totals", input: input).stdout.contains(counts)
  })
}

test "a cancel that's above its job, misspelled, too early or repeated is bad input"
    with scenarios {
  job = "job fold size=2 limit=100"
  (lines, message) = each(
    ("cancel fold at=5\n{job}", "line 2: no job above is named fold"),
    (
      "{job}\ncancle fold at=6",
      "line 3: expected switch, job, cancel, crash, cut or network, not cancle",
    ),
    ("{job} at=10\ncancel fold at=9", "line 3: fold is cancelled before it's submitted"),
    ("{job}\ncancel fold at=5\ncancel fold at=9", "line 4: fold is cancelled twice"),
  )
  with_tool(() => {
    expect run_command("", input: "switch a machines=2\n{lines}\n")
      == CommandResult { exit_code: 2, stderr: "gangs: {message}\n" }
  })
}
