// These tests run the real main on a simulated machine.
import server/scenarios { CommandResult, run_command }

const repair: Str = embed "../examples/repair.txt"
const repair_output: Str = embed "../test/repair.out"
const storm: Str = embed "../examples/storm.txt"
const intervals: Str = embed "../examples/intervals.txt"
const silences = embed "../test/silences/"
const retries = embed "../test/retries/"
const checkpoints = embed "../test/checkpoints/"
const cancels = embed "../test/cancels/"
const stuck_runs = embed "../test/stuck/"

fn with_tool(scene: fn()) {
  scenarios.run(main, autostart: false, files: [("repair", repair)], scene)
}

test "prints the timeline, the jobs and the events" with scenarios {
  with_tool(() => {
    expect run_command("repair --width 70") == CommandResult { stdout: repair_output }
  })
}

test "explains each way that a reservation is lost or regained" with scenarios {
  with_tool(() => {
    output = run_command("", input: storm).stdout
    for line in [
      "* membrane: can't be reserved: no switch has enough machines that answer",
      "* solvent: reservation for 560 on b.1-2 withdrawn: kinase is older, and is back in line",
      "* kinase: reservation for 830 on a.1-4 withdrawn: the result of an earlier launch came in",
      "* screen: moved from 830 on a.1-3 to 762 on b.1, b.3-4: b.1 answered again",
    ] {
      expect output.contains(line)
    }

    expect run_command("--seed 2", input: storm).stdout != output
  })
}

test "a run that leaves work undone exits with 1" with scenarios {
  with_tool(() => {
    early = run_command("repair --until 50")
    expect early.exit_code == 1 and early.stdout.contains("Stopped at tick 50 with work left.")

    stuck = run_command("", input: "switch a machines=1\njob x size=1 limit=9\ncrash a at=0")
    expect stuck.exit_code == 1 and stuck.stdout.contains("too few machines are left")
  })
}

test "a run exits with 0 if every job has ended, though a machine is still held" with scenarios {
  input = "switch a machines=2\njob x size=1 limit=5000 work=50\ncrash a.1 at=10"
  with_tool(() => {
    outcome = run_command("--until 100", input: input)
    expect outcome.exit_code == 0
    expect outcome.stdout.ends_with(
      "Every job has ended, but not every machine is released, at tick 100.\n"
    )
  })
}

test "bad input exits with 2" with scenarios {
  with_tool(() => {
    expect run_command("x")
      == CommandResult { exit_code: 2, stderr: "gangs: \"x\": no such file or folder\n" }
    expect run_command("", input: "switch a")
      == CommandResult { exit_code: 2, stderr: "gangs: line 1: machines is missing\n" }
    expect run_command("repair --until -1").exit_code == 2
  })
}

test "a brief silence doesn't let a long job take the reserved machines" with scenarios {
  input = """
    switch a machines=3
    job x size=1 limit=100
    job wide size=3 limit=5
    job long size=1 limit=500
    cut a.2 at=10 for=30
    """

  with_tool(() => {
    output = run_command("", input: input).stdout
    expect output.contains("* wide: reservation for 140 on a.1-3 at risk: a.2 went silent")
    expect output.contains("105   wide: launch 2 prepares on a.1-3")
  })
}

test "a reservation that's rescued names the machines that came back" with scenarios {
  input = """
    switch a machines=2
    switch b machines=2
    job x size=1 limit=500
    job wide size=2 limit=10 at=30
    cut b at=0 for=100
    crash a.2 at=40
    """

  with_tool(() => {
    expect run_command("", input: input).stdout.contains(
      "moved from 540 on a.1-2 to 101 on b.1-2: a.2 went silent, and b.1-2 answered again\n"
    )
  })
}

test "a silence doesn't get the credit when machines come free on the same tick" with scenarios {
  input = """
    switch a machines=2
    switch b machines=2
    job x size=1 limit=500
    job y size=2 limit=900 work=53
    job wide size=2 limit=10
    crash a.2 at=48
    network timeout=10
    """

  with_tool(() => {
    expect run_command("", input: input).stdout.contains(
      "moved from 520 on a.1-2 to 57 on b.1-2: a.2 went silent, and b.1-2 came free early\n"
    )
  })
}

test "a gap filler that fails is told again that it has no room" with scenarios {
  input = """
    switch a machines=3
    job x size=1 limit=200
    job wide size=3 limit=10 at=30
    job pair size=2 limit=100 at=30
    job young size=1 limit=10 at=300
    cut a.2 at=0 for=50
    cut a.3 at=0 for=50
    crash a.2 at=60
    crash a.3 at=60
    """

  with_tool(() => {
    output = run_command("", input: input).stdout
    expect output.contains(" 30 * pair: can't be reserved")
    expect output.contains(" 51   pair: launch 2 prepares on a.2-3, deadline 191, in a gap")
    expect output.contains("240 * pair: can't be reserved")
  })
}

fn text_of(name: Str, files: [(Str, [u8])]) -> Text {
  (_, bytes) = files.first_where(file => file.0 == name) else panic("{name} is missing")
  bytes.utf8_lossy()
}

test "a start that a silence put off is kept from gap fillers" with scenarios {
  name = each("brief", "for_good", "exact_fit", "other_switch", "moved_twice", "back_earlier")
  with_tool(() => {
    expect run_command("--width 60", input: text_of("{name}.txt", silences))
      == CommandResult { stdout: text_of("{name}.out", silences) }
  })
}

test "a start that's withdrawn for an older job is kept from younger gap fillers" with scenarios {
  name = each(
    "brief",
    "exact_fit",
    "own_gap",
    "start_comes",
    "taken_in_turn",
    "already_moved",
    "two_jobs",
    "taken_in_gap",
  )
  with_tool(() => {
    expect run_command("--width 60", input: text_of("{name}.txt", retries))
      == CommandResult { stdout: text_of("{name}.out", retries) }
  })
}

test "a failed job resumes from its checkpoint, and the totals say what that cost" with scenarios {
  (name, options) = each(
    ("resumed", "--width 60 --totals"),
    ("torn_save", "--width 60 --totals"),
    ("late_gap", "--width 60 --totals"),
    ("higher_meanwhile", "--width 60 --totals"),
    ("limits", "--width 60"),
  )
  with_tool(() => {
    expect run_command(options, input: text_of("{name}.txt", checkpoints))
      == CommandResult { stdout: text_of("{name}.out", checkpoints) }
  })
}

test "the totals run through the last tick, with a save that's unfinished" with scenarios {
  input = text_of("cut_short.txt", checkpoints)
  with_tool(() => {
    expect run_command("--width 60 --totals --until 116", input: input)
      == CommandResult { exit_code: 1, stdout: text_of("cut_short.out", checkpoints) }
  })
}

test "the totals add just one line to a run without checkpoints" with scenarios {
  input = "switch a machines=2\njob x size=2 limit=1000\ncrash a.2 at=603 for=1"
  line = "Machine-ticks: 3200 computing, of which 1200 repeated, and 0 saving."
  with_tool(() => {
    expect run_command("--totals", input: input).stdout
      == run_command("", input: input).stdout.replace("Every job", "{line}\nEvery job")
  })
}

test "a save with no checkpoint, or too much saving, is bad input" with scenarios {
  (fields, message) = each(
    ("limit=100 save=5", "save needs checkpoint"),
    (
      "limit=1000000000 checkpoint=1 save=1000000000",
      "limit and saves come to over a billion ticks",
    ),
  )
  with_tool(() => {
    expect run_command("", input: "switch a machines=2\njob fold size=2 {fields}\n")
      == CommandResult { exit_code: 2, stderr: "gangs: line 2: {message}\n" }
  })
}

test "two intervals compare as README.md shows" with scenarios {
  (interval, counts) = each(
    (50, "4256 computing, of which 256 repeated, and 397 saving"),
    (200, "5544 computing, of which 1544 repeated, and 80 saving"),
  )
  input = intervals.replace("checkpoint=50", "checkpoint={interval}")
  with_tool(() => {
    expect run_command("--totals", input: input).stdout.contains(counts)
  })
}

test "a cancelled job ends, and makes way for others" with scenarios {
  (name, options, exit_code) = each(
    ("under_way", "--width 60 --totals", 0),
    ("reserved", "--width 60", 0),
    ("same_tick", "--width 60 --totals", 0),
    ("protected", "--width 60 --until 59", 1),
    ("no_room", "--width 60", 0),
  )
  with_tool(() => {
    expect run_command(options, input: text_of("{name}.txt", cancels))
      == CommandResult { exit_code, stdout: text_of("{name}.out", cancels) }
  })
}

test "a cancel that's above its job, misspelled, too early or repeated is bad input"
    with scenarios {
  job = "job fold size=2 limit=100"
  (lines, message) = each(
    ("cancel fold at=5\n{job}", "line 2: no job above is named fold"),
    (
      "{job}\ncancle fold at=6",
      "line 3: expected switch, job, cancel, crash, cut or network, not cancle",
    ),
    ("{job} at=10\ncancel fold at=9", "line 3: fold is cancelled before it's submitted"),
    ("{job}\ncancel fold at=5\ncancel fold at=9", "line 4: fold is cancelled twice"),
  )
  with_tool(() => {
    expect run_command("", input: "switch a machines=2\n{lines}\n")
      == CommandResult { exit_code: 2, stderr: "gangs: {message}\n" }
  })
}

test "a machine that's gone for good is waited for only if every job has ended" with scenarios {
  (name, options, exit_code) = each(
    ("between_beats", "--width 60", 1),
    ("at_once", "--width 60", 1),
    ("cut_off", "--width 60 --totals", 1),
    ("small_job", "--width 60", 1),
    ("comes_back", "--width 60", 1),
    ("all_ended", "--width 60", 0),
  )
  with_tool(() => {
    expect run_command(options, input: text_of("{name}.txt", stuck_runs))
      == CommandResult { exit_code, stdout: text_of("{name}.out", stuck_runs) }
  })
}
