import ./scenario { parse }

fn Run.when(self, notice: Notice) -> Tick? {
  @events.first_where(event => event.what == :notice(notice))?.at
}

const pair = "switch a machines=2\njob x size=2 limit=100 work=50\n"

test "a gang computes for exactly as long as its work takes" {
  run = play(parse(pair))
  expect run.ending == :complete
  computing = run.tracks[each(0, 1)].filter(span => span.status.is_computing)
  expect computing.map(span => (span.from, span.until)) == [(3, 53)]
}

test "a job that overruns is stopped at its limit, and isn't retried" {
  run = play(parse("switch a machines=1\njob x size=1 limit=10 work=11"))

  // Its last step is at 12, and the heartbeat at 14 carries the news.
  expect run.when(:ended(0, :out_of_time)) == 15 and run.launches.size == 1
}

test "a crash that's too brief to look like silence still fails the launch" {
  run = play(parse(pair + "crash a.2 at=10 for=1"))
  expect run.when(:failed(0, :dropped_out(1))) == 13
  expect run.ending == :complete and run.launches.size == 2
}

test "a gang that's cut off finishes, and its late result counts" {
  run = play(parse(pair + "cut a at=10 for=70"))
  expect run.when(:failed(0, :silent([0, 1]))) == 28
  expect run.when(:ended(0, :finished)) == 81 and run.launches.size == 1
}

test "a late result calls off the retry" {
  run = play(parse(pair + "switch b machines=2\ncut a at=10 for=50"))
  expect run.when(:ended(0, :finished)) == 61
  expect run.when(:confirmed(1, [2, 3])) == 63
}

test "a run ends when too few machines are left for good" {
  run = play(parse(pair + "crash a.2 at=10\ncrash a.2 at=5 for=10"))
  expect run.ending == :stuck and run.last_tick == 35
  expect run.when(:expired(0, [1])) is none and run.tracks[1].last()?.status.held_by == 0
}

test "a run with too few machines left waits for a result that's on its way" {
  text = "switch a machines=1\njob x size=1 limit=10\ncrash a at=20\nnetwork late=50 delay=2"
  run = play(parse(text), Settings { seed: 5 })
  expect run.ending == :complete and run.when(:ended(0, :finished)) == 86
}

test "a run with too few machines left waits for a result that will be sent again" {
  text = pair + "cut a at=30 for=200\ncrash a.2 at=100\nnetwork loss=40 timeout=4"
  run = play(parse(text), Settings { seed: 74 })
  expect run.ending == :complete and run.when(:ended(0, :finished)) == 239
}

test "a run doesn't wait for a result that's out of reach for good" {
  run = play(parse(pair + "cut a at=10"))
  expect run.ending == :stuck and run.last_tick == 30
}

test "a report that's on its way is lost to a cut, however many are in force" {
  run = play(parse(pair + "cut a at=11 for=70\n".repeat(each(1, 2))))
  expect run.when(:silent([0, 1])) == 28
}

test "a run's patience is counted from its last job or fault" {
  late = each("job y size=1 limit=1 at=5000", "crash a at=0 for=5000")
  expect play(parse(pair + late)).ending == :complete
}

test "a run gives up on a network that loses everything" {
  expect play(parse(pair + "network loss=100")).ending == :cut_short
}

test "a run's patience allows for each job's saves" {
  run = play(
    parse("switch a machines=1\njob x size=1 limit=30 checkpoint=10 save=7\nnetwork loss=100")
  )
  expect run.ending == :cut_short and run.last_tick == 20 * (30 + 2 * 7 + 2 * 20)
}

test "a member finishes its save, though it's cut off and the other has crashed" {
  text =
    "switch a machines=2\njob x size=2 limit=30 checkpoint=10 save=7\ncut a.1 at=5\ncrash a.2 at=14"
  saving = play(parse(text)).tracks.map(track => {
    track.filter(span => span.status.is_saving).map(span => (span.from, span.until))
  })

  expect saving == [[(13, 20)], [(13, 14)]]
}

test "a cancelled job's machine that's out of reach is held until it confirms, or the deadline" {
  (fault, release, at) = each(
    ("cut a.2 at=10 for=70", Notice.confirmed(0, [1]), 82),
    ("cut a.2 at=10", Notice.expired(0, [1]), 140),
    ("crash a.2 at=10", Notice.expired(0, [1]), 140),
  )
  run = play(parse(pair + "cancel x at=15\n{fault}"))
  expect run.when(:confirmed(0, [0])) == 28 and run.when(release) == at
  expect run.ending == :complete and run.launches.size == 1
}

test "a gang that's cut off computes past its cancel, and its late result doesn't count" {
  run = play(parse(pair + "cut a at=10 for=70\ncancel x at={each(15, 40)}"))
  expect run.tracks[0].last_where(span => span.status.is_computing)?.until == 53
  expect run.when(:ended(0, :finished)) is none and run.when(:confirmed(0, [0, 1])) == 81
}

test "a cancel puts off being stuck or giving up as a fault does, even if its job has ended" {
  text = pair
    + "job huge size=3 limit=1\ncrash a.2 at=0\n"
    + each("", "switch b machines=2\nnetwork loss=100\n")
  cancelled = play(parse(text + "cancel huge at=5000"))
  faulty = play(parse(text + "crash a.2 at=5000"))
  expect cancelled == faulty and cancelled.last_tick > 5000
}

test "a seed repeats its run" {
  scenario = parse(pair + "network loss=30 delay=3")
  expect play(scenario) == play(scenario)
  expect play(scenario) != play(scenario, Settings { seed: 2 })
}

// The size of the events, written out, when small jobs fill a switch that a wide one has reserved.
fn record_size(machines: Int) -> Int {
  var text = "switch a machines={machines}\njob first size=1 limit=9\n"
  text.add("job wide size={machines} limit=1\n")
  for index in 1..machines { text.add("job j{index} size=1 limit=1\n") }
  "{play(parse(text)).events}".size
}

test "twice the machines and gap fillers take about twice the room to record" {
  expect record_size(200) < record_size(100) * 5 / 2
}
