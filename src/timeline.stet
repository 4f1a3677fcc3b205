// Draws what each machine did over time, and the table of jobs that's the key to it.
import unicode
import ./narrative { outcome_text }
import ./protocol { JobId, Tick }
import ./scenario { Scenario }
import ./simulation { Run }
import ./topology
import ./tracks { Span, Status }

pub type Width = Int where it >= 1

const legend = "A computing   a held, not computing   . free   ~ cut off   # down"
const columns_per_label = 10

// The letters come round again after 26 jobs.
fn letter(job: JobId) -> Char { Char('A' + u8(job % 26)) }

fn symbol(status: Status, run: Run) -> Char {
  held = status.held_by.map(launch => letter(run.launches[launch].lease.job))
  if status.is_computing and held is some(upper) { return upper }
  match status.condition {
    :down => '#'
    :cut_off => '~'
    :up => held?.lower_ascii() else '.'
  }
}

// The symbol that covers most of the ticks `from..until`, or the earliest of those that tie.
fn cell(track: [Span], from: Tick, until: Tick, run: Run) -> Char {
  var ticks = Map<Char, Int>()
  for span in track[track.partition_point(each => each.until <= from)..] {
    if span.from >= until { break }
    ticks.get_or_insert(symbol(span.status, run), 0) += min(span.until, until)
      - max(span.from, from)
  }

  ticks.entry_list().min_by(entry => -entry.value)?.key else panic("a track covers every tick")
}

fn axis(columns: Int, scale: Int) -> Text {
  var text = ""
  for column in 0..columns by columns_per_label {
    if text.size <= column {
      text.add("{" ".repeat(column - text.size)}|{column * scale}")
    }
  }

  text
}

// One row for each machine, of at most `width` columns.
pub fn draw(scenario: Scenario, run: Run, width: Width) -> Text {
  scale = (run.last_tick + 1).ceil_div(width)
  columns = (run.last_tick + 1).ceil_div(scale)
  var rows: List<List<Text>> = [["", axis(columns, scale)]]
  for machine, track in run.tracks {
    var cells = ""
    for column in 0..columns {
      cells.push_char(cell(track, column * scale, (column + 1) * scale, run))
    }

    rows.push([topology.names(scenario.switches, [machine]), cells])
  }

  "Timeline ({scale.with_noun("tick", "ticks")} a column)\n{unicode.format_table(rows, [])}{legend}\n"
}

data JobSummary {
  launches: Int = 0,
  started: Tick? = none,
  ended: Tick? = none,
  state: Str = "not submitted",
}

fn summarize(jobs: Size, run: Run) -> List<JobSummary> {
  var all = List.filled(jobs, JobSummary {})
  for launch in run.launches { all[launch.lease.job].launches += 1 }
  for event in run.events {
    :notice(notice) = event.what else continue
    match notice {
      :submitted(job) => all[job].state = "waiting"
      :prepared(launch, _) => all[run.launches[launch].lease.job].state = "under way"
      :started(launch) => all[run.launches[launch].lease.job].started = event.at
      :failed(launch, _) => all[run.launches[launch].lease.job].state = "waiting"
      :ended(job, outcome) => {
        all[job].ended = event.at
        all[job].state = outcome_text(outcome)
      }
      :reservation_changed(_)
        | :saved(_, _)
        | :confirmed(_, _)
        | :expired(_, _)
        | :silent(_)
        | :back(_) => {}
    }
  }

  all
}

fn tick_text(tick: Tick?) -> Text {
  if tick is some(at) { "{at}" } else { "-" }
}

pub fn job_table(scenario: Scenario, run: Run) -> Text {
  var rows: List<List<Text>> = [
    ["", "Job", "Submitted", "Launches", "Last start", "Ended", "Result"],
  ]
  for id, summary in summarize(scenario.jobs.size, run) {
    job = scenario.jobs[id]
    rows.push([
      "{letter(id)}",
      job.name,
      "{job.at}",
      "{summary.launches}",
      tick_text(summary.started),
      tick_text(summary.ended),
      summary.state,
    ])
  }

  unicode.format_table(rows, [:left, :left, :right, :right, :right, :right])
}
