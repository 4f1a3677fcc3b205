// The record of what each machine really did on each tick of a run.
import ./faults { Condition }
import ./protocol { LaunchId, Standing, Tick }

// One machine during one tick.
pub data Status {
  condition: Condition,
  held_by: LaunchId?,    // according to the scheduler
  busy_with: Standing?,  // according to the machine
  is_computing: Bool,
  is_saving: Bool,
}

pub data Span { from: Tick, until: Tick, status: Status }

// One machine's spans so far. The latest is read on every tick, which is quicker outside the list.
pub data Track { earlier: List<Span> = [], latest: Span? = none }

pub fn Track.note(edit self, status: Status, now: Tick) {
  if edit @latest is some(span) {
    if span.status == status {
      span.until = now + 1
      return
    }

    @earlier.push(span)
  }

  @latest = Span { from: now, until: now + 1, status }
}

// Frequent saves make these long, so they're moved and not copied.
pub fn spans_of(take tracks: List<Track>) -> List<List<Span>> {
  var all = List<List<Span>>()
  for track in take tracks {
    var spans = take track.earlier
    if track.latest is some(span) { spans.push(span) }
    all.push(spans)
  }

  all
}
