// Adds up what the machines really did in a run, to show what checkpoints cost and what they spare.
import ./simulation { Run }

// In machine-ticks.
pub data Totals { computing: Int, repeated: Int, saving: Int }

pub fn Totals.new(jobs: Size, run: Run) -> Totals {
  var computed = List.filled(run.launches.size, 0), saving = 0
  for track in run.tracks {
    for span in track {
      busy = span.status.busy_with else continue
      if span.status.is_computing { computed[busy.launch] += span.until - span.from }
      if span.status.is_saving { saving += span.until - span.from }
    }
  }

  // Each job's size times its furthest progress. A launch's members all compute on the same ticks.
  var furthest = List.filled(jobs, 0)
  for id, launch in run.launches {
    edit reached = furthest[launch.lease.job]
    reached = max(reached, launch.members.size * launch.lease.resumes_from + computed[id])
  }

  computing = computed.sum()
  Totals { computing, repeated: computing - furthest.sum(), saving }
}

pub fn Totals.sentence(self) -> Text {
  "Machine-ticks: {@computing} computing, of which {@repeated} repeated, and {@saving} saving."
}
