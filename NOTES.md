# Notes

## Rules that must always hold
1. A gap-filling job never pushes back the reserved start, or a protected start of any job that's
   older than it.
2. No calculation advances until all its members have joined the same launch.
3. Machines from a failed or cancelled launch are reused only after they confirm stopping or their time
   limit passes, so no machine is ever given a job while it's still busy with another.
4. A job gets exactly as many machines as it asked for, all under one switch.
5. No reservation changes without a true explanation that accounts for the change.
6. No job is lost: one whose launch fails keeps its place in the queue.
7. If all the machines of a protected start are answering when it comes, and its job is next in
   line, the job launches by then.
8. No job is kept out of a gap by a protection that has ended, or that's its own or a younger job's.
9. A launch resumes only from a checkpoint that all the members of one earlier launch of that job
   really finished saving, whatever happens to messages and machines.
10. A job's checkpoint never goes down, and no launch begins from less than its job has when it
    prepares.
11. Checkpoints never change a result: no job finishes before all its work has been computed, and no
    launch's progress passes the limit.
12. Once a job is cancelled, the scheduler never prepares or starts a launch of it, and no late report
    changes its result.
13. A job is called cancelled only if a line names it, and only at that line's tick.
14. A run is called stuck only when no more jobs could end if it went on, and stopping never releases a
    machine early.

## Other rules
These are the ones that neither SPEC.md nor README.md gives.

### The queue and the reservation
- A job that's larger than every switch is refused when it's submitted, and the run goes on.
- Jobs submitted together go in the order written.
- A reserved start is when *prepare* is sent. Computing begins a few messages later.
- A reservation moves later only when one of its machines goes silent.
- While a reservation is at risk, a younger job can launch only as a gap filler, even at a protected start
  of its own. Once its start has come, younger jobs go ahead until its job has room. A job whose launch has
  just failed has used its reservation, so if it has no room, they go ahead at once.
- An older job is back in line when its launch fails, and also when it has room again.
- A move's explanation names the old machines that are silent, and the new ones that have just come
  free or come back. A reservation at risk gets no line of its own if its machines simply come back.
- A job is told that there's no room for it just once, until it's next reserved or launched.

### Gaps
- A job of any length may fill a gap on machines that are neither reserved nor protected for an
  older job. If a reserved machine then fails, the repair may have to wait for that job.
- A gap filler goes under the first switch with enough machines that it may take, and takes the
  reserved ones first. That preference, and "before" or "beside" in the log, go by the current
  reservation alone.

### Launches and checkpoints
- A failed launch is retried without limit. A job that uses up its own time limit isn't retried.
- A retry may run while a cut-off gang is still computing the same job. The first result to arrive
  counts, and the other launch is stopped.
- A launch's machines that still answer are released together, once all have confirmed stopping. The
  exception that README.md gives for a cancelled job covers its earlier, failed launches too.
- A timeout that's too short for the network is accepted, though no launch may ever start.
- A machine reports only on the newest launch that it has heard of. So a save never counts if all its
  reports are lost before the machine hears of another launch.
- Deadlines, the time after which a run gives up, and the bound of a billion ticks allow for every save
  below the job's limit, even if its work is less.

### The end of a run
- A run whose jobs have all ended waits for every release. A stuck one doesn't wait for news of a
  checkpoint, or for a dead machine's late confirmation.
- Without `--until`, a run gives up when, after the last job, fault or cancel, there has been time to try
  every job 20 times from nothing, one after another. Even the cancel of a job that has ended puts off
  giving up and being stuck, though not a complete run's end.

### The output
- A timeline column shows what took most of its ticks, and job letters repeat after Z. A machine that
  computes while it's cut off is shown as computing, and one that saves is shown as cut off.
- A log line in parentheses is a real fault or recovery, which the scheduler can't see.
