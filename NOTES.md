# Notes

## Open questions
- **Should a start stay protected when an older job takes the reservation?** Today it doesn't, as a
  protection ends when its reservation is withdrawn. So a brief silence elsewhere can still let a gap
  filler cost a job its start:

      switch a machines=4
      switch b machines=2
      job hold size=3 limit=200
      job first size=2 limit=100
      job big size=4 limit=100
      job filler size=1 limit=4000
      cut b.1 at=40 for=25

  big is reserved for 240 on a.1-4, none of which fails. From 58 to 68, first is back in line and has
  the reservation, and filler takes a.4. big launches at 4063, and without filler at 205. The other
  choice is to keep gap fillers off a withdrawn start until it comes, which leaves more machines idle.

## Rules that must always hold
1. A gap-filling job never pushes back the oldest job's reserved start, or a protected one.
2. No calculation advances until all its members have joined the same launch.
3. Machines from a failed launch are reused only after they confirm stopping or their time limit
   passes, so no machine is ever given a job while it's still busy with another.
4. A job gets exactly as many machines as it asked for, all under one switch.
5. No reservation changes without a true explanation that accounts for the change.
6. No job is lost: one whose launch fails keeps its place in the queue.
7. If all the machines of a protected start are answering when it comes, and the job is still next
   in line, it launches by then.

## Other rules
- The nodes share a clock, and reuse after a time limit depends on it.
- Only machines and the network fail. The scheduler doesn't.
- The time limit that frees a silent machine is its launch's deadline. A gap has to be long enough
  for that deadline too, and not just for the job's own limit.
- Only the oldest waiting job has a reservation. Jobs submitted together go in the order written.
- A reserved start is when *prepare* is sent. Computing begins a few messages later.
- A reservation moves earlier whenever it can. It moves later only when one of its machines goes
  silent, and it's withdrawn if an older job comes back into line.
- A job of any length may fill a gap on machines that are neither reserved nor protected. If a
  reserved machine then fails, the repair may have to wait for that job.
- If no switch has enough working machines for the oldest job, its reservation is kept until its
  start, in case they come back. After that, younger jobs go ahead until they do. A job whose launch
  has just failed has used its reservation, so they go ahead at once.
- A move's explanation names the old machines that are silent, and the new ones that have just come
  free or come back. A reservation at risk gets no line of its own if its machines simply come back.
- A job is told that there's no room for it just once, until it's next reserved or launched.
- A gap filler goes under the first switch with enough machines that it may take, and takes the
  reserved ones first. That preference, and "before" or "beside" in the log, go by the current
  reservation alone.
- A calculation stalls unless all its members are running. A retry begins it again from nothing.
- A failed launch is retried without limit. A job that uses up its own time limit isn't retried.
- A retry may run while a cut-off gang is still computing the same job. The first result to arrive
  counts, and the other launch is stopped.
- A launch's machines that still answer are released together, once all have confirmed stopping.
- A timeout that's too short for the network is accepted, though no launch may ever start.
- A job that's larger than every switch is refused when it's submitted, and the run goes on.
- A run stops once the waiting jobs can never fit, and no result for one can still arrive. Without
  `--until`, it also gives up when, after the last job or fault, there has been time to try every job
  20 times, one after another.
- A timeline column shows what took most of its ticks, and job letters repeat after Z. A machine that
  computes while it's cut off is shown as computing.
- A log line in parentheses is a real fault or recovery, which the scheduler can't see.
