# Whole Gangs and Small Gaps

`gangs` simulates a scheduler for jobs that need many machines at once, under one switch. It reserves
a start for the oldest job, fills the gaps with younger ones, and launches each gang by a
prepare-and-start exchange over a faulty network. It prints a timeline of the machines, a table of
the jobs, and a log that explains every change to a reservation.

    stet build
    tmp/main examples/repair.txt --width 70

That prints, among other lines:

    Timeline (6 ticks a column)
         |0        |60       |120      |180      |240      |300      |360
    a.1  aAAAAAAAAAAAAAAAAAAAAAAAAAAAAAABBBBBBBBBBBBBBBBBBBBBBBBB............
    a.2  aAAAAAAAAAAAAAAAAAAAAAAAAAAAAAABBBBBBBBBBBBBBBBBBBBBBBBB............
    a.3  aAAAAAAAAAAAAAAAAAAAAAAAAAAAAAABBBBBBBBBBBBBBBBBBBBBBBBB............
    a.4  cCCCCC......########################################################
    a.5  cCCCCC............eEEEEEEEE....BBBBBBBBBBBBBBBBBBBBBBBBB............
    b.1  ..DDDDDDDDDDDDDDDDDD..........dDDDDDDDDDDDDDDDDDDDDDDDDDDDDDDDDDDDDD
    b.2  ..DDDDDDDDDDDDDDDDDD~~~~~~~~~~dDDDDDDDDDDDDDDDDDDDDDDDDDDDDDDDDDDDDD
    A computing   a held, not computing   . free   ~ cut off   # down

      0 * folding: reserved for 240 on a.1-4: it's next in line, and a.1-3 may be held until then
     88 * folding: moved from 240 on a.1-4 to 240 on a.1-3, a.5: a.4 went silent
    185 * folding: moved from 240 on a.1-3, a.5 to 185 on a.1-3, a.5: a.1-3 came free early

For a rougher run, try `tmp/main examples/storm.txt --seed 2`. The same seed gives the same run, and
`--until N` stops it after tick N. The exit code is 0 if every job has ended, 1 if work is left, 2
for bad input and 3 if output was lost.

## Scenarios
A scenario comes from a file or standard input. Times are in ticks, and `#` begins a comment.

| Line | Meaning |
|-|-|
| `switch a machines=5` | A switch with the machines a.1 to a.5. |
| `job fold size=4 limit=200 work=150 at=10` | A job for 4 machines and at most 200 ticks, submitted at 10 (default 0). It really takes 150 (default: its limit), which the scheduler doesn't know. |
| `job fold size=4 limit=200 checkpoint=50 save=5` | The job saves a checkpoint after each 50 ticks of computing, which takes 5 ticks (default 1). Its limit and saves may come to at most a billion ticks. |
| `cancel fold at=120` | The job ends at that tick, unless it has already. It has to be named above and submitted by then, and can have one such line. |
| `crash a.4 at=70 for=30` | The machine goes down. Without `for`, it stays down. A switch's name means all its machines. |
| `cut a at=100 for=80` | The same, but the machines go on computing, out of the scheduler's reach. |
| `network loss=25 duplicate=10 late=5 delay=3 timeout=30` | The percent of messages that are lost, repeated and late (default 0). One takes up to `delay` ticks (default 1), or 50 times that if it's late. The scheduler waits `timeout` ticks for an answer (default 20, or 5 delays if that's more). |

Numbers go up to a billion, and machines to a million.

If too few machines are left for the waiting jobs, the run is *stuck*, and stops. It first waits for any
result that can still arrive, for one timeout after the last job, fault or cancel, and for each held
machine that isn't down or cut off for good. One that is stays held, with no release line.

## What to watch for
- A short silence can let a younger job hold up the oldest for the younger one's whole limit.
- A reservation at risk can keep free machines idle until its start.
- A job whose launches keep failing can keep everyone else waiting.

## Time and memory
A run's time grows with machines × ticks. Each launch and each cancel also looks at every machine and
waiting job, and each protection that begins or ends can mean rereading all the others. These were
measured on one core, and times vary by about a third:

| Run | Seconds | Memory |
|-|-:|-:|
| 10,000 jobs of size 16 on 2,048 machines, over 30,000 ticks | 4 | 60 MB |
| The same with `checkpoint=50` | 5 | 300 MB |
| The same with `checkpoint=5` | 8 | 2.2 GB |
| 10,000 jobs of sizes 1 to 1,500 on 2,048 machines, over 33,000 ticks | 10 | 2.4 GB |
| 10,000 jobs on 4,096 machines, over 33,000 ticks, as 800 crashes put off a wide one | 18 | 90 MB |
| 25,000 cuts on 16 machines, over 5 million ticks | 3 | 30 MB |
| 20,000 jobs that launch together | 6 | 50 MB |
| 100,000 short jobs, submitted together on 8 machines | 18 | 270 MB |
| 100,000 waiting jobs, cancelled on one tick | 6 | 100 MB |
| 100,000 waiting jobs, cancelled one a tick | 19 | 160 MB |

The whole run is kept until it's printed. That takes about 350 bytes for each member of each launch, and
about 200 for each save by each machine.

## How a launch works
The scheduler sends each member *prepare*, with a deadline: now, plus the job's limit less its
checkpoint, plus the saves between those two, plus two timeouts. When all have joined, it sends
*start*. If a member drops out, goes silent or doesn't join within a timeout, it sends *stop*, and the
job returns to its place in the queue. A machine that hears nothing stops by itself at the deadline.

A machine's rules are in src/machine.stet. The scheduler's are in src/scheduler.stet, which uses
src/ledger.stet for the exchange, src/planner.stet for reservations and src/tally.stet for checkpoints.
src/world.stet joins them, and src/simulation.stet adds the network and the faults.

## Cancelling a job
A cancel comes after its tick's submissions and reports, so a result that arrives on that tick wins.
Several on one tick go oldest job first. The job's result is `cancelled`, and it has ended like any other.
A waiting job leaves the queue, and gives up its reservation and its protections. A launch is stopped.

One timeout after the cancel, each of the job's machines that has confirmed stopping is free. **One that
hasn't confirmed stays held** until it does, or until the launch's deadline, since it may be cut off and
still computing. The totals count whatever it computes or saves.

## Checkpoints
A launch's *progress* is the checkpoint that it resumed from, or 0, plus the ticks that it has computed.
`work` and `limit` apply to progress, so saving counts toward neither. At each multiple of `checkpoint`
that's below both, every member saves by itself, and then computing goes on. A crash, a stop or the
deadline loses a save that's under way.

A machine's usual reports say what it has saved. A checkpoint counts once every member of one launch has
reported it or a higher one, however late. Each launch resumes from the highest that counts when it
prepares. Its deadline is then nearer, so a waiting job can take a gap on the tick that its checkpoint rises.

**Storage is assumed** to be shared by all the machines, and never to fail or fill up. A machine can reach
it even while it's cut off from the scheduler, and any machines can resume. Every finished save is kept,
and a lost one harms no other. A save takes the same time however many machines are saving, and loading
one takes no time. Real storage may cost more than the totals show.

**To compare two intervals,** run the same scenario with each, and add `--totals`:

    $ tmp/main examples/intervals.txt --totals | tail -2
    Machine-ticks: 4256 computing, of which 256 repeated, and 397 saving.
    Every job has ended, and every machine is released, at tick 1235.
    $ sed 's/checkpoint=50/checkpoint=200/' examples/intervals.txt | tmp/main --totals | tail -2
    Machine-ticks: 5544 computing, of which 1544 repeated, and 80 saving.
    Every job has ended, and every machine is released, at tick 1479.

An interval costs what's repeated plus what's spent saving: here 653 machine-ticks for 50, and 1,624 for
200. That depends on where the faults fall, so try other times for them, and on a faulty network other seeds.

The totals count what machines really did, through the last tick, with failed launches and unfinished
saves. *Repeated* is all computing less, for each job, its size times the furthest progress that any of
its launches reached.

## How a job keeps its start
A gap-filling job may take a reserved machine only if its deadline is at or before the reserved start.

A job may get a lost start back, since a silent machine may answer again, and an older job may launch
elsewhere. So when a reservation moves later, or is withdrawn because an older job is back in line, the
start and machines that it had stay *protected* in the same way. A move to the same or an earlier tick
leaves no protection. Several jobs can have protections at once, and they have no lines in the log.

A protection holds back only gap fillers that are younger than its job. It ends at the first of these,
and a job that it held back can launch on that very tick:
1. Its start comes.
2. Its job is reserved for that start or an earlier one.
3. Its job launches or ends.
4. A job that it doesn't hold back *overruns* it, by launching on one of its machines with a deadline
   after its start.

So a job can still lose its start:
- An older job that's back in line may itself take a protected machine, in turn or in a gap. So may a
  younger job that's next in line because the protected job has no room.
- If an older job has the reservation when the start comes, the job can launch only in a gap.
- A failure may outlast the start, or break the job's launch.

## What's proved
These hold of the code that the command runs, for any number of machines and jobs, any crashes of
machines, and any loss, repetition or reordering of messages. They assume a shared clock, a scheduler that
never fails, and that a machine remembers its newest launch, and what it saved in it, through a crash.

The proofs are about what the scheduler and the machines do. Reading the scenario and printing the
output are only tested. The numbers below are those of the rules in NOTES.md.

**Launches (2, 3 and 4).** The simulation reaches its nodes only through src/world.stet, and delivers
only messages that they've sent.
- No machine runs a launch until all its members have joined that same launch.
- In a step of computing, a machine advances if, and only if, it and all the members of its launch are
  running that launch, and none is saving. Nothing else advances it.
- The scheduler releases a machine only once it has confirmed stopping or the deadline has passed. While
  a machine is really busy with a launch, the scheduler holds it for that launch.
- Every launch has as many different machines as its job asked for, all under one switch.

**Reservations (1 and 7),** after each tick of src/scheduler.stet. A machine *answers* if the scheduler
believes so, and a job has *room* if some switch has enough machines that answer. A waiting job is *next
in line* if no older waiting job has room.
- If a waiting job has room, then it or an older waiting job has the reservation.
- If any gang of answering machines would do for the reserved job, the reservation is on such a gang, and
  no other could start sooner, going by the deadlines of the launches that hold them.
- Each launch that holds a reserved machine has its deadline at or before the reserved start.
- A start that a job loses is protected until one of the four endings above. No younger gap filler
  overruns it before then, but another job can, as listed under "So a job can still lose its start".
  Nothing else is left protected after a planning round.
- While a job stays next in line, it keeps the reservation, unless one of its machines is silent when the
  start comes. A silence before then can move that start later.
- If all the machines of a job's reserved or protected start answer, the job is reserved for that start or
  an earlier one, and is no longer waiting once it comes. The exceptions are when an older job has the
  reservation, or has just overrun that start.

**Gaps (8),** for each round of src/planner.stet. A waiting job that's younger than the reserved one
launches if any gang of idle, answering machines is open to it. Only the reservation, an older job's
launch, or an older job's protection that hasn't ended can close one.

**Explanations (5),** for each round of src/planner.stet, in the terms of src/explanations.stet.
- Reading the round's decisions in order leads from the old reservation to the new one, with no step
  missing. The scheduler passes on each change as a notice, and changes the reservation only in a tick.
- Each reason is true of the queue, the cancels and the machines as the planner was shown them. One that
  names machines names at least one.
- A move to an earlier start, or out of risk, names a machine that has just come free or come back. A move
  to the same start or a later one names a silent machine.

**Jobs (6).**
- Each submitted job is in just one state: waiting, ended, or with one launch under way.
- The queue is oldest first, so a job whose launch fails gets its place back. Younger jobs can still go
  ahead while it has no room.
- A job ends only by a result from one of its own launches, by a cancel, or by being larger than every
  switch.
- A run is called complete only if every job has ended and every machine is released. It's said to have
  work left just when a job hasn't ended. A stuck run leaves a machine held only if it's down or cut off.

**Checkpoints (9, 10 and 11).** Storage itself isn't modeled: a finished save is taken to be kept.
- A launch resumes only from a checkpoint that every member of one earlier launch of its job really
  finished saving.
- A job's checkpoint never goes down. Each launch begins from just the one that its job has when it
  prepares, and is never changed by a later one.
- The scheduler calls a job finished only once each step of its work has been computed, counting
  all its launches. No launch's progress passes its job's limit.

**Cancels (12 and 13).**
- Once a job is cancelled, it gets no new launch, and the only order sent for its launches is *stop*. An
  order sent earlier may still arrive, so its machines may even begin computing after the cancel.
- A job is called cancelled only if the scenario cancels it, and only at that tick. A job that's called
  cancelled never has another result.

## What's checked as it runs
That a new launch takes only machines that nothing holds is checked on every launch. So are the indexes
and sums that the compiler can't prove safe. The proofs don't rule out a stop at one of these checks.

## What's only tested
- That work gets done: orders go out, launches start or time out, machines are released by their
  deadlines, and every job gets its result once the faults are over.
- That each cancel is carried out, in the order given above, and frees the machines that have confirmed
  stopping within one timeout.
- That the planner has a round on every tick when a gap opens, and which machines a gap filler prefers.
- That a younger job goes ahead of one with room only as a gap filler.
- That the scheduler is right about which machines answer, and that a deadline is the sum given above.
- That a save takes `save` ticks, that it's reported and logged, and that a job whose work fits its limit
  is never stopped at that limit.
- That an explanation names all the machines that a job waits for, or that came free or came back. That
  a job is told when it has no room, or its reservation is at risk.
- That the scheduler's notices reach the log in order, with none added, and that the printed words match
  them.
- That a run is called stuck only when no more jobs can end, and as soon as the waits given above are
  over. That the last line and the exit code tell how the run ended.
- Speed. test/twins.sh checks that nine runs with many faults, sizes of job or protections each take at
  most about three times as long as a plain twin. slow/twins.sh does so at full size.
- Reading scenarios, applying their faults, adding up the totals, and drawing the timeline and the table
  of jobs.

src/whole_runs.tests plays random scenarios, with and without checkpoints and cancels, and src/audit.tests
checks the rules in NOTES.md at each tick. It goes by the printed log, which src/transcript.tests reads back, and by
what each machine really did.
