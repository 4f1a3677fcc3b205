# Whole Gangs and Small Gaps

`gangs` simulates a scheduler for jobs that need several machines at once, all under one switch. Such a
group of machines is a *gang*. You describe the machines, the jobs and what goes wrong, and it shows
what each machine did, when each job ran, and why the scheduler's plans changed.

## A first run
The scenario in examples/first.txt has one switch with three machines, and three jobs:

    switch a machines=3
    job dock size=2 limit=60 work=30
    job fold size=3 limit=10
    job assay size=1 limit=10

Time is counted in *ticks*. A job's `size` is the number of machines that it needs, and its `limit` is the
longest that it may compute. `dock` asks for 60 ticks but really takes 30, which the scheduler doesn't know.

Build the program, and run the scenario:

    stet build
    tmp/main examples/first.txt

It prints this:

    Timeline (1 tick a column)
         |0        |10       |20       |30       |40
    a.1  aaaAAAAAAAAAAAAAAAAAAAAAAAAAAAAAAaabbbBBBBBBBBBBb.
    a.2  aaaAAAAAAAAAAAAAAAAAAAAAAAAAAAAAAaabbbBBBBBBBBBBb.
    a.3  cccCCCCCCCCCCcc....................bbbBBBBBBBBBBb.
    A computing   a held, not computing   . free   ~ cut off   # down

       Job    Submitted  Launches  Last start  Ended  Result
    A  dock           0         1           2     35  finished
    B  fold           0         1          37     49  finished
    C  assay          0         1           2     15  finished

    Events (* explains a reservation)
     0   dock: submitted, size 2, limit 60
     0   fold: submitted, size 3, limit 10
     0   assay: submitted, size 1, limit 10
     0   dock: launch 1 prepares on a.1-2, deadline 100
     0 * fold: reserved for 100 on a.1-3: it's next in line, and a.1-2 may be held until then
     0   assay: launch 2 prepares on a.3, deadline 50, in a gap before fold's reservation
     2   dock: launch 1 starts, as all its members have joined
     2   assay: launch 2 starts, as all its members have joined
    15   assay: finished
    15   assay: launch 2 releases a.3: stop confirmed
    35   dock: finished
    35   dock: launch 1 releases a.1-2: stop confirmed
    35 * fold: moved from 100 on a.1-3 to 35 on a.1-3: a.1-2 came free early
    35   fold: launch 3 prepares on a.1-3, deadline 85
    37   fold: launch 3 starts, as all its members have joined
    49   fold: finished
    49   fold: launch 3 releases a.1-3: stop confirmed

    Every job has ended, and every machine is released, at tick 49.

**The timeline** has a row for each machine, and time runs to the right. A capital letter means that the
machine is computing for a job. A small one means that it's *held* for that job, so no other can have it,
but isn't computing.

**The table** says which job each letter stands for, and how that job ended. A *launch* is one attempt to
run a job, so a job that meets a fault may need several.

**The log of events** gives the tick of each event, and marks those about a reservation with a star.
1. At tick 0, `dock` launches on two machines. Its *deadline*, 100, is the latest that it can hold them.
2. `fold` is next in line and needs all three, so it gets a *reservation* for tick 100.
3. `assay` is behind `fold`, but its deadline is only 50. So it goes ahead on the idle machine, as a
   *gap filler*.
4. `dock` finishes early, at 35, so `fold`'s reservation moves forward and it launches.

To see a reservation repaired after a crash, run `tmp/main examples/repair.txt`. For a poor network too,
run `tmp/main examples/storm.txt --seed 2`.

## What you can rely on
SPEC.md makes three promises. All three are proved of the scheduler and the machines, for any crashes of
machines and any loss, repetition or reordering of messages.

1. **A gap filler never pushes back the oldest job's reserved start.** A machine that fails can still put
   that start off, and the job may then have to wait for a gap filler.
2. **No calculation advances until all its members have joined the same launch.**
3. **A failed launch's machines are reused only after they confirm stopping, or their time limit passes.**
   That time limit is the launch's deadline.

The proofs assume that all the machines share the scheduler's clock, and that the scheduler never fails.
It's only tested that jobs do get done, that scenarios are read correctly, and that the output is printed
correctly. The full lists begin at [What's proved](#whats-proved).

## Options and exit codes
The command is `tmp/main [options] [FILE]`. Without a file, it reads the scenario from standard input.

| Option | Meaning |
|-|-|
| `--seed N` | This decides which messages are lost, repeated and delayed (default 1). The same seed gives the same run. |
| `--until N` | The run stops after tick N at the latest. |
| `--width N` | The timeline is drawn in at most N columns (default 90). |
| `--totals` | One more line says how many machine-ticks went on computing, repeating work and saving checkpoints. |
| `--help` | This lists the options. |

The exit code is 0 if every job has ended, 1 if work is left, 2 for bad input and 3 if output was lost.

## Scenarios
A scenario is made of the lines below. Times are in ticks, and `#` begins a comment.

| Line | Meaning |
|-|-|
| `switch a machines=5` | The switch has the machines a.1 to a.5. |
| `job fold size=4 limit=200 work=150 at=10` | The job needs 4 machines for at most 200 ticks, and is submitted at 10 (default 0). It really takes 150 (default: its limit), which the scheduler doesn't know. |
| `job fold size=4 limit=200 checkpoint=50 save=5` | The job saves a checkpoint after each 50 ticks of computing, which takes 5 ticks (default 1). Its limit and saves may come to at most a billion ticks. |
| `cancel fold at=120` | The job ends at that tick, unless it has already. It has to be named above and submitted by then, and can have one such line. |
| `crash a.4 at=70 for=30` | The machine goes down. Without `for`, it stays down. A switch's name means all its machines. |
| `cut a at=100 for=80` | The same, but the machines go on computing, out of the scheduler's reach. |
| `network loss=25 duplicate=10 late=5 delay=3 timeout=30` | The percent of messages that are lost, repeated and late (default 0). One takes up to `delay` ticks (default 1), or 50 times that if it's late. The scheduler waits `timeout` ticks for an answer (default 20, or 5 delays if that's more). |

Numbers go up to a billion, and machines to a million.

## How a launch works
The machines of a launch are its *members*. The scheduler sends each one *prepare*, with a deadline. That
is the present tick, plus the job's limit, plus two timeouts: one for the members to join, and one for
them to start. For a job with checkpoints, the deadline allows only for the computing and the saves that
lie between its checkpoint and its limit.

When all the members have joined, the scheduler sends *start*. Machines report to it regularly, and one
that it hasn't heard from for a timeout is *silent*. If a member drops out, goes silent or doesn't join
within a timeout, the scheduler sends *stop*, and the job returns to its place in the queue. A machine that
hears nothing stops by itself at the deadline. So a machine is *released* for other jobs only once it has
confirmed stopping, or the deadline has passed.

## How a job keeps its start
Jobs wait in a queue, oldest first. A job has *room* if some switch has enough machines that aren't silent.
There is at most one reservation, which goes to the oldest waiting job that has room, and moves earlier
whenever it can. If one of its machines goes silent, it moves to others, which may mean a later start. If
there are no others, the reservation is *at risk*, and is kept until its start in case machines come back.

A gap-filling job may take a reserved machine only if its deadline is at or before the reserved start.

A job may get a lost start back, since a silent machine may answer again, and an older job may launch
elsewhere. So when a reservation moves later, or is withdrawn because an older job is back in line, the
start and machines that it had stay *protected* in the same way. A move to the same or an earlier tick
leaves no protection. Several jobs can have protections at once, and they have no lines in the log.

A protection holds back only gap fillers that are younger than its job. It ends at the first of these,
and a job that it held back can launch on that very tick:
1. Its start comes.
2. Its job is reserved for that start or an earlier one.
3. Its job launches or ends.
4. A job that it doesn't hold back *overruns* it, by launching on one of its machines with a deadline
   after its start.

So a job can still lose its start:
- An older job that's back in line may itself take a protected machine, in turn or in a gap. So may a
  younger job that's next in line because the protected job has no room.
- If an older job has the reservation when the start comes, the job can launch only in a gap.
- A failure may outlast the start, or break the job's launch.

## Cancelling a job
A cancel comes after its tick's submissions and reports, so a result that arrives on that tick wins.
Several on one tick go oldest job first. The job's result is `cancelled`, and it has ended like any other.
A waiting job leaves the queue, and gives up its reservation and its protections. A launch is stopped.

One timeout after the cancel, each of the job's machines that has confirmed stopping is free. **One that
hasn't confirmed stays held** until it does, or until the launch's deadline, since it may be cut off and
still computing. The totals count whatever it computes or saves.

## Checkpoints
A launch's *progress* is the checkpoint that it resumed from, or 0, plus the ticks that it has computed.
`work` and `limit` apply to progress, so saving counts toward neither. At each multiple of `checkpoint`
that's below both, every member saves by itself, and then computing goes on. A crash, a stop or the
deadline loses a save that's under way.

A machine's usual reports say what it has saved. A checkpoint counts once every member of one launch has
reported it or a higher one, however late. Each launch resumes from the highest that counts when it
prepares. Its deadline is then nearer, so a waiting job can take a gap on the tick that its checkpoint rises.

**Storage is assumed** to be shared by all the machines, and never to fail or fill up. A machine can reach
it even while it's cut off from the scheduler, and any machines can resume. Every finished save is kept,
and a lost one harms no other. A save takes the same time however many machines are saving, and loading
one takes no time. Real storage may cost more than the totals show.

**To compare two intervals,** run the same scenario with each, and add `--totals`:

    $ tmp/main examples/intervals.txt --totals | tail -2
    Machine-ticks: 4256 computing, of which 256 repeated, and 397 saving.
    Every job has ended, and every machine is released, at tick 1235.
    $ sed 's/checkpoint=50/checkpoint=200/' examples/intervals.txt | tmp/main --totals | tail -2
    Machine-ticks: 5544 computing, of which 1544 repeated, and 80 saving.
    Every job has ended, and every machine is released, at tick 1479.

An interval costs what's repeated plus what's spent saving: here 653 machine-ticks for 50, and 1,624 for
200. That depends on where the faults fall, so try other times for them, and on a faulty network other seeds.

The totals count what machines really did, through the last tick, with failed launches and unfinished
saves. *Repeated* is all computing less, for each job, its size times the furthest progress that any of
its launches reached.

## How a run ends
A run is *complete* once every job has ended and every machine is released.

If too few machines are left for the waiting jobs, the run is *stuck*, and stops. It first waits for any
result that can still arrive, for one timeout after the last job, fault or cancel, and for each held
machine that isn't down or cut off for good. One that is stays held, with no release line.

A bad enough network defeats every launch, so a run without `--until` gives up in the end. Its last line
then says that work is left.

## What to watch for
- A short silence can let a younger job hold up the oldest for the younger one's whole limit.
- A reservation at risk can keep free machines idle until its start.
- A job whose launches keep failing can keep everyone else waiting.

## Time and memory
A run's time grows with machines × ticks. Each launch and each cancel also looks at every machine and
waiting job, and each protection that begins or ends can mean rereading all the others. These were
measured on one core, and times vary by about a third:

| Run | Seconds | Memory |
|-|-:|-:|
| 10,000 jobs of size 16 on 2,048 machines, over 30,000 ticks | 4 | 60 MB |
| The same with `checkpoint=50` | 5 | 300 MB |
| The same with `checkpoint=5` | 8 | 2.2 GB |
| 10,000 jobs of sizes 1 to 1,500 on 2,048 machines, over 33,000 ticks | 10 | 2.4 GB |
| 10,000 jobs on 4,096 machines, over 33,000 ticks, as 800 crashes put off a wide one | 18 | 90 MB |
| 25,000 cuts on 16 machines, over 5 million ticks | 3 | 30 MB |
| 20,000 jobs that launch together | 6 | 50 MB |
| 100,000 short jobs, submitted together on 8 machines | 18 | 270 MB |
| 100,000 waiting jobs, cancelled on one tick | 6 | 100 MB |
| 100,000 waiting jobs, cancelled one a tick | 19 | 160 MB |

The whole run is kept until it's printed. That takes about 350 bytes for each member of each launch, and
about 200 for each save by each machine.

## What's proved
These hold of the code that the command runs, for any number of machines and jobs, any crashes of
machines, and any loss, repetition or reordering of messages. They assume a shared clock, a scheduler that
never fails, and that a machine remembers its newest launch, and what it saved in it, through a crash.

The prover lists one assumption of its own: that `lease_time`, which adds up how long a launch may hold its
machines, returns. The scheduler has already made each call that the claim makes, so an overflow would have
stopped the run.

The proofs are about what the scheduler and the machines do. Reading the scenario and printing the
output are only tested. The numbers below are those of the rules in NOTES.md.

**Launches (2, 3 and 4).** The simulation reaches its nodes only through src/world.stet, and delivers
only messages that they've sent.
- No machine runs a launch until all its members have joined that same launch.
- In a step of computing, a machine advances if, and only if, it and all the members of its launch are
  running that launch, and none is saving. Nothing else advances it.
- The scheduler releases a machine only once it has confirmed stopping or the deadline has passed. While
  a machine is really busy with a launch, the scheduler holds it for that launch.
- Every launch has as many different machines as its job asked for, all under one switch.

**Reservations (1 and 7).** These hold after each tick of src/scheduler.stet. A machine *answers* if the
scheduler doesn't count it as silent. A waiting job is *next in line* if no older waiting job has room.
- If a waiting job has room, then it or an older waiting job has the reservation.
- If any gang of answering machines would do for the reserved job, the reservation is on such a gang, and
  no other could start sooner, going by the deadlines of the launches that hold them.
- Each launch that holds a reserved machine has its deadline at or before the reserved start.
- A start that a job loses is protected until one of the four endings above. No younger gap filler
  overruns it before then, but another job can, as listed under "So a job can still lose its start".
  Nothing else is left protected after a planning round.
- While a job stays next in line, it keeps the reservation, unless one of its machines is silent when the
  start comes. A silence before then can move that start later.
- If all the machines of a job's reserved or protected start answer, the job is reserved for that start or
  an earlier one, and is no longer waiting once it comes. The exceptions are when an older job has the
  reservation, or has just overrun that start.

**Gaps (8).** In each round of src/planner.stet, a waiting job that's younger than the reserved one
launches if any gang of idle, answering machines is open to it. Only the reservation, an older job's
launch, or an older job's protection that hasn't ended can close one.

**Explanations (5).** These hold for each round of src/planner.stet, in the terms of src/explanations.stet.
- Reading the round's decisions in order leads from the old reservation to the new one, with no step
  missing. The scheduler passes on each change as a notice, and changes the reservation only in a tick.
- Each reason is true of the queue, the cancels and the machines as the planner was shown them. One that
  names machines names at least one.
- A move to an earlier start, or out of risk, names a machine that has just come free or come back. A move
  to the same start or a later one names a silent machine.

**Jobs (6).**
- Each submitted job is in just one state: waiting, ended, or with one launch under way.
- The queue is oldest first, so a job whose launch fails gets its place back. Younger jobs can still go
  ahead while it has no room.
- A job ends only by a result from one of its own launches, by a cancel, or by being larger than every
  switch.
- A run is called complete only if every job has ended and every machine is released. It's said to have
  work left just when a job hasn't ended. A stuck run leaves a machine held only if it's down or cut off.

**Checkpoints (9, 10 and 11).** Storage itself isn't modeled: a finished save is taken to be kept.
- A launch resumes only from a checkpoint that every member of one earlier launch of its job really
  finished saving.
- A job's checkpoint never goes down. Each launch begins from just the one that its job has when it
  prepares, and is never changed by a later one.
- The scheduler calls a job finished only once each step of its work has been computed, counting
  all its launches. No launch's progress passes its job's limit.

**Cancels (12 and 13).**
- Once a job is cancelled, it gets no new launch, and the only order sent for its launches is *stop*. An
  order sent earlier may still arrive, so its machines may even begin computing after the cancel.
- A job is called cancelled only if the scenario cancels it, and only at that tick. A job that's called
  cancelled never has another result.

## What's checked as it runs
That a new launch takes only machines that nothing holds is checked on every launch. So are the indexes
and sums that the compiler can't prove safe. The proofs don't rule out a stop at one of these checks.

## What's only tested
- Work gets done: orders go out, launches start or time out, machines are released by their deadlines,
  and every job gets its result once the faults are over.
- Each cancel is carried out, in the order given above, and frees the machines that have confirmed
  stopping within one timeout.
- The planner has a round on every tick when a gap opens, and a gap filler prefers the machines that
  NOTES.md says.
- A younger job goes ahead of one with room only as a gap filler.
- The scheduler is right about which machines answer, and a deadline is the sum given above.
- A save takes `save` ticks, and is reported and logged. A job whose work fits its limit is never stopped
  at that limit.
- An explanation names all the machines that a job waits for, or that came free or came back. A job is
  told when it has no room, or its reservation is at risk.
- The scheduler's notices reach the log in order, with none added, and the printed words match them.
- A run is called stuck only when no more jobs can end, and as soon as the waits given above are over.
  The last line and the exit code tell how the run ended.
- Nine runs with many faults, sizes of job or protections each take at most about three times as long as
  a plain twin. test/twins.sh checks that, and slow/twins.sh does so at full size.
- Scenarios are read and their faults applied correctly, and the totals, the timeline and the table of
  jobs are right.

src/whole_runs.tests plays random scenarios, with and without checkpoints and cancels, and src/audit.tests
checks the rules in NOTES.md at each tick. It goes by the printed log, which src/transcript.tests reads
back, and by what each machine really did.

## Changing the program
| To change | Look in src/ at |
|-|-|
| The command and its input | main.stet and scenario.stet |
| A machine's rules, and the messages | machine.stet and protocol.stet |
| The scheduler's rules | scheduler.stet, with ledger.stet for the exchange, timing.stet for a launch's times and tally.stet for checkpoints |
| Which jobs launch, and the reservation | planner.stet, reserving.stet and booking.stet |
| Gaps and protections | gaps.stet, protections.stet and needs.stet |
| The simulation | world.stet, which joins the nodes, and simulation.stet, which adds network.stet, faults.stet, tracks.stet and stopping.stet |
| The output | timeline.stet, narrative.stet and totals.stet |

`stet prove --thorough` proves the claims, and `stet test --thorough --scripts` runs all the tests. To add
a test of the whole output, put NAME.txt and NAME.out anywhere under test/cases, and give the options and
the exit code in the scenario's comments, as the others there do.
