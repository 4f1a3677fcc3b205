# Whole Gangs and Small Gaps

`gangs` simulates a scheduler for jobs that need many machines at once, under one switch. It reserves
a start for the oldest job, fills the gaps with younger ones, and launches each gang by a
prepare-and-start exchange over a faulty network. It prints a timeline of the machines, a table of
the jobs, and a log that explains every change to a reservation.

    stet build
    tmp/main examples/repair.txt --width 70

That prints, among other lines:

    Timeline (6 ticks a column)
         |0        |60       |120      |180      |240      |300      |360
    a.1  aAAAAAAAAAAAAAAAAAAAAAAAAAAAAAABBBBBBBBBBBBBBBBBBBBBBBBB............
    a.2  aAAAAAAAAAAAAAAAAAAAAAAAAAAAAAABBBBBBBBBBBBBBBBBBBBBBBBB............
    a.3  aAAAAAAAAAAAAAAAAAAAAAAAAAAAAAABBBBBBBBBBBBBBBBBBBBBBBBB............
    a.4  cCCCCC......########################################################
    a.5  cCCCCC............eEEEEEEEE....BBBBBBBBBBBBBBBBBBBBBBBBB............
    b.1  ..DDDDDDDDDDDDDDDDDD..........dDDDDDDDDDDDDDDDDDDDDDDDDDDDDDDDDDDDDD
    b.2  ..DDDDDDDDDDDDDDDDDD~~~~~~~~~~dDDDDDDDDDDDDDDDDDDDDDDDDDDDDDDDDDDDDD
    A computing   a held, not computing   . free   ~ cut off   # down

      0 * folding: reserved for 240 on a.1-4: it's next in line, and a.1-3 may be held until then
     88 * folding: moved from 240 on a.1-4 to 240 on a.1-3, a.5: a.4 went silent
    185 * folding: moved from 240 on a.1-3, a.5 to 185 on a.1-3, a.5: a.1-3 came free early

For a rougher run, try `tmp/main examples/storm.txt --seed 2`. The same seed gives the same run, and
`--until N` stops it after tick N. The exit code is 0 if every job has ended, 1 if work is left, 2
for bad input and 3 if output was lost.

## Scenarios
A scenario comes from a file or standard input. Times are in ticks, and `#` begins a comment.

| Line | Meaning |
|-|-|
| `switch a machines=5` | A switch with the machines a.1 to a.5. |
| `job fold size=4 limit=200 work=150 at=10` | A job for 4 machines and at most 200 ticks, submitted at 10 (default 0). It really takes 150 (default: its limit), which the scheduler doesn't know. |
| `crash a.4 at=70 for=30` | The machine goes down. Without `for`, it stays down. A switch's name means all its machines. |
| `cut a at=100 for=80` | The same, but the machines go on computing, out of the scheduler's reach. |
| `network loss=25 duplicate=10 late=5 delay=3 timeout=30` | The percent of messages that are lost, repeated and late (default 0). One takes up to `delay` ticks (default 1), or 50 times that if it's late. The scheduler waits `timeout` ticks for an answer (default 20, or 5 delays if that's more). |

Numbers go up to a billion, and machines to a million. A run's time grows with machines × ticks:
10,000 jobs on 2,048 machines, over 30,000 ticks, take about 10 seconds.

## How a launch works
The scheduler sends each member *prepare*, with a deadline: the job's limit plus two timeouts from
now. When all have joined, it sends *start*. If a member drops out, goes silent or doesn't join in
time, it sends *stop*, and the job returns to its place in the queue. A machine that hears nothing
stops by itself at the deadline.

A machine's rules are in src/machine.stet. The scheduler's are in src/scheduler.stet, which uses
src/ledger.stet for the exchange and src/planner.stet for reservations. src/simulation.stet joins them.

## How the oldest job keeps its start
A gap-filling job may take a reserved machine only if its deadline is at or before the reserved start.

A silent machine may come back. So each time that a reservation moves later, the start and machines
that it had stay *protected* in the same way. A move to the same or an earlier tick leaves no
protection. One ends when its start comes, when the reservation is back at that start or earlier, or
when the reservation is used or withdrawn, and a job that it held back can launch on that very tick.
Protections have no lines in the log.

Younger jobs can still delay the oldest if a failure outlasts its reserved start, or breaks its launch.

## What's proved
src/world.stet joins the scheduler and the machines that the simulation runs, and proves two rules for any number of
machines, any crashes, and any loss, repetition or reordering of messages. It assumes a shared clock,
and that a machine remembers its newest launch through a crash.

- No machine runs a launch until all its members have joined that same launch.
- While a machine is busy with a launch, the scheduler holds it for that launch. So it isn't released
  until it has stopped or the deadline has passed.

These are proved of the planner's steps:

- A gap-filling job either keeps off the reserved machines or has its deadline by the reserved start.
  A reservation that could be kept before the gaps were filled can still be kept afterward.
- The same goes for each protected start: a machine that would have been free for it still will be,
  even one that's silent for now.
- When a reservation moves later, the start that it had is protected, unless that has already come.
  A move ends only the protections that it gets back to, and there are none without a reservation.
- Revising a reservation that can be kept never drops or delays it.
- No gang of answering machines could start sooner than the one that a search or a revision finds. So
  once a protected start's machines all answer and will be free for it, a revision brings the
  reservation back to that start or earlier.
- Any gang that a search finds is the right number of different machines, under one switch.

That a new launch takes only free machines is checked on every launch.

## What's only tested
That the planner, the scheduler and the simulation call those parts rightly, so that a protection
lasts just as long as it should, and the job launches by a protected start whose machines all answer.
That the gaps are found, that each explanation is true, and that every job gets its result once the
faults are over. src/audit.tests checks the rules in NOTES.md on whole runs of random scenarios.
Reading scenarios and drawing the timeline are only tested too.
