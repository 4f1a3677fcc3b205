# Reviews

## 2027-01-08, of f99f1b6
Two bugs, each minutes of work where seconds would do. No wrong answer or panic was found.

### What was tried
- The 30 given cases, and about 70 odd inputs and options: each way to get a `cancel` line wrong, numbers
  at and past their limits, odd names and line endings, a scenario given twice, the output fed back in,
  and a full disk.
- 30,000 random scenarios with faults, bad networks and checkpoints, with cancels put on or beside the
  ticks of a job's own events. A checker written for this review read the output back, and checked holds,
  gap fillers against the reservation, deadlines, checkpoints, results, the table, the total of computing,
  the exit code, and that nothing more ends after "stuck". It didn't follow protections.
- Large inputs: a million machines, 100,000 switches, 100,000 cancels on one tick, long queues, many
  sizes of job, and many faults.

### Bug 1: a queue with many different sizes of job takes minutes
    awk 'BEGIN { print "switch a machines=2048"
      for (i = 0; i < 10000; i++) print "job j" i " size=" 1 + i * 37 % 1500 " limit=" 1 + i % 7
    }' | tmp/main | tail -1

**Right:** seconds. README.md says that "10,000 jobs on 2,048 machines, over 30,000 ticks, take about 10
seconds", and this run ends at tick 32,565. With five sizes, `250 * (1 + i % 5)`, a run as long takes 5 s.

**Seen:** 143 s.

It also happens when only one job ever launches, and the rest are cancelled as they wait. This takes
144 s for 30,005 ticks, against 2 s if each waiting job has `size=1024`:

    awk 'BEGIN { print "switch a machines=2048\njob long size=2048 limit=30000"
      for (i = 0; i < 10000; i++) print "job j" i " size=" 1 + i % 2048 " limit=100\ncancel j" i " at=" 3 * i
    }' | tmp/main | tail -1

### Bug 2: a long run with many faults takes over a minute, even on 16 machines
At a second a tick, this is two months with a brief cut every few minutes, on machines that no job uses.

    awk 'BEGIN { print "switch a machines=16\njob x size=4 limit=5000000"
      for (i = 0; i < 25000; i++) print "cut a." 5 + i % 12 " at=" 200 * i " for=5"
    }' | tmp/main | tail -1

**Right:** seconds. README.md says that "a run's time grows with machines × ticks". Without the `cut`
lines, the same machines and ticks take 1.6 s.

**Seen:** 96 s.

### For the owner to decide
README.md or NOTES.md allows each of the first six, but a user could be hurt by them. Each was run.
A `;` stands for a new line.

1. **Should a brief silence let a younger job hold up the oldest for its whole limit?**
   `switch a machines=2; job old size=2 limit=100; job young size=1 limit=5000; cut a.2 at=50 for=21`.
   a.2 counts as silent only from 68 to 73. `young` launches at 70, so `old` isn't retried until 5075.
   A reserved job fares the same if a machine is silent at its start, and answers three ticks later.
2. **Should a job wait out a cancelled job's deadline on machines that are already released?**
   `switch a machines=3; job fold size=2 limit=5000; job wide size=3 limit=10; job long size=2 limit=5000;
   crash a.3 at=10; cancel fold at=100`. a.1-2 are released at 102, but `wide`'s reservation is at risk and
   stays at `fold`'s deadline. So they stand idle, and `long` waits, until 5040. The ticket says that
   "nobody wants to wait out a cancelled job's deadline", and NOTES.md's open question doesn't cover this.
3. **Should a gap filler take the only spare machine for any length of time?**
   `switch a machines=4; job run size=2 limit=100; job old size=3 limit=10; job young size=1 limit=5000;
   crash a.3 at=10`. `old`'s reservation moves from 140 to 5040, to wait for the gap filler on a.4.
4. **Should a cancelled job hold machines that can't confirm stopping?** (Open in NOTES.md.)
   `switch a machines=2; job x size=2 limit=5000; cut a at=50; cancel x at=60`. They're held until 5040,
   not 80. They really do compute the whole job, so SPEC.md's rule on reuse favors holding them.
5. **Should a protection end at its start while an older job has the reservation?** In
   test/retries/start_comes.txt, `big` misses its start at 240, and the younger `filler` takes one of its
   machines on that tick. `big` launches at 1009, though its own machines would have been ready at 501.
6. **Should a stuck run wait for the cancel of a job that has ended?**
   `switch a machines=1; job x size=1 limit=5; job y size=1 limit=5 at=50; crash a at=20;
   cancel x at=100000000`. Nothing happens after tick 50, but the run stops at 100,000,020, which squeezes
   all of it into the timeline's first column.
7. **Are these costs acceptable?** README.md gives neither. Bug 1's first run needs over 2 GB with no
   checkpoints, even with five sizes. 100,000 short jobs submitted together on 8 machines take about a minute.
