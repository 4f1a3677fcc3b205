# Reviews

## 2027-01-08, of f99f1b6
Two bugs, each minutes of work where seconds would do. No wrong answer or panic was found.

### What was tried
- The 30 given cases, and about 70 odd inputs and options: each way to get a `cancel` line wrong, numbers
  at and past their limits, odd names and line endings, a scenario given twice, the output fed back in,
  and a full disk.
- 30,000 random scenarios with faults, bad networks and checkpoints, with cancels put on or beside the
  ticks of a job's own events. A checker written for this review read the output back, and checked holds,
  gap fillers against the reservation, deadlines, checkpoints, results, the table, the total of computing,
  the exit code, and that nothing more ends after "stuck". It didn't follow protections.
- Large inputs: a million machines, 100,000 switches, 100,000 cancels on one tick, long queues, many
  sizes of job, and many faults.

### Bug 1: a queue with many different sizes of job takes minutes
    awk 'BEGIN { print "switch a machines=2048"
      for (i = 0; i < 10000; i++) print "job j" i " size=" 1 + i * 37 % 1500 " limit=" 1 + i % 7
    }' | tmp/main | tail -1

**Right:** seconds. README.md says that "10,000 jobs on 2,048 machines, over 30,000 ticks, take about 10
seconds", and this run ends at tick 32,565. With five sizes, `250 * (1 + i % 5)`, a run as long takes 5 s.

**Seen:** 143 s.

It also happens when only one job ever launches, and the rest are cancelled as they wait. This takes
144 s for 30,005 ticks, against 2 s if each waiting job has `size=1024`:

    awk 'BEGIN { print "switch a machines=2048\njob long size=2048 limit=30000"
      for (i = 0; i < 10000; i++) print "job j" i " size=" 1 + i % 2048 " limit=100\ncancel j" i " at=" 3 * i
    }' | tmp/main | tail -1

### Bug 2: a long run with many faults takes over a minute, even on 16 machines
At a second a tick, this is two months with a brief cut every few minutes, on machines that no job uses.

    awk 'BEGIN { print "switch a machines=16\njob x size=4 limit=5000000"
      for (i = 0; i < 25000; i++) print "cut a." 5 + i % 12 " at=" 200 * i " for=5"
    }' | tmp/main | tail -1

**Right:** seconds. README.md says that "a run's time grows with machines × ticks". Without the `cut`
lines, the same machines and ticks take 1.6 s.

**Seen:** 96 s.

### For the owner to decide
README.md or NOTES.md allows each of the first six, but a user could be hurt by them. Each was run.
A `;` stands for a new line.

1. **Should a brief silence let a younger job hold up the oldest for its whole limit?**
   `switch a machines=2; job old size=2 limit=100; job young size=1 limit=5000; cut a.2 at=50 for=21`.
   a.2 counts as silent only from 68 to 73. `young` launches at 70, so `old` isn't retried until 5075.
   A reserved job fares the same if a machine is silent at its start, and answers three ticks later.
2. **Should a job wait out a cancelled job's deadline on machines that are already released?**
   `switch a machines=3; job fold size=2 limit=5000; job wide size=3 limit=10; job long size=2 limit=5000;
   crash a.3 at=10; cancel fold at=100`. a.1-2 are released at 102, but `wide`'s reservation is at risk and
   stays at `fold`'s deadline. So they stand idle, and `long` waits, until 5040. The ticket says that
   "nobody wants to wait out a cancelled job's deadline", and NOTES.md's open question doesn't cover this.
3. **Should a gap filler take the only spare machine for any length of time?**
   `switch a machines=4; job run size=2 limit=100; job old size=3 limit=10; job young size=1 limit=5000;
   crash a.3 at=10`. `old`'s reservation moves from 140 to 5040, to wait for the gap filler on a.4.
4. **Should a cancelled job hold machines that can't confirm stopping?** (Open in NOTES.md.)
   `switch a machines=2; job x size=2 limit=5000; cut a at=50; cancel x at=60`. They're held until 5040,
   not 80. They really do compute the whole job, so SPEC.md's rule on reuse favors holding them.
5. **Should a protection end at its start while an older job has the reservation?** In
   test/retries/start_comes.txt, `big` misses its start at 240, and the younger `filler` takes one of its
   machines on that tick. `big` launches at 1009, though its own machines would have been ready at 501.
6. **Should a stuck run wait for the cancel of a job that has ended?**
   `switch a machines=1; job x size=1 limit=5; job y size=1 limit=5 at=50; crash a at=20;
   cancel x at=100000000`. Nothing happens after tick 50, but the run stops at 100,000,020, which squeezes
   all of it into the timeline's first column.
7. **Are these costs acceptable?** README.md gives neither. Bug 1's first run needs over 2 GB with no
   checkpoints, even with five sizes. 100,000 short jobs submitted together on 8 machines take about a minute.

## 2027-01-08, a second review, of 3db2039
Two more bugs: a stuck run goes on long after it should stop, and one more kind of run takes minutes.
No panic or wrong scheduling decision was found. The code is the same as in the review above.

### What was tried
- 20,000 random scenarios with many faults, half of them with cancels and half on bad networks. A new
  checker followed about 570,000 protections through the log. At each tick it checked that no gap was
  missed and that the reservation was the earliest. It also checked each gap filler's machines, the
  machines that each explanation names, and the "at risk" and "can't be reserved" lines.
- For the half on a perfect network, a separate model of the machines, which agreed on silences,
  checkpoints, results, every cell of the timeline at five widths, and all three totals.
- The build from before cancels (7f8daa8). It printed the same for the 10,000 scenarios without `cancel`,
  and for two runs of 10,000 jobs on 2,048 machines, which took about as long.
- A scenario cut short at every byte, through a link or a pipe, and with a byte order mark. A folder,
  a broken link, and the order of 5,000 jobs that tie for age.
- Large runs with lossy networks, many protections, and 20,000 launches on one tick.

### Bug 1: a stuck run doesn't stop until a dead machine's deadline
    printf 'switch a machines=2048\njob x size=2048 limit=2592000 work=100\ncrash a.1 at=10\n' | tmp/main

**Right:** it stops at about tick 30, at once. NOTES.md says that "a run stops once the waiting jobs can
never fit, and no result for one can still arrive". By tick 30, a.1 is down for good, every other machine
has confirmed stopping, and `x` is waiting for all 2,048.

**Seen:** "Stopped at tick 2592040", after 90 s. The only log line after tick 30 is a.1's release on the last
tick. The timeline has 28,801 ticks a column, so the job doesn't show in it. The limit is 30 days at a second a tick.

Two tests in src/simulation.tests expect this wait in a small case, so it may be NOTES.md that's wrong.
Even then, the run shouldn't take 90 s.

### Bug 2: a run takes minutes if a wide job's reservation has moved later many times
A fifth of the machines go down one after another, while `wide` waits and short jobs keep arriving.

    awk -v apart=5 'BEGIN { print "switch a machines=4096"
      for (i = 0; i < 3000; i++) print "job r" i " size=1 limit=" 30000 + i
      print "job wide size=3000 limit=100"
      for (i = 0; i < 7000; i++) print "job j" i " size=1 limit=" 1 + i % 7 " at=" 4 * i
      for (i = 0; i < 800; i++) print "crash a." 4096 - i " at=" apart * i
    }' | tmp/main | tail -1

**Right:** seconds, since README.md says that "a run's time grows with machines × ticks". With `apart=0`,
the same jobs and crashes end at the same tick, 33,003, and take 10 s. There are only two sizes of job,
and as many faults in both runs, so this is neither of the first review's bugs.

**Seen:** 214 s. A like run with half the machines and crashes takes 37 s.

### For the owner to decide
These go on from the seven above. Each was run, and README.md or NOTES.md allows all but the last.

8. **Should a job that keeps failing hold up everyone else for ever?** `switch a machines=2048;
   network loss=25 duplicate=10 late=5 delay=3 timeout=30; job wide size=2048 limit=5000;
   job small size=1 limit=10`. That's README.md's sample network, and no machine fails. When the run gives
   up at 102,600, `wide` has had 398 launches and `small` has had none.
9. **Should a retry under another switch cost a job its reservation at risk?** `switch a machines=4;
   switch b machines=2; job hold size=2 limit=200; job pad size=2 limit=5; job first size=2 limit=100;
   job big size=4 limit=10; job young size=1 limit=5000; cut a.4 at=20 for=80; crash b.1 at=50 for=1`.
   `first` has the reservation for two ticks and relaunches on b. `big` doesn't get it back, so `young` takes
   a.3, and `big` starts at 5061. Without the crash it starts at 207. An earlier ticket accepted that a job
   with no room can lose its machines, but here it would have kept them.
10. **Should a move to the same tick leave a protection?** `switch a machines=4; job run size=2 limit=200;
    job old size=3 limit=10; job young size=1 limit=5000 at=80; cut a.3 at=50 for=25; crash a.4 at=100`.
    `old` is first reserved for 240 on a.1-3, which all answer from 77 on. But it has moved to a.4 meanwhile,
    so `young` takes a.3, and `old` starts at 5087. An earlier ticket asked for this rule.
11. **Should a brief silence throw away a gang that never stopped computing?** `switch a machines=2;
    job x size=2 limit=5000; cut a at=4900 for=21`. Both machines answer again with 80 ticks of work left,
    and no retry has begun. They're stopped, and `x` begins again from nothing on them and ends at 9929.
12. **Should a cancelled launch that never started hold a machine?** `switch a machines=2;
    job x size=2 limit=5000 at=5; crash a.2 at=4; cancel x at=6`. a.2 is held until 5045. The reason that
    README.md gives is that it may still be computing, but *start* was never sent. This narrows question 4.
13. **Is this cost of cancels acceptable?** README.md says that cancelling 100,000 waiting jobs takes "a few
    seconds more". On 8 machines it takes 7 s on one tick, but about 20 s at one cancel a tick. The same
    ticks without the cancels take 0.2 s.
