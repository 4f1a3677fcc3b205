Timeline (10 ticks a column)
     |0        |100      |200      |300      |400      |500
a.1  A######################################################
a.2  AaaAAAAA...............................................
a.3  ...AAAAA...............................................
A computing   a held, not computing   . free   ~ cut off   # down

   Job  Submitted  Launches  Last start  Ended  Result
A  x            0         2          32     85  finished

Events (* explains a reservation)
  0   x: submitted, size 2, limit 500
  0   x: launch 1 prepares on a.1-2, deadline 540
  2   x: launch 1 starts, as all its members have joined
 10   (a.1 crashed)
 28   a.1 went silent
 28   x: launch 1 failed, as a.1 went silent; back in the queue
 28 * x: reserved for 540 on a.2-3: it's next in line, and a.2 may be held until then
 30   x: launch 1 releases a.2: stop confirmed
 30 * x: moved from 540 on a.2-3 to 30 on a.2-3: a.2 came free early
 30   x: launch 2 prepares on a.2-3, deadline 570
 32   x: launch 2 starts, as all its members have joined
 85   x: finished
 85   x: launch 2 releases a.2-3: stop confirmed
540   x: launch 1 releases a.1: deadline passed

Every job has ended, and every machine is released, at tick 540.
