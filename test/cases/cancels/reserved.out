Timeline (5 ticks a column)
     |0        |50       |100      |150      |200      |250
a.1  aAAAAAAAAAAAAAAAAAAAAAAAAAAAAAAAAAAAAAAAAcCCCCCCCC........
a.2  aAAAAAAAAAAAAAAAAAAAAAAAAAAAAAAAAAAAAAAAAcCCCCCCCC........
a.3  .........................................cCCCCCCCC........
a.4  ......dDDDDDDDDDDDDDDDDDDDDDDDDDDDDDDDDDDDDDDDDDDDDDDDDDD.
A computing   a held, not computing   . free   ~ cut off   # down

   Job   Submitted  Launches  Last start  Ended  Result
A  hold          0         1           2    205  finished
B  fold          0         0           -     30  cancelled
C  dock          0         1         207    249  finished
D  long          0         1          32    285  finished

Events (* explains a reservation)
  0   hold: submitted, size 2, limit 200
  0   fold: submitted, size 4, limit 50
  0   dock: submitted, size 3, limit 40
  0   long: submitted, size 1, limit 250
  0   hold: launch 1 prepares on a.1-2, deadline 240
  0 * fold: reserved for 240 on a.1-4: it's next in line, and a.1-2 may be held until then
  2   hold: launch 1 starts, as all its members have joined
 30   fold: cancelled
 30 * fold: reservation for 240 on a.1-4 withdrawn: it was cancelled
 30 * dock: reserved for 240 on a.1-3: it's next in line, and a.1-2 may be held until then
 30   long: launch 2 prepares on a.4, deadline 320, in a gap beside dock's reservation
 32   long: launch 2 starts, as all its members have joined
205   hold: finished
205   hold: launch 1 releases a.1-2: stop confirmed
205 * dock: moved from 240 on a.1-3 to 205 on a.1-3: a.1-2 came free early
205   dock: launch 3 prepares on a.1-3, deadline 285
207   dock: launch 3 starts, as all its members have joined
249   dock: finished
249   dock: launch 3 releases a.1-3: stop confirmed
285   long: finished
285   long: launch 2 releases a.4: stop confirmed

Every job has ended, and every machine is released, at tick 285.
