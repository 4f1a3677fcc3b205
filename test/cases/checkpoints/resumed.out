Timeline (5 ticks a column)
     |0        |50       |100      |150      |200
a.1  aAAAAAAAAAAaAAAAAAAAAAaAAAAAaaaaaAAAAAAAAAAaAAAAAA
a.2  aAAAAAAAAAAaAAAAAAAAAAaAAAAA############..........
a.3  ................................aAAAAAAAAAAaAAAAAA
A computing   a held, not computing   . free   ~ cut off   # down

   Job   Submitted  Launches  Last start  Ended  Result
A  fold          0         2         162    249  finished

Events (* explains a reservation)
  0   fold: submitted, size 2, limit 200
  0   fold: launch 1 prepares on a.1-2, deadline 255
  2   fold: launch 1 starts, as all its members have joined
 59   fold: launch 1 saved checkpoint 50
115   fold: launch 1 saved checkpoint 100
140   (a.2 crashed)
158   a.2 went silent
158   fold: launch 1 failed, as a.2 went silent; back in the queue
158 * fold: reserved for 255 on a.1, a.3: it's next in line, and a.1 may be held until then
160   fold: launch 1 releases a.1: stop confirmed
160 * fold: moved from 255 on a.1, a.3 to 160 on a.1, a.3: a.1 came free early
160   fold: launch 2 prepares on a.1, a.3 from checkpoint 100, deadline 305
162   fold: launch 2 starts, as all its members have joined
200   (a.2 up and connected again)
201   a.2 answered again
201   fold: launch 1 releases a.2: stop confirmed
219   fold: launch 2 saved checkpoint 150
249   fold: finished
249   fold: launch 2 releases a.1, a.3: stop confirmed

Machine-ticks: 414 computing, of which 54 repeated, and 30 saving.
Every job has ended, and every machine is released, at tick 249.
