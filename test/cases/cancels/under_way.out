Timeline (4 ticks a column)
     |0        |40       |80       |120      |160
a.1  aAAAAAAAAAAAAaaAAAAAAAAAAAAaabBBBBBBBBBBBBBBBb
a.2  aAAAAAAAAAAAAaaAAAAAAAAAAAAaabBBBBBBBBBBBBBBBb
a.3  .............................bBBBBBBBBBBBBBBBb
A computing   a held, not computing   . free   ~ cut off   # down

   Job   Submitted  Launches  Last start  Ended  Result
A  fold          0         1           2    114  cancelled
B  dock          0         1         118    181  finished

Events (* explains a reservation)
  0   fold: submitted, size 2, limit 500
  0   dock: submitted, size 3, limit 60
  0   fold: launch 1 prepares on a.1-2, deadline 585
  0 * dock: reserved for 585 on a.1-3: it's next in line, and a.1-2 may be held until then
  2   fold: launch 1 starts, as all its members have joined
 59   fold: launch 1 saved checkpoint 50
114   fold: cancelled
116   fold: launch 1 releases a.1-2: stop confirmed
116 * dock: moved from 585 on a.1-3 to 116 on a.1-3: a.1-2 came free early
116   dock: launch 2 prepares on a.1-3, deadline 216
118   dock: launch 2 starts, as all its members have joined
181   dock: finished
181   dock: launch 2 releases a.1-3: stop confirmed

Machine-ticks: 384 computing, of which 0 repeated, and 20 saving.
Every job has ended, and every machine is released, at tick 181.
