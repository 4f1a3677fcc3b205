Timeline (7 ticks a column)
     |0        |70       |140      |210      |280      |350
a.1  AAAAAAAAAAAAAAAAAAAAAAAAA.....AAAAAAAAAAAAAAAAAAAAAAAAA.
a.2  AAAAAAAAAAAAAAAAAAAAAAAAA.....AAAAAAAAAAAAAAAAAAAAAAAAA.
b.1  BBBBBBBBBBBBBBBAAAAAAAAAAAAAAa..........................
b.2  BBBBBBBBBBBBBBBAAAAAAAAAAAAAAa..........................
A computing   a held, not computing   . free   ~ cut off   # down

   Job    Submitted  Launches  Last start  Ended  Result
A  fold           0         3         209    385  finished
B  other          0         1           2    105  finished

Events (* explains a reservation)
  0   fold: submitted, size 2, limit 300
  0   other: submitted, size 2, limit 100
  0   fold: launch 1 prepares on a.1-2, deadline 368
  0   other: launch 2 prepares on b.1-2, deadline 140
  2   fold: launch 1 starts, as all its members have joined
  2   other: launch 2 starts, as all its members have joined
 27   fold: launch 1 saved checkpoint 20
 40   (a.1-2 cut off from the scheduler)
 58   a.1-2 went silent
 58   fold: launch 1 failed, as a.1-2 went silent; back in the queue
 58 * fold: reserved for 140 on b.1-2: it's next in line, and b.1-2 may be held until then
105   other: finished
105   other: launch 2 releases b.1-2: stop confirmed
105 * fold: moved from 140 on b.1-2 to 105 on b.1-2: b.1-2 came free early
105   fold: launch 3 prepares on b.1-2 from checkpoint 20, deadline 451
107   fold: launch 3 starts, as all its members have joined
131   fold: launch 3 saved checkpoint 40
153   fold: launch 3 saved checkpoint 60
170   (a.1-2 up and connected again)
171   fold: launch 1 saved checkpoint 140
171   a.1-2 answered again
172   fold: launch 1 releases a.1-2: stop confirmed
200   (b.1 crashed)
205   (b.1 up and connected again)
207   fold: launch 3 failed, as b.1 dropped out; back in the queue
207   fold: launch 4 prepares on a.1-2 from checkpoint 140, deadline 421
209   fold: launch 3 releases b.1-2: stop confirmed
209   fold: launch 4 starts, as all its members have joined
233   fold: launch 4 saved checkpoint 160
255   fold: launch 4 saved checkpoint 180
277   fold: launch 4 saved checkpoint 200
299   fold: launch 4 saved checkpoint 220
321   fold: launch 4 saved checkpoint 240
343   fold: launch 4 saved checkpoint 260
365   fold: launch 4 saved checkpoint 280
385   fold: finished
385   fold: launch 4 releases a.1-2: stop confirmed

Machine-ticks: 996 computing, of which 196 repeated, and 72 saving.
Every job has ended, and every machine is released, at tick 385.
