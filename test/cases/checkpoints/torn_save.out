Timeline (4 ticks a column)
     |0        |40       |80       |120      |160      |200
a.1  aAAAAAAAAAAAAaaAAAAAAAAAAAAaaaaaa.....aAAAAAAAAAAAAAaAAAAAa
a.2  aAAAAAAAAAAAAaaAAAAAAAAAAAAa##########aAAAAAAAAAAAAAaAAAAAa
b.1  bBBBBBBBBBBBBbbBBBBBBBBBBBBbbbbbbb.......bBBBBB............
b.2  bBBBBBBBBBBBBbbBBBBBBBBBBBBb#############bBBBBB............
A computing   a held, not computing   . free   ~ cut off   # down

   Job    Submitted  Launches  Last start  Ended  Result
A  torn           0         2         155    233  finished
B  whole          0         2         166    189  finished

Events (* explains a reservation)
  0   torn: submitted, size 2, limit 120
  0   whole: submitted, size 2, limit 120
  0   torn: launch 1 prepares on a.1-2, deadline 170
  0   whole: launch 2 prepares on b.1-2, deadline 170
  2   torn: launch 1 starts, as all its members have joined
  2   whole: launch 2 starts, as all its members have joined
 59   torn: launch 1 saved checkpoint 50
 59   whole: launch 2 saved checkpoint 50
112   (a.2 crashed)
113   (b.2 crashed)
130   a.2 went silent
130   torn: launch 1 failed, as a.2 went silent; back in the queue
130 * torn: reserved for 170 on b.1-2: it's next in line, and b.1-2 may be held until then
132   b.2 went silent
132   torn: launch 1 releases a.1: stop confirmed
132   whole: launch 2 failed, as b.2 went silent; back in the queue
132 * torn: reservation for 170 on b.1-2 at risk: b.2 went silent, and there's no replacement
134   whole: launch 2 releases b.1: stop confirmed
152   (a.2 up and connected again)
153   a.2 answered again
153   torn: launch 1 releases a.2: stop confirmed
153 * torn: moved from 170 on b.1-2 to 153 on a.1-2: b.2 went silent, and a.2 answered again
153   torn: launch 3 prepares on a.1-2 from checkpoint 50, deadline 268
153 * whole: reserved for 268 on a.1-2: it's next in line, and a.1-2 may be held until then
155   torn: launch 3 starts, as all its members have joined
163   (b.2 up and connected again)
164   whole: launch 2 saved checkpoint 100
164   b.2 answered again
164   whole: launch 2 releases b.2: stop confirmed
164 * whole: moved from 268 on a.1-2 to 164 on b.1-2: b.2 answered again
164   whole: launch 4 prepares on b.1-2 from checkpoint 100, deadline 224
166   whole: launch 4 starts, as all its members have joined
189   whole: finished
189   whole: launch 4 releases b.1-2: stop confirmed
213   torn: launch 3 saved checkpoint 100
233   torn: finished
233   torn: launch 3 releases a.1-2: stop confirmed

Machine-ticks: 580 computing, of which 100 repeated, and 49 saving.
Every job has ended, and every machine is released, at tick 233.
