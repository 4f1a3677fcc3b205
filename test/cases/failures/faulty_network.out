Timeline (3 ticks a column)
     |0        |30       |60       |90       |120
a.1  aaaaAAAAAAAAaaaaaaAAAAAAAAAabbbbbbBBBBbbb
a.2  aaaaAAAAAAAA#aaaaaAAAAAAAAAabbbbbbBBBBbbb
a.3  cccCCCc.....................bbbbbbBBBBbbb
A computing   a held, not computing   . free   ~ cut off   # down

   Job    Submitted  Launches  Last start  Ended  Result
A  x              0         2          53     83  finished
B  wide           0         1          92    117  finished
C  small          0         1           5     22  finished

Events (* explains a reservation)
  0   x: submitted, size 2, limit 40
  0   wide: submitted, size 3, limit 10
  0   small: submitted, size 1, limit 10
  0   x: launch 1 prepares on a.1-2, deadline 82
  0 * wide: reserved for 82 on a.1-3: it's next in line, and a.1-2 may be held until then
  0   small: launch 2 prepares on a.3, deadline 50, in a gap before wide's reservation
  5   small: launch 2 starts, as all its members have joined
  9   x: launch 1 starts, as all its members have joined
 22   small: finished
 22   small: launch 2 releases a.3: stop confirmed
 31   x: launch 1 saved checkpoint 15
 35   (a.2 crashed)
 40   (a.2 up and connected again)
 43   x: launch 1 failed, as a.2 dropped out; back in the queue
 43 * wide: reservation for 82 on a.1-3 withdrawn: x is older, and is back in line
 43 * x: reserved for 82 on a.1-2: it's next in line, and a.1-2 may be held until then
 47   x: launch 1 releases a.1-2: stop confirmed
 47 * x: moved from 82 on a.1-2 to 47 on a.1-2: a.1-2 came free early
 47   x: launch 3 prepares on a.1-2 from checkpoint 15, deadline 113
 47 * wide: reserved for 113 on a.1-3: it's next in line, and a.1-2 may be held until then
 53   x: launch 3 starts, as all its members have joined
 78   x: launch 3 saved checkpoint 30
 83   x: finished
 83   x: launch 3 releases a.1-2: stop confirmed
 83 * wide: moved from 113 on a.1-3 to 83 on a.1-3: a.1-2 came free early
 83   wide: launch 4 prepares on a.1-3, deadline 133
 92   wide: launch 4 starts, as all its members have joined
117   wide: finished
122   wide: launch 4 releases a.1-3: stop confirmed

Every job has ended, and every machine is released, at tick 122.
