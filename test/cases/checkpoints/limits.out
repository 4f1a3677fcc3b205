Timeline (3 ticks a column)
     |0        |30       |60       |90       |120
a.1  aAAAAAAAAAAaaaaaaaAAAAAAAAAAaaaaaaAAAaaAAAAAAAAAA.
a.2  bBBBBBBBBBBBBBBBBBBBBB............................
a.3  cCCCCCCCCCCCCCCCCccCCCCCCCCCCCCCCCCCCCCCCCCCCCCCC.
A computing   a held, not computing   . free   ~ cut off   # down

   Job    Submitted  Launches  Last start  Ended  Result
A  over           0         2         115    147  stopped at its time limit
B  exact          0         1           2     65  finished
C  never          0         2          55    147  finished

Events (* explains a reservation)
  0   over: submitted, size 1, limit 90
  0   exact: submitted, size 1, limit 90
  0   never: submitted, size 1, limit 90
  0   over: launch 1 prepares on a.1, deadline 170
  0   exact: launch 2 prepares on a.2, deadline 132
  0   never: launch 3 prepares on a.3, deadline 130
  2   over: launch 1 starts, as all its members have joined
  2   exact: launch 2 starts, as all its members have joined
  2   never: launch 3 starts, as all its members have joined
 35   exact: launch 2 saved checkpoint 30
 50   (a.3 crashed)
 52   (a.3 up and connected again)
 53   never: launch 3 failed, as a.3 dropped out; back in the queue
 53   never: launch 3 releases a.3: stop confirmed
 53   never: launch 4 prepares on a.3, deadline 183
 55   over: launch 1 saved checkpoint 30
 55   never: launch 4 starts, as all its members have joined
 65   exact: finished
 65   exact: launch 2 releases a.2: stop confirmed
105   over: launch 1 saved checkpoint 60
110   (a.1 crashed)
112   (a.1 up and connected again)
113   over: launch 1 failed, as a.1 dropped out; back in the queue
113   over: launch 1 releases a.1: stop confirmed
113   over: launch 5 prepares on a.1 from checkpoint 60, deadline 183
115   over: launch 5 starts, as all its members have joined
147   over: stopped at its time limit
147   never: finished
147   never: launch 4 releases a.3: stop confirmed
147   over: launch 5 releases a.1: stop confirmed

Every job has ended, and every machine is released, at tick 147.
