Timeline (1 tick a column)
     |0        |10       |20       |30       |40       |50
a.1  a~~~~~~~~~~~~~~~aaa~~~~~~~~~~~~~~~aAAAAAAAAAA~~~~~~~~~aaa.
A computing   a held, not computing   . free   ~ cut off   # down

   Job  Submitted  Launches  Last start  Ended  Result
A  x            0         2          18     55  finished

Events (* explains a reservation)
 0   x: submitted, size 1, limit 10
 0   x: launch 1 prepares on a.1, deadline 50
 1   (a.1 cut off from the scheduler)
16   (a.1 up and connected again)
18   x: launch 1 starts, as all its members have joined
19   (a.1 cut off from the scheduler)
34   (a.1 up and connected again)
44   (a.1 cut off from the scheduler)
50   x: launch 1 failed, as no result came by its deadline; back in the queue
50   x: launch 1 releases a.1: deadline passed
50   x: launch 2 prepares on a.1, deadline 100
54   (a.1 up and connected again)
55   x: finished
57   x: launch 2 releases a.1: stop confirmed

Every job has ended, and every machine is released, at tick 57.
