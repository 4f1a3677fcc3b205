Timeline (1 tick a column)
     |0        |10       |20       |30       |40       |50       |60       |70       |80
a.1  aaaAAAAAAA################################################################################
a.2  ............................aaaAAAAAAAAAAAAAAAAAAAAAAAAAAAAAAaa...........................
A computing   a held, not computing   . free   ~ cut off   # down

   Job  Submitted  Launches  Last start  Ended  Result
A  a            0         2          30     63  finished

Events (* explains a reservation)
 0   a: submitted, size 1, limit 5000
 0   a: launch 1 prepares on a.1, deadline 5040
 2   a: launch 1 starts, as all its members have joined
10   (a.1 crashed)
28   a.1 went silent
28   a: launch 1 failed, as a.1 went silent; back in the queue
28   a: launch 2 prepares on a.2, deadline 5068
30   a: launch 2 starts, as all its members have joined
63   a: finished
63   a: launch 2 releases a.2: stop confirmed

Every job has ended, but not every machine is released, at tick 89.
