Timeline (1 tick a column)
     |0        |10       |20       |30
a.1  aaaAAAAAAAA######################
a.2  aaaAAAAAAAAaaaaaaaaaaaaaaaaaaaaa.
a.3  aaaAAAAAAAAaaaaaaaaaaaaaaaaaaaaa.
A computing   a held, not computing   . free   ~ cut off   # down

   Job  Submitted  Launches  Last start  Ended  Result
A  x            0         1           2      -  waiting

Events (* explains a reservation)
 0   x: submitted, size 3, limit 5000
 0   x: launch 1 prepares on a.1-3, deadline 5040
 2   x: launch 1 starts, as all its members have joined
11   (a.1 crashed)
30   a.1 went silent
30   x: launch 1 failed, as a.1 went silent; back in the queue
30 * x: can't be reserved: no switch has enough machines that answer
32   x: launch 1 releases a.2-3: stop confirmed

Stopped at tick 32: too few machines are left for the waiting jobs.
