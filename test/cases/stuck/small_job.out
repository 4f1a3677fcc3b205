Timeline (3 ticks a column)
     |0        |30       |60       |90       |120
a.1  aAAaaaaaaabBBBBBBBBBBBBBBBBBBBBBBBBBBBBBBBBBb.
a.2  aAAaaaaaaabBBBBBBBBBBBBBBBBBBBBBBBBBBBBBBBBBb.
a.3  aAA###########################################
A computing   a held, not computing   . free   ~ cut off   # down

   Job    Submitted  Launches  Last start  Ended  Result
A  wide           0         1           2      -  waiting
B  small          0         1          32    135  finished

Events (* explains a reservation)
  0   wide: submitted, size 3, limit 5000
  0   small: submitted, size 2, limit 100
  0   wide: launch 1 prepares on a.1-3, deadline 5040
  0 * small: reserved for 5040 on a.1-2: it's next in line, and a.1-2 may be held until then
  2   wide: launch 1 starts, as all its members have joined
 10   (a.3 crashed)
 28   a.3 went silent
 28   wide: launch 1 failed, as a.3 went silent; back in the queue
 28 * wide: can't be reserved: no switch has enough machines that answer
 30   wide: launch 1 releases a.1-2: stop confirmed
 30 * small: moved from 5040 on a.1-2 to 30 on a.1-2: a.1-2 came free early
 30   small: launch 2 prepares on a.1-2, deadline 170
 32   small: launch 2 starts, as all its members have joined
135   small: finished
135   small: launch 2 releases a.1-2: stop confirmed

Stopped at tick 135: too few machines are left for the waiting jobs.
