Timeline (6 ticks a column)
     |0        |60       |120      |180      |240      |300
a.1  aA####################################################
a.2  aA~~~~~~~~~~~~~~~~~~~~~~~~~~~~~~~~~~~~~~~~~~~~~~~~....
a.3  aAaaa.................................................
A computing   a held, not computing   . free   ~ cut off   # down

   Job  Submitted  Launches  Last start  Ended  Result
A  x            0         1           2      -  waiting

Events (* explains a reservation)
  0   x: submitted, size 3, limit 5000
  0   x: launch 1 prepares on a.1-3, deadline 5040
  2   x: launch 1 starts, as all its members have joined
 10   (a.2 cut off from the scheduler)
 10   (a.1 crashed)
 28   a.1-2 went silent
 28   x: launch 1 failed, as a.1-2 went silent; back in the queue
 28 * x: can't be reserved: no switch has enough machines that answer
 30   x: launch 1 releases a.3: stop confirmed
300   (a.2 up and connected again)
301   a.2 answered again
302   x: launch 1 releases a.2: stop confirmed

Stopped at tick 320: too few machines are left for the waiting jobs.
