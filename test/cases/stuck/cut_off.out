Timeline (2 ticks a column)
     |0        |20       |40       |60
a.1  aaAAAAAAAAAAaAAAAAAAAAAaAAAAAAAAAA~A
a.2  aaAAAAAAAAAAaAAAAAAAAAAaAAAAAAAAAA~A
A computing   a held, not computing   . free   ~ cut off   # down

   Job  Submitted  Launches  Last start  Ended  Result
A  x            0         1           2      -  waiting

Events (* explains a reservation)
 0   x: submitted, size 2, limit 5000
 0   x: launch 1 prepares on a.1-2, deadline 5538
 2   x: launch 1 starts, as all its members have joined
27   x: launch 1 saved checkpoint 20
49   x: launch 1 saved checkpoint 40
50   (a.1-2 cut off from the scheduler)
68   a.1-2 went silent
68   x: launch 1 failed, as a.1-2 went silent; back in the queue
68 * x: can't be reserved: no switch has enough machines that answer

Machine-ticks: 124 computing, of which 0 repeated, and 12 saving.
Stopped at tick 70: too few machines are left for the waiting jobs.
