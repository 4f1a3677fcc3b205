Timeline (34 ticks a column)
     |0        |340      |680      |1020     |1360     |1700
a.1  ...........................................................
a.2  ###########################################################
A computing   a held, not computing   . free   ~ cut off   # down

   Job   Submitted  Launches  Last start  Ended  Result
A  fold         30         0           -   2000  cancelled

Events (* explains a reservation)
   0   (a.2 crashed)
  20   a.2 went silent
  30   fold: submitted, size 2, limit 5
  30 * fold: can't be reserved: no switch has enough machines that answer
2000   fold: cancelled

Every job has ended, and every machine is released, at tick 2000.
