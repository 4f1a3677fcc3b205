Timeline (5 ticks a column)
     |0        |50       |100      |150      |200      |250
a.1  .....................................................
a.2  .....................................................
A computing   a held, not computing   . free   ~ cut off   # down

   Job  Submitted  Launches  Last start  Ended  Result
A  x            4         0           -      -  waiting

Events (* explains a reservation)
  1   a.1-2 went silent
  4   x: submitted, size 2, limit 5
  4 * x: can't be reserved: no switch has enough machines that answer

Stopped at tick 264 with work left. A later --until goes further.
