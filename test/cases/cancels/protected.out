Timeline (1 tick a column)
     |0        |10       |20       |30       |40       |50
a.1  aaaAAAAAAA##################################################
a.2  aaaAAAAAAA##################################################
b.1  bbbBBBBBBBBBBBBBBBBBBBBBBBBBBBBBBBBBBBBBBBBBBBBBBBBBBBBBBBBB
b.2  bbbBBBBBBBBBBBBBBBBBBBBBBBBBBBBBBBBBBBBBBBBBBBBBBBBBBBBBBBBB
b.3  .............................................dddDDDDDDDDDDDD
A computing   a held, not computing   . free   ~ cut off   # down

   Job   Submitted  Launches  Last start  Ended  Result
A  old           0         1           2      -  waiting
B  hold          0         1           2      -  under way
C  fold          0         0           -     45  cancelled
D  long          0         1          47      -  under way

Events (* explains a reservation)
 0   old: submitted, size 2, limit 100
 0   hold: submitted, size 2, limit 200
 0   fold: submitted, size 3, limit 30
 0   long: submitted, size 1, limit 250
 0   old: launch 1 prepares on a.1-2, deadline 140
 0   hold: launch 2 prepares on b.1-2, deadline 240
 0 * fold: reserved for 240 on b.1-3: it's next in line, and b.1-2 may be held until then
 2   old: launch 1 starts, as all its members have joined
 2   hold: launch 2 starts, as all its members have joined
10   (a.1-2 crashed)
28   a.1-2 went silent
28   old: launch 1 failed, as a.1-2 went silent; back in the queue
28 * fold: reservation for 240 on b.1-3 withdrawn: old is older, and is back in line
28 * old: reserved for 240 on b.1-2: it's next in line, and b.1-2 may be held until then
45   fold: cancelled
45   long: launch 3 prepares on b.3, deadline 335, in a gap beside old's reservation
47   long: launch 3 starts, as all its members have joined

Stopped at tick 59 with work left. A later --until goes further.
