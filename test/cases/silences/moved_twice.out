Timeline (84 ticks a column)
     |0        |840      |1680     |2520     |3360     |4200
a.1  AABBEEEEEE..................................................
a.2  AABB........................................................
a.3  AABB........................................................
a.4  .~BB........................................................
a.5  .~BB........................................................
a.6  ..BB........................................................
a.7  CCCCCCCCCCCC................................................
a.8  DDDDDDDDDDDDDDDDDDDDDDDDDDDDDDDDDDDDDDDDDDDDDDDDDDDDDDDDDDDD
A computing   a held, not computing   . free   ~ cut off   # down

   Job     Submitted  Launches  Last start  Ended  Result
A  first           0         1           2    205  finished
B  big             0         1         207    309  finished
C  middle          5         1           7   1009  finished
D  slow            5         1           7   5009  finished
E  filler          6         1         311    813  finished

Events (* explains a reservation)
   0   first: submitted, size 3, limit 200
   0   big: submitted, size 6, limit 100
   0   first: launch 1 prepares on a.1-3, deadline 240
   0 * big: reserved for 240 on a.1-6: it's next in line, and a.1-3 may be held until then
   2   first: launch 1 starts, as all its members have joined
   5   middle: submitted, size 1, limit 1000
   5   slow: submitted, size 1, limit 5000
   5   middle: launch 2 prepares on a.7, deadline 1045, in a gap beside big's reservation
   5   slow: launch 3 prepares on a.8, deadline 5045, in a gap beside big's reservation
   6   filler: submitted, size 1, limit 500
   7   middle: launch 2 starts, as all its members have joined
   7   slow: launch 3 starts, as all its members have joined
  50   (a.4 cut off from the scheduler)
  68   a.4 went silent
  68 * big: moved from 240 on a.1-6 to 1045 on a.1-3, a.5-7: a.4 went silent
  80   (a.5 cut off from the scheduler)
  98   a.5 went silent
  98 * big: moved from 1045 on a.1-3, a.5-7 to 5045 on a.1-3, a.6-8: a.5 went silent
 130   (a.5 up and connected again)
 131   a.5 answered again
 131 * big: moved from 5045 on a.1-3, a.6-8 to 1045 on a.1-3, a.5-7: a.5 answered again
 150   (a.4 up and connected again)
 151   a.4 answered again
 151 * big: moved from 1045 on a.1-3, a.5-7 to 240 on a.1-6: a.4 answered again
 205   first: finished
 205   first: launch 1 releases a.1-3: stop confirmed
 205 * big: moved from 240 on a.1-6 to 205 on a.1-6: a.1-3 came free early
 205   big: launch 4 prepares on a.1-6, deadline 345
 205 * filler: reserved for 345 on a.1: it's next in line, and a.1 may be held until then
 207   big: launch 4 starts, as all its members have joined
 309   big: finished
 309   big: launch 4 releases a.1-6: stop confirmed
 309 * filler: moved from 345 on a.1 to 309 on a.1: a.1 came free early
 309   filler: launch 5 prepares on a.1, deadline 849
 311   filler: launch 5 starts, as all its members have joined
 813   filler: finished
 813   filler: launch 5 releases a.1: stop confirmed
1009   middle: finished
1009   middle: launch 2 releases a.7: stop confirmed
5009   slow: finished
5009   slow: launch 3 releases a.8: stop confirmed

Every job has ended, and every machine is released, at tick 5009.
