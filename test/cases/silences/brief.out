Timeline (84 ticks a column)
     |0        |840      |1680     |2520     |3360     |4200
a.1  AABBDDDDDDDDDDDDDDDDDDDDDDDDDDDDDDDDDDDDDDDDDDDDDDD.........
a.2  AABB........................................................
a.3  ..BB........................................................
a.4  ..BB........................................................
a.5  CCCCCCCCCCCCCCCCCCCCCCCCCCCCCCCCCCCCCCCCCCCCCCCCCCCCCCCCCCCC
A computing   a held, not computing   . free   ~ cut off   # down

   Job     Submitted  Launches  Last start  Ended  Result
A  first           0         1           2    205  finished
B  big             0         1         207    309  finished
C  slow            5         1           7   5009  finished
D  filler          6         1         311   4313  finished

Events (* explains a reservation)
   0   first: submitted, size 2, limit 200
   0   big: submitted, size 4, limit 100
   0   first: launch 1 prepares on a.1-2, deadline 240
   0 * big: reserved for 240 on a.1-4: it's next in line, and a.1-2 may be held until then
   2   first: launch 1 starts, as all its members have joined
   5   slow: submitted, size 1, limit 5000
   5   slow: launch 2 prepares on a.5, deadline 5045, in a gap beside big's reservation
   6   filler: submitted, size 1, limit 4000
   7   slow: launch 2 starts, as all its members have joined
  50   (a.4 cut off from the scheduler)
  68   a.4 went silent
  68 * big: moved from 240 on a.1-4 to 5045 on a.1-3, a.5: a.4 went silent
  75   (a.4 up and connected again)
  77   a.4 answered again
  77 * big: moved from 5045 on a.1-3, a.5 to 240 on a.1-4: a.4 answered again
 205   first: finished
 205   first: launch 1 releases a.1-2: stop confirmed
 205 * big: moved from 240 on a.1-4 to 205 on a.1-4: a.1-2 came free early
 205   big: launch 3 prepares on a.1-4, deadline 345
 205 * filler: reserved for 345 on a.1: it's next in line, and a.1 may be held until then
 207   big: launch 3 starts, as all its members have joined
 309   big: finished
 309   big: launch 3 releases a.1-4: stop confirmed
 309 * filler: moved from 345 on a.1 to 309 on a.1: a.1 came free early
 309   filler: launch 4 prepares on a.1, deadline 4349
 311   filler: launch 4 starts, as all its members have joined
4313   filler: finished
4313   filler: launch 4 releases a.1: stop confirmed
5009   slow: finished
5009   slow: launch 2 releases a.5: stop confirmed

Every job has ended, and every machine is released, at tick 5009.
