Timeline (84 ticks a column)
     |0        |840      |1680     |2520     |3360     |4200
a.1  AAABDDDDDDDDDDDDDDDDDDDDDDDDDDDDDDDDDDDDDDDDDDDDDDDD........
a.2  AAABE.......................................................
a.3  .FFB........................................................
a.4  .~~B........................................................
a.5  CCCCCCCCCCCCCCCCCCCCCCCCCCCCCCCCCCCCCCCCCCCCCCCCCCCCCCCCCCCC
A computing   a held, not computing   . free   ~ cut off   # down

   Job     Submitted  Launches  Last start  Ended  Result
A  first           0         1           2    205  finished
B  big             0         1         233    335  finished
C  slow            5         1           7   5009  finished
D  filler          6         1         337   4339  finished
E  over          100         1         337    441  finished
F  fits          100         1         102    205  finished

Events (* explains a reservation)
   0   first: submitted, size 2, limit 200
   0   big: submitted, size 4, limit 100
   0   first: launch 1 prepares on a.1-2, deadline 240
   0 * big: reserved for 240 on a.1-4: it's next in line, and a.1-2 may be held until then
   2   first: launch 1 starts, as all its members have joined
   5   slow: submitted, size 1, limit 5000
   5   slow: launch 2 prepares on a.5, deadline 5045, in a gap beside big's reservation
   6   filler: submitted, size 1, limit 4000
   7   slow: launch 2 starts, as all its members have joined
  50   (a.4 cut off from the scheduler)
  68   a.4 went silent
  68 * big: moved from 240 on a.1-4 to 5045 on a.1-3, a.5: a.4 went silent
 100   over: submitted, size 1, limit 101
 100   fits: submitted, size 1, limit 100
 100   fits: launch 3 prepares on a.3, deadline 240, in a gap before big's reservation
 102   fits: launch 3 starts, as all its members have joined
 205   first: finished
 205   fits: finished
 205   first: launch 1 releases a.1-2: stop confirmed
 205   fits: launch 3 releases a.3: stop confirmed
 230   (a.4 up and connected again)
 231   a.4 answered again
 231 * big: moved from 5045 on a.1-3, a.5 to 231 on a.1-4: a.4 answered again
 231   big: launch 4 prepares on a.1-4, deadline 371
 231 * filler: reserved for 371 on a.1: it's next in line, and a.1 may be held until then
 233   big: launch 4 starts, as all its members have joined
 335   big: finished
 335   big: launch 4 releases a.1-4: stop confirmed
 335 * filler: moved from 371 on a.1 to 335 on a.1: a.1 came free early
 335   filler: launch 5 prepares on a.1, deadline 4375
 335   over: launch 6 prepares on a.2, deadline 476
 337   filler: launch 5 starts, as all its members have joined
 337   over: launch 6 starts, as all its members have joined
 441   over: finished
 441   over: launch 6 releases a.2: stop confirmed
4339   filler: finished
4339   filler: launch 5 releases a.1: stop confirmed
5009   slow: finished
5009   slow: launch 2 releases a.5: stop confirmed

Every job has ended, and every machine is released, at tick 5009.
