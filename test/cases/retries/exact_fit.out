Timeline (68 ticks a column)
     |0        |680      |1360     |2040     |2720     |3400
a.1  AAABBC......................................................
a.2  AAABBC......................................................
a.3  AAA..C......................................................
a.4  .FF..C......................................................
b.1  B#EE........................................................
b.2  BDDDDDDDDDDDDDDDDDDDDDDDDDDDDDDDDDDDDDDDDDDDDDDDDDDDDDDDDDDD
A computing   a held, not computing   . free   ~ cut off   # down

   Job     Submitted  Launches  Last start  Ended  Result
A  hold            0         1           2    205  finished
B  first           0         2         207    309  finished
C  big             0         1         311    413  finished
D  filler          0         1          62   4065  finished
E  over          100         1         143    247  finished
F  fits          100         1         102    205  finished

Events (* explains a reservation)
   0   hold: submitted, size 3, limit 200
   0   first: submitted, size 2, limit 100
   0   big: submitted, size 4, limit 100
   0   filler: submitted, size 1, limit 4000
   0   hold: launch 1 prepares on a.1-3, deadline 240
   0   first: launch 2 prepares on b.1-2, deadline 140
   0 * big: reserved for 240 on a.1-4: it's next in line, and a.1-3 may be held until then
   2   hold: launch 1 starts, as all its members have joined
   2   first: launch 2 starts, as all its members have joined
  40   (b.1 crashed)
  58   b.1 went silent
  58   first: launch 2 failed, as b.1 went silent; back in the queue
  58 * big: reservation for 240 on a.1-4 withdrawn: first is older, and is back in line
  58 * first: reserved for 240 on a.1-2: it's next in line, and a.1-2 may be held until then
  60   first: launch 2 releases b.2: stop confirmed
  60   filler: launch 3 prepares on b.2, deadline 4100, in a gap beside first's reservation
  62   filler: launch 3 starts, as all its members have joined
 100   over: submitted, size 1, limit 101
 100   fits: submitted, size 1, limit 100
 100   fits: launch 4 prepares on a.4, deadline 240, in a gap before first's reservation
 102   fits: launch 4 starts, as all its members have joined
 140   (b.1 up and connected again)
 140   first: launch 2 releases b.1: deadline passed
 141   b.1 answered again
 141   over: launch 5 prepares on b.1, deadline 282, in a gap beside first's reservation
 143   over: launch 5 starts, as all its members have joined
 205   hold: finished
 205   fits: finished
 205   hold: launch 1 releases a.1-3: stop confirmed
 205   fits: launch 4 releases a.4: stop confirmed
 205 * first: moved from 240 on a.1-2 to 205 on a.1-2: a.1-2 came free early
 205   first: launch 6 prepares on a.1-2, deadline 345
 205 * big: reserved for 345 on a.1-4: it's next in line, and a.1-2 may be held until then
 207   first: launch 6 starts, as all its members have joined
 247   over: finished
 247   over: launch 5 releases b.1: stop confirmed
 309   first: finished
 309   first: launch 6 releases a.1-2: stop confirmed
 309 * big: moved from 345 on a.1-4 to 309 on a.1-4: a.1-2 came free early
 309   big: launch 7 prepares on a.1-4, deadline 449
 311   big: launch 7 starts, as all its members have joined
 413   big: finished
 413   big: launch 7 releases a.1-4: stop confirmed
4065   filler: finished
4065   filler: launch 3 releases b.2: stop confirmed

Every job has ended, and every machine is released, at tick 4065.
