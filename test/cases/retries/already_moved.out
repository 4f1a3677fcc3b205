Timeline (84 ticks a column)
     |0        |840      |1680     |2520     |3360     |4200
a.1  AADDFFFFFFFFFFFFFFFFFFFFFFFFFFFFFFFFFFFFFFFFFFFFFFF.........
a.2  AADD........................................................
a.3  ..DD........................................................
a.4  .~DD........................................................
a.5  EEEEEEEEEEEEEEEEEEEEEEEEEEEEEEEEEEEEEEEEEEEEEEEEEEEEEEEEEEEE
b.1  CCCCCC......................................................
b.2  CCCCCC......................................................
b.3  CCCCCC......................................................
A computing   a held, not computing   . free   ~ cut off   # down

   Job     Submitted  Launches  Last start  Ended  Result
A  hold            0         1           2    205  finished
B  brief           0         1           2     15  finished
C  first           0         2         107    509  finished
D  big             0         1         207    309  finished
E  slow            5         1           7   5009  finished
F  filler          6         1         311   4313  finished

Events (* explains a reservation)
   0   hold: submitted, size 2, limit 200
   0   brief: submitted, size 2, limit 10
   0   first: submitted, size 3, limit 400
   0   big: submitted, size 4, limit 100
   0   hold: launch 1 prepares on a.1-2, deadline 240
   0   brief: launch 2 prepares on a.3-4, deadline 50
   0   first: launch 3 prepares on b.1-3, deadline 440
   0 * big: reserved for 240 on a.1-4: it's next in line, and a.1-2 may be held until then
   2   hold: launch 1 starts, as all its members have joined
   2   brief: launch 2 starts, as all its members have joined
   2   first: launch 3 starts, as all its members have joined
   5   slow: submitted, size 1, limit 5000
   5   slow: launch 4 prepares on a.5, deadline 5045, in a gap beside big's reservation
   6   filler: submitted, size 1, limit 4000
   7   slow: launch 4 starts, as all its members have joined
  15   brief: finished
  15   brief: launch 2 releases a.3-4: stop confirmed
  50   (a.4 cut off from the scheduler)
  68   a.4 went silent
  68 * big: moved from 240 on a.1-4 to 5045 on a.1-3, a.5: a.4 went silent
 100   (b.1 crashed)
 102   (b.1 up and connected again)
 103   first: launch 3 failed, as b.1 dropped out; back in the queue
 103 * big: reservation for 5045 on a.1-3, a.5 withdrawn: first is older, and is back in line
 103 * first: reserved for 240 on a.1-3: it's next in line, and a.1-2 may be held until then
 105   first: launch 3 releases b.1-3: stop confirmed
 105 * first: moved from 240 on a.1-3 to 105 on b.1-3: b.1-3 came free early
 105   first: launch 5 prepares on b.1-3, deadline 545
 105 * big: reserved for 5045 on a.1-3, a.5: it's next in line, and a.5 may be held until then
 107   first: launch 5 starts, as all its members have joined
 150   (a.4 up and connected again)
 151   a.4 answered again
 151 * big: moved from 5045 on a.1-3, a.5 to 240 on a.1-4: a.4 answered again
 205   hold: finished
 205   hold: launch 1 releases a.1-2: stop confirmed
 205 * big: moved from 240 on a.1-4 to 205 on a.1-4: a.1-2 came free early
 205   big: launch 6 prepares on a.1-4, deadline 345
 205 * filler: reserved for 345 on a.1: it's next in line, and a.1 may be held until then
 207   big: launch 6 starts, as all its members have joined
 309   big: finished
 309   big: launch 6 releases a.1-4: stop confirmed
 309 * filler: moved from 345 on a.1 to 309 on a.1: a.1 came free early
 309   filler: launch 7 prepares on a.1, deadline 4349
 311   filler: launch 7 starts, as all its members have joined
 509   first: finished
 509   first: launch 5 releases b.1-3: stop confirmed
4313   filler: finished
4313   filler: launch 7 releases a.1: stop confirmed
5009   slow: finished
5009   slow: launch 4 releases a.5: stop confirmed

Every job has ended, and every machine is released, at tick 5009.
