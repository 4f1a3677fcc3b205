Timeline (70 ticks a column)
     |0        |700      |1400     |2100     |2800     |3500
a.1  AAAD........................................................
a.2  AAAD........................................................
a.3  AAAD........................................................
a.4  ...D........................................................
b.1  BBBEEEEEEEEEEEEEEEEEEEEEEEEEEEEEEEEEEEEEEEEEEEEEEEEEEEEEEEEE
b.2  BBB.........................................................
b.3  BBB.........................................................
c.1  CCC.........................................................
c.2  CCC.........................................................
A computing   a held, not computing   . free   ~ cut off   # down

   Job     Submitted  Launches  Last start  Ended  Result
A  hold            0         1           2    205  finished
B  first           0         2          84    187  finished
C  second          0         2          84    187  finished
D  big             0         1         207    309  finished
E  filler          0         1         189   4191  finished

Events (* explains a reservation)
   0   hold: submitted, size 3, limit 200
   0   first: submitted, size 3, limit 100
   0   second: submitted, size 2, limit 100
   0   big: submitted, size 4, limit 100
   0   filler: submitted, size 1, limit 4000
   0   hold: launch 1 prepares on a.1-3, deadline 240
   0   first: launch 2 prepares on b.1-3, deadline 140
   0   second: launch 3 prepares on c.1-2, deadline 140
   0 * big: reserved for 240 on a.1-4: it's next in line, and a.1-3 may be held until then
   2   hold: launch 1 starts, as all its members have joined
   2   first: launch 2 starts, as all its members have joined
   2   second: launch 3 starts, as all its members have joined
  30   (c.1-2 cut off from the scheduler)
  40   (b.1-3 cut off from the scheduler)
  48   c.1-2 went silent
  48   second: launch 3 failed, as c.1-2 went silent; back in the queue
  48 * big: reservation for 240 on a.1-4 withdrawn: second is older, and is back in line
  48 * second: reserved for 140 on b.1-2: it's next in line, and b.1-2 may be held until then
  58   b.1-3 went silent
  58   first: launch 2 failed, as b.1-3 went silent; back in the queue
  58 * second: reservation for 140 on b.1-2 withdrawn: first is older, and is back in line
  58 * first: reserved for 240 on a.1-3: it's next in line, and a.1-3 may be held until then
  80   (b.1-3, c.1-2 up and connected again)
  81   b.1-3, c.1-2 answered again
  81 * first: moved from 240 on a.1-3 to 140 on b.1-3: b.1-3 answered again
  82   first: launch 2 releases b.1-3: stop confirmed
  82   second: launch 3 releases c.1-2: stop confirmed
  82 * first: moved from 140 on b.1-3 to 82 on b.1-3: b.1-3 came free early
  82   first: launch 4 prepares on b.1-3, deadline 222
  82   second: launch 5 prepares on c.1-2, deadline 222
  82 * big: reserved for 240 on a.1-4: it's next in line, and a.1-3 may be held until then
  84   first: launch 4 starts, as all its members have joined
  84   second: launch 5 starts, as all its members have joined
 187   first: finished
 187   second: finished
 187   first: launch 4 releases b.1-3: stop confirmed
 187   second: launch 5 releases c.1-2: stop confirmed
 187   filler: launch 6 prepares on b.1, deadline 4227, in a gap beside big's reservation
 189   filler: launch 6 starts, as all its members have joined
 205   hold: finished
 205   hold: launch 1 releases a.1-3: stop confirmed
 205 * big: moved from 240 on a.1-4 to 205 on a.1-4: a.1-3 came free early
 205   big: launch 7 prepares on a.1-4, deadline 345
 207   big: launch 7 starts, as all its members have joined
 309   big: finished
 309   big: launch 7 releases a.1-4: stop confirmed
4191   filler: finished
4191   filler: launch 6 releases b.1: stop confirmed

Every job has ended, and every machine is released, at tick 4191.
