Timeline (70 ticks a column)
     |0        |700      |1400     |2100     |2800     |3500
a.1  AAAC........................................................
a.2  AAAC........................................................
a.3  AAAC........................................................
a.4  ...C........................................................
b.1  BBDDDDDDDDDDDDDDDDDDDDDDDDDDDDDDDDDDDDDDDDDDDDDDDDDDDDDDDDDD
b.2  BB..........................................................
A computing   a held, not computing   . free   ~ cut off   # down

   Job     Submitted  Launches  Last start  Ended  Result
A  hold            0         1           2    205  finished
B  first           0         2          70    173  finished
C  big             0         1         207    309  finished
D  filler          0         1         175   4177  finished

Events (* explains a reservation)
   0   hold: submitted, size 3, limit 200
   0   first: submitted, size 2, limit 100
   0   big: submitted, size 4, limit 100
   0   filler: submitted, size 1, limit 4000
   0   hold: launch 1 prepares on a.1-3, deadline 240
   0   first: launch 2 prepares on b.1-2, deadline 140
   0 * big: reserved for 240 on a.1-4: it's next in line, and a.1-3 may be held until then
   2   hold: launch 1 starts, as all its members have joined
   2   first: launch 2 starts, as all its members have joined
  40   (b.1-2 cut off from the scheduler)
  58   b.1-2 went silent
  58   first: launch 2 failed, as b.1-2 went silent; back in the queue
  58 * big: reservation for 240 on a.1-4 withdrawn: first is older, and is back in line
  58 * first: reserved for 240 on a.1-2: it's next in line, and a.1-2 may be held until then
  65   (b.1-2 up and connected again)
  67   b.1-2 answered again
  67 * first: moved from 240 on a.1-2 to 140 on b.1-2: b.1-2 answered again
  68   first: launch 2 releases b.1-2: stop confirmed
  68 * first: moved from 140 on b.1-2 to 68 on b.1-2: b.1-2 came free early
  68   first: launch 3 prepares on b.1-2, deadline 208
  68 * big: reserved for 240 on a.1-4: it's next in line, and a.1-3 may be held until then
  70   first: launch 3 starts, as all its members have joined
 173   first: finished
 173   first: launch 3 releases b.1-2: stop confirmed
 173   filler: launch 4 prepares on b.1, deadline 4213, in a gap beside big's reservation
 175   filler: launch 4 starts, as all its members have joined
 205   hold: finished
 205   hold: launch 1 releases a.1-3: stop confirmed
 205 * big: moved from 240 on a.1-4 to 205 on a.1-4: a.1-3 came free early
 205   big: launch 5 prepares on a.1-4, deadline 345
 207   big: launch 5 starts, as all its members have joined
 309   big: finished
 309   big: launch 5 releases a.1-4: stop confirmed
4177   filler: finished
4177   filler: launch 4 releases b.1: stop confirmed

Every job has ended, and every machine is released, at tick 4177.
