Timeline (22 ticks a column)
     |0        |220      |440      |660      |880      |1100
a.1  AAAAAAAAADDDDDEEEEEEEEEEEEEEEEEEEEEEEEEEEEEEEEEEEEEEEEEEEEEE
a.2  AAAAAAAAADDDDD..............................................
a.3  AAAAAAAAADDDDD..............................................
a.4  .........DDDDD..............................................
b.1  BB##########################################################
b.2  BB##########################################################
b.3  BBb.........................BBBBBBBBBBBBBBBBBB..............
b.4  BBb.........................BBBBBBBBBBBBBBBBBB..............
b.5  BBb.........................BBBBBBBBBBBBBBBBBB..............
b.6  CCCCCCCCCCCCCCCCCCCCCCCCCCCCBBBBBBBBBBBBBBBBBB..............
b.7  CCCCCCCCCCCCCCCCCCCCCCCCCCCCBBBBBBBBBBBBBBBBBB..............
A computing   a held, not computing   . free   ~ cut off   # down

   Job     Submitted  Launches  Last start  Ended  Result
A  hold            0         1           2    205  finished
B  first           0         2         607   1009  finished
C  slow            0         1           2    605  finished
D  big             0         1         207    309  finished
E  filler          0         1         311   1313  finished

Events (* explains a reservation)
   0   hold: submitted, size 3, limit 200
   0   first: submitted, size 5, limit 400
   0   slow: submitted, size 2, limit 600
   0   big: submitted, size 4, limit 100
   0   filler: submitted, size 1, limit 1000
   0   hold: launch 1 prepares on a.1-3, deadline 240
   0   first: launch 2 prepares on b.1-5, deadline 440
   0   slow: launch 3 prepares on b.6-7, deadline 640
   0 * big: reserved for 240 on a.1-4: it's next in line, and a.1-3 may be held until then
   2   hold: launch 1 starts, as all its members have joined
   2   first: launch 2 starts, as all its members have joined
   2   slow: launch 3 starts, as all its members have joined
  40   (b.1-2 crashed)
  58   b.1-2 went silent
  58   first: launch 2 failed, as b.1-2 went silent; back in the queue
  58 * big: reservation for 240 on a.1-4 withdrawn: first is older, and is back in line
  58 * first: reserved for 640 on b.3-7: it's next in line, and b.6-7 may be held until then
  60   first: launch 2 releases b.3-5: stop confirmed
 205   hold: finished
 205   hold: launch 1 releases a.1-3: stop confirmed
 205   big: launch 4 prepares on a.1-4, deadline 345, in a gap before first's reservation
 207   big: launch 4 starts, as all its members have joined
 309   big: finished
 309   big: launch 4 releases a.1-4: stop confirmed
 309   filler: launch 5 prepares on a.1, deadline 1349, in a gap beside first's reservation
 311   filler: launch 5 starts, as all its members have joined
 440   first: launch 2 releases b.1-2: deadline passed
 605   slow: finished
 605   slow: launch 3 releases b.6-7: stop confirmed
 605 * first: moved from 640 on b.3-7 to 605 on b.3-7: b.6-7 came free early
 605   first: launch 6 prepares on b.3-7, deadline 1045
 607   first: launch 6 starts, as all its members have joined
1009   first: finished
1009   first: launch 6 releases b.3-7: stop confirmed
1313   filler: finished
1313   filler: launch 5 releases a.1: stop confirmed

Every job has ended, and every machine is released, at tick 1313.
