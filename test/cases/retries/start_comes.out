Timeline (21 ticks a column)
     |0        |210      |420      |630      |840      |1050
a.1  AAAAAAAAAA..EEEEEEEEEEEEEEEEEEEEEEEEEEEEEEEEEEEEEEEEEEEEEEEE
a.2  AAAAAAAAAA..................................................
a.3  AAAAAAAAAA..................................................
a.4  .....###################....................................
b.1  BB##########################################################
b.2  BB##########################################################
b.3  BBb..........................BBBBBBBBBBBBBBBBBBBDDDDD.......
b.4  BBb..........................BBBBBBBBBBBBBBBBBBBDDDDD.......
b.5  BBb..........................BBBBBBBBBBBBBBBBBBBDDDDD.......
b.6  CCCCCCCCCCCCCCCCCCCCCCCCCCCCCBBBBBBBBBBBBBBBBBBBDDDDD.......
b.7  CCCCCCCCCCCCCCCCCCCCCCCCCCCCCBBBBBBBBBBBBBBBBBBB............
A computing   a held, not computing   . free   ~ cut off   # down

   Job     Submitted  Launches  Last start  Ended  Result
A  hold            0         1           2    205  finished
B  first           0         2         607   1009  finished
C  slow            0         1           2    605  finished
D  big             0         1        1011   1113  finished
E  filler          0         1         242   1245  finished

Events (* explains a reservation)
   0   hold: submitted, size 3, limit 200
   0   first: submitted, size 5, limit 400
   0   slow: submitted, size 2, limit 600
   0   big: submitted, size 4, limit 100
   0   filler: submitted, size 1, limit 1000
   0   hold: launch 1 prepares on a.1-3, deadline 240
   0   first: launch 2 prepares on b.1-5, deadline 440
   0   slow: launch 3 prepares on b.6-7, deadline 640
   0 * big: reserved for 240 on a.1-4: it's next in line, and a.1-3 may be held until then
   2   hold: launch 1 starts, as all its members have joined
   2   first: launch 2 starts, as all its members have joined
   2   slow: launch 3 starts, as all its members have joined
  40   (b.1-2 crashed)
  58   b.1-2 went silent
  58   first: launch 2 failed, as b.1-2 went silent; back in the queue
  58 * big: reservation for 240 on a.1-4 withdrawn: first is older, and is back in line
  58 * first: reserved for 640 on b.3-7: it's next in line, and b.6-7 may be held until then
  60   first: launch 2 releases b.3-5: stop confirmed
 100   (a.4 crashed)
 118   a.4 went silent
 205   hold: finished
 205   hold: launch 1 releases a.1-3: stop confirmed
 240   filler: launch 4 prepares on a.1, deadline 1280, in a gap beside first's reservation
 242   filler: launch 4 starts, as all its members have joined
 440   first: launch 2 releases b.1-2: deadline passed
 500   (a.4 up and connected again)
 501   a.4 answered again
 605   slow: finished
 605   slow: launch 3 releases b.6-7: stop confirmed
 605 * first: moved from 640 on b.3-7 to 605 on b.3-7: b.6-7 came free early
 605   first: launch 5 prepares on b.3-7, deadline 1045
 605 * big: reserved for 1045 on b.3-6: it's next in line, and b.3-6 may be held until then
 607   first: launch 5 starts, as all its members have joined
1009   first: finished
1009   first: launch 5 releases b.3-7: stop confirmed
1009 * big: moved from 1045 on b.3-6 to 1009 on b.3-6: b.3-6 came free early
1009   big: launch 6 prepares on b.3-6, deadline 1149
1011   big: launch 6 starts, as all its members have joined
1113   big: finished
1113   big: launch 6 releases b.3-6: stop confirmed
1245   filler: finished
1245   filler: launch 4 releases a.1: stop confirmed

Every job has ended, and every machine is released, at tick 1245.
