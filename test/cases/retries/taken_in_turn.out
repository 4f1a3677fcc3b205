Timeline (10 ticks a column)
     |0        |100      |200      |300      |400      |500
a.1  AAAAAAAAAAAAAAAAAAAA..........................DDDDDDDDDDD
a.2  AAAAAAAAAAAAAAAAAAAA..........................DDDDDDDDDDD
a.3  B.....CCCCCCCCCCCCCCCCCCCCCCCCCCCCCCCCCCCCCCCCDDDDDDDDDDD
a.4  B.....CCCCCCCCCCCCCCCCCCCCCCCCCCCCCCCCCCCCCCCCDDDDDDDDDDD
a.5  B.....EEEEEEEEEEEEEEEEEEEEEEEEEEEEEE..........DDDDDDDDDDD
b.1  CCCC#####################################################
b.2  CCCC#####################################################
A computing   a held, not computing   . free   ~ cut off   # down

   Job     Submitted  Launches  Last start  Ended  Result
A  hold            0         1           2    205  finished
B  brief           0         1           2     15  finished
C  first           0         2          60    463  finished
D  big             0         1         465    567  finished
E  filler          0         1          60    363  finished

Events (* explains a reservation)
  0   hold: submitted, size 2, limit 200
  0   brief: submitted, size 3, limit 10
  0   first: submitted, size 2, limit 400
  0   big: submitted, size 5, limit 100
  0   filler: submitted, size 1, limit 300
  0   hold: launch 1 prepares on a.1-2, deadline 240
  0   brief: launch 2 prepares on a.3-5, deadline 50
  0   first: launch 3 prepares on b.1-2, deadline 440
  0 * big: reserved for 240 on a.1-5: it's next in line, and a.1-2 may be held until then
  2   hold: launch 1 starts, as all its members have joined
  2   brief: launch 2 starts, as all its members have joined
  2   first: launch 3 starts, as all its members have joined
 15   brief: finished
 15   brief: launch 2 releases a.3-5: stop confirmed
 40   (b.1-2 crashed)
 58   b.1-2 went silent
 58   first: launch 3 failed, as b.1-2 went silent; back in the queue
 58 * big: reservation for 240 on a.1-5 withdrawn: first is older, and is back in line
 58   first: launch 4 prepares on a.3-4, deadline 498
 58 * big: reserved for 498 on a.1-5: it's next in line, and a.3-4 may be held until then
 58   filler: launch 5 prepares on a.5, deadline 398, in a gap before big's reservation
 60   first: launch 4 starts, as all its members have joined
 60   filler: launch 5 starts, as all its members have joined
205   hold: finished
205   hold: launch 1 releases a.1-2: stop confirmed
363   filler: finished
363   filler: launch 5 releases a.5: stop confirmed
440   first: launch 3 releases b.1-2: deadline passed
463   first: finished
463   first: launch 4 releases a.3-4: stop confirmed
463 * big: moved from 498 on a.1-5 to 463 on a.1-5: a.3-4 came free early
463   big: launch 6 prepares on a.1-5, deadline 603
465   big: launch 6 starts, as all its members have joined
567   big: finished
567   big: launch 6 releases a.1-5: stop confirmed

Every job has ended, and every machine is released, at tick 567.
