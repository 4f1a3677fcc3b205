Timeline (11 ticks a column)
     |0        |110      |220      |330      |440      |550
a.1  AAAAAAAAAAAAAAAAAAACCCCCCCCC......................EEEEEEEEEE
a.2  AAAAAAAAAAAAAAAAAAACCCCCCCCC......................EEEEEEEEEE
a.3  AAAAAAAAAAAAAAAAAAACCCCCCCCC......................EEEEEEEEEE
a.4  B....DDDDDDDDDDDDDDDDDDDDDDDDDDDDDDDDDDDDDDDDDDDDDEEEEEEEEEE
a.5  B....FFFFFFFFFFFFFFFFFFFFFFFFFFF..................EEEEEEEEEE
b.1  CCC#########################################################
b.2  CCC#########################################################
b.3  CCC#########################################################
c.1  DDD#############################################............
c.2  ...#############################################............
A computing   a held, not computing   . free   ~ cut off   # down

   Job     Submitted  Launches  Last start  Ended  Result
A  hold            0         1           2    205  finished
B  brief           0         1           2     15  finished
C  first           0         2         207    309  finished
D  second          0         2          50    553  finished
E  big             0         1         555    657  finished
F  filler         50         1          52    355  finished

Events (* explains a reservation)
  0   hold: submitted, size 3, limit 200
  0   brief: submitted, size 2, limit 10
  0   first: submitted, size 3, limit 100
  0   second: submitted, size 1, limit 500
  0   big: submitted, size 5, limit 100
  0   hold: launch 1 prepares on a.1-3, deadline 240
  0   brief: launch 2 prepares on a.4-5, deadline 50
  0   first: launch 3 prepares on b.1-3, deadline 140
  0   second: launch 4 prepares on c.1, deadline 540
  0 * big: reserved for 240 on a.1-5: it's next in line, and a.1-3 may be held until then
  2   hold: launch 1 starts, as all its members have joined
  2   brief: launch 2 starts, as all its members have joined
  2   first: launch 3 starts, as all its members have joined
  2   second: launch 4 starts, as all its members have joined
 15   brief: finished
 15   brief: launch 2 releases a.4-5: stop confirmed
 30   (b.1-3, c.1-2 crashed)
 48   b.1-3, c.1-2 went silent
 48   first: launch 3 failed, as b.1-3 went silent; back in the queue
 48   second: launch 4 failed, as c.1 went silent; back in the queue
 48 * big: reservation for 240 on a.1-5 withdrawn: first is older, and is back in line
 48 * first: reserved for 240 on a.1-3: it's next in line, and a.1-3 may be held until then
 48   second: launch 5 prepares on a.4, deadline 588, in a gap beside first's reservation
 50   filler: submitted, size 1, limit 300
 50   second: launch 5 starts, as all its members have joined
 50   filler: launch 6 prepares on a.5, deadline 390, in a gap beside first's reservation
 52   filler: launch 6 starts, as all its members have joined
140   first: launch 3 releases b.1-3: deadline passed
205   hold: finished
205   hold: launch 1 releases a.1-3: stop confirmed
205 * first: moved from 240 on a.1-3 to 205 on a.1-3: a.1-3 came free early
205   first: launch 7 prepares on a.1-3, deadline 345
205 * big: reserved for 588 on a.1-5: it's next in line, and a.4 may be held until then
207   first: launch 7 starts, as all its members have joined
309   first: finished
309   first: launch 7 releases a.1-3: stop confirmed
355   filler: finished
355   filler: launch 6 releases a.5: stop confirmed
530   (c.1-2 up and connected again)
531   c.1-2 answered again
531   second: launch 4 releases c.1: stop confirmed
553   second: finished
553   second: launch 5 releases a.4: stop confirmed
553 * big: moved from 588 on a.1-5 to 553 on a.1-5: a.4 came free early
553   big: launch 8 prepares on a.1-5, deadline 693
555   big: launch 8 starts, as all its members have joined
657   big: finished
657   big: launch 8 releases a.1-5: stop confirmed

Every job has ended, and every machine is released, at tick 657.
