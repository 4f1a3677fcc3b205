Timeline (36 ticks a column)
     |0        |360      |720      |1080     |1440     |1800
a.1  AAAAAAAAAAA................................................
a.2  ...FFFFFFFFFFFFFFFFFFFFFFFFFFFFFFFFFFFFFFFFFFFFFFFFFFFFFFFF
a.3  .##########################################################
b.1  CCC...EEE..................................................
b.2  CCC...EEE..................................................
b.3  DDDDDDEEE..................................................
A computing   a held, not computing   . free   ~ cut off   # down

   Job     Submitted  Launches  Last start  Ended  Result
A  first           0         1           2    405  finished
B  brief           0         1           2     15  finished
C  slow            0         1           2    105  finished
D  other           0         1           2    205  finished
E  big             0         1         207    309  finished
F  filler         70         1         107   2109  finished

Events (* explains a reservation)
   0   first: submitted, size 1, limit 400
   0   brief: submitted, size 2, limit 10
   0   slow: submitted, size 2, limit 900
   0   other: submitted, size 1, limit 200
   0   big: submitted, size 3, limit 100
   0   first: launch 1 prepares on a.1, deadline 440
   0   brief: launch 2 prepares on a.2-3, deadline 50
   0   slow: launch 3 prepares on b.1-2, deadline 940
   0   other: launch 4 prepares on b.3, deadline 240
   0 * big: reserved for 440 on a.1-3: it's next in line, and a.1 may be held until then
   2   first: launch 1 starts, as all its members have joined
   2   brief: launch 2 starts, as all its members have joined
   2   slow: launch 3 starts, as all its members have joined
   2   other: launch 4 starts, as all its members have joined
  15   brief: finished
  15   brief: launch 2 releases a.2-3: stop confirmed
  50   (a.3 crashed)
  68   a.3 went silent
  68 * big: moved from 440 on a.1-3 to 940 on b.1-3: a.3 went silent
  70   filler: submitted, size 1, limit 2000
 105   slow: finished
 105   slow: launch 3 releases b.1-2: stop confirmed
 105 * big: moved from 940 on b.1-3 to 240 on b.1-3: b.1-2 came free early
 105   filler: launch 5 prepares on a.2, deadline 2145, in a gap beside big's reservation
 107   filler: launch 5 starts, as all its members have joined
 205   other: finished
 205   other: launch 4 releases b.3: stop confirmed
 205 * big: moved from 240 on b.1-3 to 205 on b.1-3: b.3 came free early
 205   big: launch 6 prepares on b.1-3, deadline 345
 207   big: launch 6 starts, as all its members have joined
 309   big: finished
 309   big: launch 6 releases b.1-3: stop confirmed
 405   first: finished
 405   first: launch 1 releases a.1: stop confirmed
2109   filler: finished
2109   filler: launch 5 releases a.2: stop confirmed

Every job has ended, and every machine is released, at tick 2109.
