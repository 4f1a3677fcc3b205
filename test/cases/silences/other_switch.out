Timeline (36 ticks a column)
     |0        |360      |720      |1080     |1440     |1800
a.1  AAAAAADDD..................................................
a.2  ......DDD..................................................
a.3  .~~...DDD..................................................
b.1  CCCCCCCCCCCCCCCCCCCCCCCCC..................................
b.2  CCCCCCCCCCCCCCCCCCCCCCCCC..................................
b.3  ...FFFFFFFFFFFFFFFFFFFFFFFFFFFFFFFFFFFFFFFFFFFFFFFFFFFFFFFF
b.4  ..EEEEEEEEEEEEEEEEEEEEEEEEEEEEEEEEEEEEEEEEEEEEEEEEEEEEEEEE.
A computing   a held, not computing   . free   ~ cut off   # down

   Job     Submitted  Launches  Last start  Ended  Result
A  first           0         1           2    205  finished
B  brief           0         1           2     15  finished
C  slow            0         1           2    905  finished
D  big             0         1         207    309  finished
E  filler         70         1          72   2075  finished
F  second         70         1         103   2105  finished

Events (* explains a reservation)
   0   first: submitted, size 1, limit 200
   0   brief: submitted, size 2, limit 10
   0   slow: submitted, size 2, limit 900
   0   big: submitted, size 3, limit 100
   0   first: launch 1 prepares on a.1, deadline 240
   0   brief: launch 2 prepares on a.2-3, deadline 50
   0   slow: launch 3 prepares on b.1-2, deadline 940
   0 * big: reserved for 240 on a.1-3: it's next in line, and a.1 may be held until then
   2   first: launch 1 starts, as all its members have joined
   2   brief: launch 2 starts, as all its members have joined
   2   slow: launch 3 starts, as all its members have joined
  15   brief: finished
  15   brief: launch 2 releases a.2-3: stop confirmed
  50   (a.3 cut off from the scheduler)
  68   a.3 went silent
  68 * big: moved from 240 on a.1-3 to 940 on b.1-3: a.3 went silent
  70   filler: submitted, size 1, limit 2000
  70   second: submitted, size 1, limit 2000
  70   filler: launch 4 prepares on b.4, deadline 2110, in a gap beside big's reservation
  72   filler: launch 4 starts, as all its members have joined
 100   (a.3 up and connected again)
 101   a.3 answered again
 101 * big: moved from 940 on b.1-3 to 240 on a.1-3: a.3 answered again
 101   second: launch 5 prepares on b.3, deadline 2141, in a gap beside big's reservation
 103   second: launch 5 starts, as all its members have joined
 205   first: finished
 205   first: launch 1 releases a.1: stop confirmed
 205 * big: moved from 240 on a.1-3 to 205 on a.1-3: a.1 came free early
 205   big: launch 6 prepares on a.1-3, deadline 345
 207   big: launch 6 starts, as all its members have joined
 309   big: finished
 309   big: launch 6 releases a.1-3: stop confirmed
 905   slow: finished
 905   slow: launch 3 releases b.1-2: stop confirmed
2075   filler: finished
2075   filler: launch 4 releases b.4: stop confirmed
2105   second: finished
2105   second: launch 5 releases b.3: stop confirmed

Every job has ended, and every machine is released, at tick 2105.
