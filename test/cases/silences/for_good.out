Timeline (86 ticks a column)
     |0        |860      |1720     |2580     |3440     |4300
a.1  AA.DDDDDDDDDDDDDDDDDDDDDDDDDDDDDDDDDDDDDDDDDDDDDD.........BB
a.2  AA........................................................BB
a.3  ..........................................................BB
a.4  .###########################################################
a.5  CCCCCCCCCCCCCCCCCCCCCCCCCCCCCCCCCCCCCCCCCCCCCCCCCCCCCCCCCCBB
A computing   a held, not computing   . free   ~ cut off   # down

   Job     Submitted  Launches  Last start  Ended  Result
A  first           0         1           2    205  finished
B  big             0         1        5011   5113  finished
C  slow            5         1           7   5009  finished
D  filler          6         1         242   4245  finished

Events (* explains a reservation)
   0   first: submitted, size 2, limit 200
   0   big: submitted, size 4, limit 100
   0   first: launch 1 prepares on a.1-2, deadline 240
   0 * big: reserved for 240 on a.1-4: it's next in line, and a.1-2 may be held until then
   2   first: launch 1 starts, as all its members have joined
   5   slow: submitted, size 1, limit 5000
   5   slow: launch 2 prepares on a.5, deadline 5045, in a gap beside big's reservation
   6   filler: submitted, size 1, limit 4000
   7   slow: launch 2 starts, as all its members have joined
  50   (a.4 crashed)
  68   a.4 went silent
  68 * big: moved from 240 on a.1-4 to 5045 on a.1-3, a.5: a.4 went silent
 205   first: finished
 205   first: launch 1 releases a.1-2: stop confirmed
 240   filler: launch 3 prepares on a.1, deadline 4280, in a gap before big's reservation
 242   filler: launch 3 starts, as all its members have joined
4245   filler: finished
4245   filler: launch 3 releases a.1: stop confirmed
5009   slow: finished
5009   slow: launch 2 releases a.5: stop confirmed
5009 * big: moved from 5045 on a.1-3, a.5 to 5009 on a.1-3, a.5: a.5 came free early
5009   big: launch 4 prepares on a.1-3, a.5, deadline 5149
5011   big: launch 4 starts, as all its members have joined
5113   big: finished
5113   big: launch 4 releases a.1-3, a.5: stop confirmed

Every job has ended, and every machine is released, at tick 5113.
