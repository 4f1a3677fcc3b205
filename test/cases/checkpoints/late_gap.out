Timeline (10 ticks a column)
     |0        |100      |200      |300      |400      |500
a.1  CCCCCCCCCCCCCCCCCCCCC...................................
b.1  AAAAAAAAAAAAAAAAAAAAAAAAAAAAAAAAAAAAAAAAAAAAAAAAAAABBBBB
b.2  AAAAAAAAAAAAAAAAAAAAAAAAAAAAAAAAAAAAAAAAAAAAAAAAAAABBBBB
b.3  AAAAAAAAAAAAAAAAAAAAAAAAAAAAAAAAAAAAAAAAAAAAAAAAAAABBBBB
b.4  .....................CCCCCCCCCCCCCCCCCCCCC.........BBBBB
A computing   a held, not computing   . free   ~ cut off   # down

   Job   Submitted  Launches  Last start  Ended  Result
A  hold          0         1           2    505  finished
B  big           0         1         507    559  finished
C  fold          0         2         213    417  finished

Events (* explains a reservation)
  0   hold: submitted, size 3, limit 500
  0   big: submitted, size 4, limit 50
  0   fold: submitted, size 1, limit 400
  0   hold: launch 1 prepares on b.1-3, deadline 540
  0 * big: reserved for 540 on b.1-4: it's next in line, and b.1-3 may be held until then
  0   fold: launch 2 prepares on a.1, deadline 443, in a gap before big's reservation
  2   hold: launch 1 starts, as all its members have joined
  2   fold: launch 2 starts, as all its members have joined
 90   (a.1 cut off from the scheduler)
108   a.1 went silent
108   fold: launch 2 failed, as a.1 went silent; back in the queue
210   (a.1 up and connected again)
211   fold: launch 2 saved checkpoint 200
211   a.1 answered again
211   fold: launch 3 prepares on b.4 from checkpoint 200, deadline 452, in a gap before big's reservation
212   fold: launch 2 releases a.1: stop confirmed
213   fold: launch 3 starts, as all its members have joined
317   fold: launch 3 saved checkpoint 300
417   fold: finished
417   fold: launch 3 releases b.4: stop confirmed
505   hold: finished
505   hold: launch 1 releases b.1-3: stop confirmed
505 * big: moved from 540 on b.1-4 to 505 on b.1-4: b.1-3 came free early
505   big: launch 4 prepares on b.1-4, deadline 595
507   big: launch 4 starts, as all its members have joined
559   big: finished
559   big: launch 4 releases b.1-4: stop confirmed

Machine-ticks: 2106 computing, of which 6 repeated, and 3 saving.
Every job has ended, and every machine is released, at tick 559.
