Timeline (2 ticks a column)
     |0        |20       |40       |60       |80       |100
a.1  aaAAAAAAAAAAAAAAAAAAAAAAAAAAAAAAAAAAAAAAAAAAAAAAAAAAAAAAAAA
a.2  ddDDDDDDDDDDDDDDDDDDDDDDDDDdddddDDDDDDDDDDDDDDDDDDDDDDDDDdd
A computing   a held, not computing   . free   ~ cut off   # down

   Job   Submitted  Launches  Last start  Ended  Result
A  hold          0         1           2      -  under way
B  big           0         0           -      -  waiting
C  over          0         0           -      -  waiting
D  fits          0         1           2      -  under way

Events (* explains a reservation)
  0   hold: submitted, size 1, limit 200
  0   big: submitted, size 2, limit 50
  0   over: submitted, size 1, limit 171
  0   fits: submitted, size 1, limit 170
  0   hold: launch 1 prepares on a.1, deadline 240
  0 * big: reserved for 240 on a.1-2: it's next in line, and a.1 may be held until then
  0   fits: launch 2 prepares on a.2, deadline 240, in a gap before big's reservation
  2   hold: launch 1 starts, as all its members have joined
  2   fits: launch 2 starts, as all its members have joined
 65   fits: launch 2 saved checkpoint 50

Machine-ticks: 214 computing, of which 0 repeated, and 14 saving.
Stopped at tick 116 with work left. A later --until goes further.
