Timeline (2 ticks a column)
     |0        |20       |40       |60       |80
a.1  aaAAAAAAAAAAaAA#aaaaaaaaaaaaaaAAAAAAAAAAaaAAAAAa
a.2  aaAAAAAAAAAAaAAaaa#a########aaAAAAAAAAAAaaAAAAAa
A computing   a held, not computing   . free   ~ cut off   # down

   Job  Submitted  Launches  Last start  Ended  Result
A  x            0         3          59     95  finished

Events (* explains a reservation)
 0   x: submitted, size 2, limit 50
 0   x: launch 1 prepares on a.1-2, deadline 96
 2   x: launch 1 starts, as all its members have joined
27   x: launch 1 saved checkpoint 20
30   (a.1 crashed)
31   (a.1 up and connected again)
33   x: launch 1 failed, as a.1 dropped out; back in the queue
33 * x: reserved for 96 on a.1-2: it's next in line, and a.1-2 may be held until then
35   x: launch 1 releases a.1-2: stop confirmed
35 * x: moved from 96 on a.1-2 to 35 on a.1-2: a.1-2 came free early
35   x: launch 2 prepares on a.1-2 from checkpoint 20, deadline 108
36   (a.2 crashed)
38   (a.2 up and connected again)
39   (a.2 crashed)
55   x: launch 2 failed, as a.2 didn't confirm joining in time; back in the queue
55 * x: reserved for 108 on a.1-2: it's next in line, and a.1-2 may be held until then
56   (a.2 up and connected again)
57   x: launch 2 releases a.1-2: stop confirmed
57 * x: moved from 108 on a.1-2 to 57 on a.1-2: a.1-2 came free early
57   x: launch 3 prepares on a.1-2 from checkpoint 20, deadline 130
59   x: launch 3 starts, as all its members have joined
85   x: launch 3 saved checkpoint 40
95   x: finished
95   x: launch 3 releases a.1-2: stop confirmed

Machine-ticks: 108 computing, of which 8 repeated, and 12 saving.
Every job has ended, and every machine is released, at tick 95.
