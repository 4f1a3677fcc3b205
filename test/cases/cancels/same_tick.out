Timeline (1 tick a column)
     |0        |10       |20       |30
a.1  aaaAAAAAAAAAAAAAAAAAAAAaafffFFFFFFFFFFf.
a.2  bbbBBBBBBBBBBBBBBBBBBBBBBbb.............
a.3  .......................dddd.............
a.4  .......................dddd.............
A computing   a held, not computing   . free   ~ cut off   # down

   Job     Submitted  Launches  Last start  Ended  Result
A  won             0         1           2     25  finished
B  lost            0         1           2     25  cancelled
C  huge            0         0           -      0  refused, as no switch has that many machines
D  joined         23         1           -     25  cancelled
E  slip           25         0           -     25  cancelled
F  done           25         1          27     39  finished

Events (* explains a reservation)
 0   won: submitted, size 1, limit 50
 0   lost: submitted, size 1, limit 50
 0   huge: submitted, size 5, limit 10
 0   huge: refused, as no switch has that many machines
 0   won: launch 1 prepares on a.1, deadline 90
 0   lost: launch 2 prepares on a.2, deadline 90
 2   won: launch 1 starts, as all its members have joined
 2   lost: launch 2 starts, as all its members have joined
23   joined: submitted, size 2, limit 50
23   joined: launch 3 prepares on a.3-4, deadline 113
25   slip: submitted, size 1, limit 50
25   done: submitted, size 1, limit 10
25   won: finished
25   lost: cancelled
25   joined: cancelled
25   slip: cancelled
25   won: launch 1 releases a.1: stop confirmed
25   done: launch 4 prepares on a.1, deadline 75
27   lost: launch 2 releases a.2: stop confirmed
27   joined: launch 3 releases a.3-4: stop confirmed
27   done: launch 4 starts, as all its members have joined
39   done: finished
39   done: launch 4 releases a.1: stop confirmed

Machine-ticks: 52 computing, of which 0 repeated, and 0 saving.
Every job has ended, and every machine is released, at tick 39.
