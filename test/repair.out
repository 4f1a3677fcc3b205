Timeline (6 ticks a column)
     |0        |60       |120      |180      |240      |300      |360
a.1  aAAAAAAAAAAAAAAAAAAAAAAAAAAAAAABBBBBBBBBBBBBBBBBBBBBBBBB............
a.2  aAAAAAAAAAAAAAAAAAAAAAAAAAAAAAABBBBBBBBBBBBBBBBBBBBBBBBB............
a.3  aAAAAAAAAAAAAAAAAAAAAAAAAAAAAAABBBBBBBBBBBBBBBBBBBBBBBBB............
a.4  cCCCCC......########################################################
a.5  cCCCCC............eEEEEEEEE....BBBBBBBBBBBBBBBBBBBBBBBBB............
b.1  ..DDDDDDDDDDDDDDDDDD..........dDDDDDDDDDDDDDDDDDDDDDDDDDDDDDDDDDDDDD
b.2  ..DDDDDDDDDDDDDDDDDD~~~~~~~~~~dDDDDDDDDDDDDDDDDDDDDDDDDDDDDDDDDDDDDD
A computing   a held, not computing   . free   ~ cut off   # down

   Job      Submitted  Launches  Last start  Ended  Result
A  docking          0         1           2    185  finished
B  folding          0         1         187    339  finished
C  ligand           0         1           2     39  finished
D  solvent         10         2         184    407  finished
E  assay          110         1         112    165  finished

Events (* explains a reservation)
  0   docking: submitted, size 3, limit 200
  0   folding: submitted, size 4, limit 200
  0   ligand: submitted, size 2, limit 40
  0   docking: launch 1 prepares on a.1-3, deadline 240
  0 * folding: reserved for 240 on a.1-4: it's next in line, and a.1-3 may be held until then
  0   ligand: launch 2 prepares on a.4-5, deadline 80, in a gap before folding's reservation
  2   docking: launch 1 starts, as all its members have joined
  2   ligand: launch 2 starts, as all its members have joined
 10   solvent: submitted, size 2, limit 300
 10   solvent: launch 3 prepares on b.1-2, deadline 350, in a gap beside folding's reservation
 12   solvent: launch 3 starts, as all its members have joined
 39   ligand: finished
 39   ligand: launch 2 releases a.4-5: stop confirmed
 70   (a.4 crashed)
 88   a.4 went silent
 88 * folding: moved from 240 on a.1-4 to 240 on a.1-3, a.5: a.4 went silent
100   (b.2 cut off from the scheduler)
110   assay: submitted, size 1, limit 50
110   assay: launch 4 prepares on a.5, deadline 200, in a gap before folding's reservation
112   assay: launch 4 starts, as all its members have joined
118   b.2 went silent
118   solvent: launch 3 failed, as b.2 went silent; back in the queue
120   solvent: launch 3 releases b.1: stop confirmed
165   assay: finished
165   assay: launch 4 releases a.5: stop confirmed
180   (b.2 up and connected again)
181   b.2 answered again
182   solvent: launch 3 releases b.2: stop confirmed
182   solvent: launch 5 prepares on b.1-2, deadline 522, in a gap beside folding's reservation
184   solvent: launch 5 starts, as all its members have joined
185   docking: finished
185   docking: launch 1 releases a.1-3: stop confirmed
185 * folding: moved from 240 on a.1-3, a.5 to 185 on a.1-3, a.5: a.1-3 came free early
185   folding: launch 6 prepares on a.1-3, a.5, deadline 425
187   folding: launch 6 starts, as all its members have joined
339   folding: finished
339   folding: launch 6 releases a.1-3, a.5: stop confirmed
407   solvent: finished
407   solvent: launch 5 releases b.1-2: stop confirmed

Every job has ended, and every machine is released, at tick 407.
