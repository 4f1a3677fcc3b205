Timeline (2 ticks a column)
     |0        |20       |40       |60       |80       |100
a.1  aaAAAAAAAAAAAAAAAAAAAAAAAAA~~~~~~~~a.................
a.2  aaAAAAAAAAAAAAAAAAAAAAAAAAA~~~~~~~~a.................
b.1  bbBBBBBBBBBBBBBBBBBBBBBBBBBBBBBBBBBBBBBBBBBBBBBBBBBBb
b.2  bbBBBBBBBBBBBBBBBBBBBBBBBBBBBBBBBBBBBBBBBBBBBBBBBBBBb
A computing   a held, not computing   . free   ~ cut off   # down

   Job  Submitted  Launches  Last start  Ended  Result
A  x            0         1           2     71  finished
B  y            0         1           2    105  finished

Events (* explains a reservation)
  0   x: submitted, size 2, limit 100
  0   y: submitted, size 2, limit 100
  0   x: launch 1 prepares on a.1-2, deadline 140
  0   y: launch 2 prepares on b.1-2, deadline 140
  2   x: launch 1 starts, as all its members have joined
  2   y: launch 2 starts, as all its members have joined
 10   (a.1-2 cut off from the scheduler)
 28   a.1-2 went silent
 28   x: launch 1 failed, as a.1-2 went silent; back in the queue
 28 * x: reserved for 140 on b.1-2: it's next in line, and b.1-2 may be held until then
 70   (a.1-2 up and connected again)
 71   x: finished
 71   a.1-2 answered again
 71   x: launch 1 releases a.1-2: stop confirmed
 71 * x: reservation for 140 on b.1-2 withdrawn: the result of an earlier launch came in
105   y: finished
105   y: launch 2 releases b.1-2: stop confirmed

Every job has ended, and every machine is released, at tick 105.
