Timeline (1 tick a column)
     |0        |10
a.1  zzzZZZZZZZZZZ
a.2  aaaAAaa......
A computing   a held, not computing   . free   ~ cut off   # down

   Job    Submitted  Launches  Last start  Ended  Result
A  j1             0         0           -      0  refused, as no switch has that many machines
B  j2             0         0           -      0  refused, as no switch has that many machines
C  j3             0         0           -      0  refused, as no switch has that many machines
D  j4             0         0           -      0  refused, as no switch has that many machines
E  j5             0         0           -      0  refused, as no switch has that many machines
F  j6             0         0           -      0  refused, as no switch has that many machines
G  j7             0         0           -      0  refused, as no switch has that many machines
H  j8             0         0           -      0  refused, as no switch has that many machines
I  j9             0         0           -      0  refused, as no switch has that many machines
J  j10            0         0           -      0  refused, as no switch has that many machines
K  j11            0         0           -      0  refused, as no switch has that many machines
L  j12            0         0           -      0  refused, as no switch has that many machines
M  j13            0         0           -      0  refused, as no switch has that many machines
N  j14            0         0           -      0  refused, as no switch has that many machines
O  j15            0         0           -      0  refused, as no switch has that many machines
P  j16            0         0           -      0  refused, as no switch has that many machines
Q  j17            0         0           -      0  refused, as no switch has that many machines
R  j18            0         0           -      0  refused, as no switch has that many machines
S  j19            0         0           -      0  refused, as no switch has that many machines
T  j20            0         0           -      0  refused, as no switch has that many machines
U  j21            0         0           -      0  refused, as no switch has that many machines
V  j22            0         0           -      0  refused, as no switch has that many machines
W  j23            0         0           -      0  refused, as no switch has that many machines
X  j24            0         0           -      0  refused, as no switch has that many machines
Y  j25            0         0           -      0  refused, as no switch has that many machines
Z  z              0         1           2      -  under way
A  again          0         1           2      7  finished
B  both           0         0           -      -  waiting
C  later         13         0           -      -  not submitted

Events (* explains a reservation)
 0   j1: submitted, size 3, limit 1
 0   j1: refused, as no switch has that many machines
 0   j2: submitted, size 3, limit 1
 0   j2: refused, as no switch has that many machines
 0   j3: submitted, size 3, limit 1
 0   j3: refused, as no switch has that many machines
 0   j4: submitted, size 3, limit 1
 0   j4: refused, as no switch has that many machines
 0   j5: submitted, size 3, limit 1
 0   j5: refused, as no switch has that many machines
 0   j6: submitted, size 3, limit 1
 0   j6: refused, as no switch has that many machines
 0   j7: submitted, size 3, limit 1
 0   j7: refused, as no switch has that many machines
 0   j8: submitted, size 3, limit 1
 0   j8: refused, as no switch has that many machines
 0   j9: submitted, size 3, limit 1
 0   j9: refused, as no switch has that many machines
 0   j10: submitted, size 3, limit 1
 0   j10: refused, as no switch has that many machines
 0   j11: submitted, size 3, limit 1
 0   j11: refused, as no switch has that many machines
 0   j12: submitted, size 3, limit 1
 0   j12: refused, as no switch has that many machines
 0   j13: submitted, size 3, limit 1
 0   j13: refused, as no switch has that many machines
 0   j14: submitted, size 3, limit 1
 0   j14: refused, as no switch has that many machines
 0   j15: submitted, size 3, limit 1
 0   j15: refused, as no switch has that many machines
 0   j16: submitted, size 3, limit 1
 0   j16: refused, as no switch has that many machines
 0   j17: submitted, size 3, limit 1
 0   j17: refused, as no switch has that many machines
 0   j18: submitted, size 3, limit 1
 0   j18: refused, as no switch has that many machines
 0   j19: submitted, size 3, limit 1
 0   j19: refused, as no switch has that many machines
 0   j20: submitted, size 3, limit 1
 0   j20: refused, as no switch has that many machines
 0   j21: submitted, size 3, limit 1
 0   j21: refused, as no switch has that many machines
 0   j22: submitted, size 3, limit 1
 0   j22: refused, as no switch has that many machines
 0   j23: submitted, size 3, limit 1
 0   j23: refused, as no switch has that many machines
 0   j24: submitted, size 3, limit 1
 0   j24: refused, as no switch has that many machines
 0   j25: submitted, size 3, limit 1
 0   j25: refused, as no switch has that many machines
 0   z: submitted, size 1, limit 20
 0   again: submitted, size 1, limit 2
 0   both: submitted, size 2, limit 5
 0   z: launch 1 prepares on a.1, deadline 60
 0   again: launch 2 prepares on a.2, deadline 42
 0 * both: reserved for 60 on a.1-2: it's next in line, and a.1 may be held until then
 2   z: launch 1 starts, as all its members have joined
 2   again: launch 2 starts, as all its members have joined
 7   again: finished
 7   again: launch 2 releases a.2: stop confirmed

Stopped at tick 12 with work left. A later --until goes further.
