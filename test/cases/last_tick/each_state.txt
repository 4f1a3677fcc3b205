# The table shows where each job had got to, and its letters repeat after Z.
# options: --width 60 --until 12
# exit code: 1
switch a machines=2
job j1 size=3 limit=1
job j2 size=3 limit=1
job j3 size=3 limit=1
job j4 size=3 limit=1
job j5 size=3 limit=1
job j6 size=3 limit=1
job j7 size=3 limit=1
job j8 size=3 limit=1
job j9 size=3 limit=1
job j10 size=3 limit=1
job j11 size=3 limit=1
job j12 size=3 limit=1
job j13 size=3 limit=1
job j14 size=3 limit=1
job j15 size=3 limit=1
job j16 size=3 limit=1
job j17 size=3 limit=1
job j18 size=3 limit=1
job j19 size=3 limit=1
job j20 size=3 limit=1
job j21 size=3 limit=1
job j22 size=3 limit=1
job j23 size=3 limit=1
job j24 size=3 limit=1
job j25 size=3 limit=1
job z size=1 limit=20
job again size=1 limit=2
job both size=2 limit=5
job later size=1 limit=5 at=13
