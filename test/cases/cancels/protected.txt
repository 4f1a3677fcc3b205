# A cancelled job ends, and makes way for others.
# options: --width 60 --until 59
# exit code: 1
switch a machines=2
switch b machines=3
job old size=2 limit=100
job hold size=2 limit=200
job fold size=3 limit=30
job long size=1 limit=250
crash a at=10 for=100
cancel fold at=45
