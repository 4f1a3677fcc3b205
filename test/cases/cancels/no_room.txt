# A cancelled job ends, and makes way for others.
# options: --width 60
# exit code: 0
switch a machines=2
crash a.2 at=0
job fold size=2 limit=5 at=30
cancel fold at=2000
