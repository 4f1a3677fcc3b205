# A cancelled job ends, and makes way for others.
# options: --width 60 --totals
# exit code: 0
switch a machines=3
job fold size=2 limit=500 checkpoint=50 save=5
job dock size=3 limit=60
cancel fold at=114
