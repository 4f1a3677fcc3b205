# The totals run through the last tick, with a save that's unfinished.
# options: --width 60 --totals --until 116
# exit code: 1
switch a machines=2
job hold size=1 limit=200
job big size=2 limit=50
job over size=1 limit=171 checkpoint=50 save=10
job fits size=1 limit=170 checkpoint=50 save=10
