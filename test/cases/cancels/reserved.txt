# A cancelled job ends, and makes way for others.
# options: --width 60
# exit code: 0
switch a machines=4
job hold size=2 limit=200
job fold size=4 limit=50
job dock size=3 limit=40
job long size=1 limit=250
cancel fold at=30
