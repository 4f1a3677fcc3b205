# A start that's withdrawn for an older job is kept from younger gap fillers.
# options: --width 60
# exit code: 0
switch a machines=4
switch b machines=7
job hold size=3 limit=200
job first size=5 limit=400
job slow size=2 limit=600
job big size=4 limit=100
job filler size=1 limit=1000
crash b.1 at=40
crash b.2 at=40
