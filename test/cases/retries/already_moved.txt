# A start that's withdrawn for an older job is kept from younger gap fillers.
# options: --width 60
# exit code: 0
switch a machines=5
switch b machines=3
job hold size=2 limit=200
job brief size=2 limit=10
job first size=3 limit=400
job big size=4 limit=100
job slow size=1 limit=5000 at=5
job filler size=1 limit=4000 at=6
cut a.4 at=50 for=100
crash b.1 at=100 for=2
