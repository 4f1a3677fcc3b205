# A start that's withdrawn for an older job is kept from younger gap fillers.
# options: --width 60
# exit code: 0
switch a machines=5
switch b machines=3
switch c machines=2
job hold size=3 limit=200
job brief size=2 limit=10
job first size=3 limit=100
job second size=1 limit=500
job big size=5 limit=100
job filler size=1 limit=300 at=50
crash b at=30
crash c at=30 for=500
