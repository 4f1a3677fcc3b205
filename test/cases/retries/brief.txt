# A start that's withdrawn for an older job is kept from younger gap fillers.
# options: --width 60
# exit code: 0
switch a machines=4
switch b machines=2
job hold size=3 limit=200
job first size=2 limit=100
job big size=4 limit=100
job filler size=1 limit=4000
cut b at=40 for=25
