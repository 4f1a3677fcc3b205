# A start that a silence put off is kept from gap fillers.
# options: --width 60
# exit code: 0
switch a machines=8
job first size=3 limit=200
job big size=6 limit=100
job middle size=1 limit=1000 at=5
job slow size=1 limit=5000 at=5
job filler size=1 limit=500 at=6
cut a.4 at=50 for=100
cut a.5 at=80 for=50
