# A start that a silence put off is kept from gap fillers.
# options: --width 60
# exit code: 0
switch a machines=5
job first size=2 limit=200
job big size=4 limit=100
job slow size=1 limit=5000 at=5
job filler size=1 limit=4000 at=6
cut a.4 at=50 for=25
