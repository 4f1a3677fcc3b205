# A start that a silence put off is kept from gap fillers.
# options: --width 60
# exit code: 0
switch a machines=3
switch b machines=4
job first size=1 limit=200
job brief size=2 limit=10
job slow size=2 limit=900
job big size=3 limit=100
job filler size=1 limit=2000 at=70
job second size=1 limit=2000 at=70
cut a.3 at=50 for=50
