# A cancelled job ends, and makes way for others.
# options: --width 60 --totals
# exit code: 0
switch a machines=4
job won size=1 limit=50 work=20
job lost size=1 limit=50 work=22
job huge size=5 limit=10
job joined size=2 limit=50 at=23
job slip size=1 limit=50 at=25
job done size=1 limit=10 at=25
cancel slip at=25
cancel joined at=25
cancel lost at=25
cancel won at=25
cancel huge at=0
cancel done at=1000000000
