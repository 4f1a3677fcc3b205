# A machine that's gone for good is waited for only if every job has ended.
# options: --width 60
# exit code: 1
switch a machines=3
job wide size=3 limit=5000
job small size=2 limit=100
crash a.3 at=10
