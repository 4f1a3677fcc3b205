# A machine that's gone for good is waited for only if every job has ended.
# options: --width 60
# exit code: 0
switch a machines=3
job x size=2 limit=500 work=50
crash a.1 at=10
