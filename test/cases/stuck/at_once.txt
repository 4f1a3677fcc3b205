# A machine that's gone for good is waited for only if every job has ended.
# options: --width 60
# exit code: 1
switch a machines=3
job x size=3 limit=900000000 work=100
crash a.1 at=10
