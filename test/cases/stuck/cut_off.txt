# A machine that's gone for good is waited for only if every job has ended.
# options: --width 60 --totals
# exit code: 1
switch a machines=2
job x size=2 limit=5000 checkpoint=20 save=2
cut a at=50
