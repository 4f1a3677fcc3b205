# One launch fails as a member drops out, and the next as one doesn't join in time.
# options: --width 60 --totals
# exit code: 0
switch a machines=2
job x size=2 limit=50 checkpoint=20 save=3
crash a.1 at=30 for=1
crash a.2 at=36 for=2
crash a.2 at=39 for=17
