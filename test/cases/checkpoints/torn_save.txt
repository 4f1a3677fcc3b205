# A failed job resumes from its checkpoint, and the totals say what that cost.
# options: --width 60 --totals
# exit code: 0
switch a machines=2
switch b machines=2
job torn size=2 limit=120 checkpoint=50 save=5
job whole size=2 limit=120 checkpoint=50 save=5
crash a.2 at=112 for=40
crash b.2 at=113 for=50
