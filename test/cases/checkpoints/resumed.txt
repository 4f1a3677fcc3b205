# A failed job resumes from its checkpoint, and the totals say what that cost.
# options: --width 60 --totals
# exit code: 0
switch a machines=3
job fold size=2 limit=200 work=180 checkpoint=50 save=5
crash a.2 at=140 for=60
