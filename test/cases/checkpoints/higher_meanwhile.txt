# A failed job resumes from its checkpoint, and the totals say what that cost.
# options: --width 60 --totals
# exit code: 0
switch a machines=2
switch b machines=2
job fold size=2 limit=300 checkpoint=20 save=2
job other size=2 limit=100
cut a at=40 for=130
crash b.1 at=200 for=5
