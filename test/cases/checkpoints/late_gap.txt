# A failed job resumes from its checkpoint, and the totals say what that cost.
# options: --width 60 --totals
# exit code: 0
switch a machines=1
switch b machines=4
job hold size=3 limit=500
job big size=4 limit=50
job fold size=1 limit=400 checkpoint=100
cut a at=90 for=120
