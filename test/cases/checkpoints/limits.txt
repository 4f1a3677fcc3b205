# A job's work and limit go by its progress, and saving counts toward neither.
# options: --width 60
# exit code: 0
switch a machines=3
job over size=1 limit=90 work=91 checkpoint=30 save=20
job exact size=1 limit=90 work=60 checkpoint=30
job never size=1 limit=90 checkpoint=90 save=7
crash a.1 at=110 for=2
crash a.3 at=50 for=2
