# A long job loses a machine three times. Change its checkpoint, and compare the --totals.
switch a machines=5

job fold size=4 limit=1200 work=1000 checkpoint=50 save=5

crash a.1 at=340 for=60
crash a.2 at=700 for=60
crash a.3 at=1050 for=60
