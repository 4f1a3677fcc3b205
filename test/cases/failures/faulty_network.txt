# A seed decides just what a faulty network does to each message.
# options: --width 60 --seed 7
# exit code: 0
switch a machines=3
network loss=30 duplicate=20 late=10 delay=3
job x size=2 limit=40 checkpoint=15
job wide size=3 limit=10
job small size=1 limit=10
crash a.2 at=35 for=5
