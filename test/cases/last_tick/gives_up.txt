# With a timeout that's too short for the network, nothing launches and the run gives up.
# options: --width 60
# exit code: 1
switch a machines=2
network timeout=1
job x size=2 limit=5 checkpoint=2 save=3 at=4
