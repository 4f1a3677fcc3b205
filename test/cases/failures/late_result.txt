# A late result withdraws the reservation for its job's retry.
# options: --width 60
# exit code: 0
switch a machines=2
switch b machines=2
job x size=2 limit=100 work=50
job y size=2 limit=100
cut a at=10 for=60
