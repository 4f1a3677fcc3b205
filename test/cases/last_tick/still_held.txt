# Every job has ended by the last tick, though a dead machine is still held.
# options: --until 89
# exit code: 0
switch a machines=2
job a size=1 limit=5000 work=30
crash a.1 at=10
