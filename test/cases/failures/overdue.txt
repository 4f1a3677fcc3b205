# A launch fails at its deadline, and its late result still counts.
# options: --width 60
# exit code: 0
switch a machines=1
job x size=1 limit=10
cut a at=1 for=15
cut a at=19 for=15
cut a at=44 for=10
