switch a machines=2
job x size=2 limit=5000 checkpoint=20 save=2
cut a at=50
