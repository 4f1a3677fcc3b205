switch a machines=3
job x size=3 limit=5000
crash a.1 at=11
