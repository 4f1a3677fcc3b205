switch a machines=3
job x size=2 limit=500 work=50
crash a.1 at=10
