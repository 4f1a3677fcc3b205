switch a machines=3
job x size=3 limit=900000000 work=100
crash a.1 at=10
