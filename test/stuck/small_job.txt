switch a machines=3
job wide size=3 limit=5000
job small size=2 limit=100
crash a.3 at=10
