switch a machines=3
job dock size=2 limit=60 work=30
job fold size=3 limit=10
job assay size=1 limit=10
