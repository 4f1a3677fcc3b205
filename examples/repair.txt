# A reserved machine crashes, and later a running one is cut off.
switch a machines=5
switch b machines=2

job docking size=3 limit=200 work=180
job folding size=4 limit=200 work=150
job ligand  size=2 limit=40  work=35
job solvent size=2 limit=300 work=220 at=10
job assay   size=1 limit=50           at=110

crash a.4 at=70
cut   b.2 at=100 for=80
