# A poor network, a switch that loses its uplink, and a machine that dies as its launch begins.
switch a machines=6
switch b machines=4
network loss=25 duplicate=10 late=5 delay=3 timeout=30

job docking  size=4 limit=400 work=330
job membrane size=6 limit=300 work=260
job kinase   size=4 limit=500 work=420
job ligand   size=2 limit=120 work=100
job assay    size=1 limit=150 work=200 at=60
job folding  size=5 limit=400 work=300 at=100
job solvent  size=2 limit=200 work=150 at=300
job screen   size=3 limit=100 work=90  at=500

cut   b   at=350 for=150
crash a.6 at=335 for=250
crash a.2 at=700
