#!/bin/sh
# Lopsided scenarios, each of which takes about a second unless work is repeated in an inner loop.
set -eu

# 2,500 gap fillers go under as many small switches, beside a reservation of a large one.
awk 'BEGIN {
  print "switch big machines=2500\njob first size=1 limit=9\njob wide size=2500 limit=1"
  for (i = 0; i < 2500; i++) print "switch s" i " machines=1\njob j" i " size=1 limit=50"
}' > in
timeout 20 "$PROGRAM" in > out
test "$(grep -c 'in a gap beside' out)" = 2500
