#!/bin/sh
# Lopsided scenarios, each of which takes about a second unless work is repeated in an inner loop.
set -eu

# 2,500 gap fillers go under as many small switches, beside a reservation of a large one.
awk 'BEGIN {
  print "switch big machines=2500\njob first size=1 limit=9\njob wide size=2500 limit=1"
  for (i = 0; i < 2500; i++) print "switch s" i " machines=1\njob j" i " size=1 limit=50"
}' > in
timeout 20 "$PROGRAM" in > out
test "$(grep -c 'in a gap beside' out)" = 2500

# 5,000 jobs launch on one tick under one switch, first in turn and then as gap fillers.
for wide in 1 5000; do
  awk -v wide=$wide 'BEGIN {
    print "switch big machines=5000\njob first size=1 limit=9\njob wide size=" wide " limit=1"
    for (i = 0; i < 4998; i++) print "job j" i " size=1 limit=1"
  }' > in
  timeout 20 "$PROGRAM" in > out
  test "$(grep -c ': finished$' out)" = 5000
done

# 1,000 jobs fail, youngest first, so that each has a protection, while 2,000 more look for gaps.
awk 'BEGIN {
  print "switch a machines=2000"
  for (i = 0; i < 2000; i++) print "job j" i " size=1 limit=" 20000 - 3 * i " work=2200"
  for (i = 0; i < 2000; i++) print "job k" i " size=2 limit=" 20000 - 3 * i " work=1"
  for (i = 0; i < 1000; i++) print "crash a." 2000 - i " at=" 10 + 2 * i " for=4000"
}' > in
timeout 20 "$PROGRAM" in > out
test "$(grep -c 'is back in line$' out)" = 1000

# One gang of 100,000 machines waits for another.
printf 'switch a machines=100000\njob x size=100000 limit=5\njob y size=100000 limit=5\n' > in
timeout 20 "$PROGRAM" in > out
grep -qF 'y: finished' out

# One gang of 100,000 machines reports each of its checkpoints, and resumes from the second.
printf 'switch a machines=100000\njob x size=100000 limit=16 checkpoint=4\ncrash a.1 at=14 for=1\n' > in
timeout 20 "$PROGRAM" in --totals > out
grep -qF 'prepares on a.1-100000 from checkpoint 8,' out
grep -qF 'Machine-ticks: 1700000 computing, of which 100000 repeated, and 300000 saving.' out

# One job saves 199,999 checkpoints.
printf 'switch a machines=1\njob x size=1 limit=200000 checkpoint=1\n' > in
timeout 20 "$PROGRAM" in --totals > out
test "$(grep -c 'saved checkpoint' out)" = 199999

# A long run is drawn with a column for each tick.
printf 'switch a machines=1\njob x size=1 limit=3000000\n' > in
timeout 20 "$PROGRAM" in --width 4000000 > out
grep -qF '|2999990  |3000000' out

# 5,000 jobs under way and 15,000 waiting are cancelled on one tick, by lines in reverse order.
awk 'BEGIN {
  print "switch a machines=5000"
  for (i = 0; i < 20000; i++) print "job j" i " size=1 limit=1000000000"
  for (i = 19999; i >= 0; i--) print "cancel j" i " at=5"
}' > in
timeout 20 "$PROGRAM" in > out
test "$(grep -c ': cancelled$' out)" = 20000
grep -qF 'every machine is released, at tick 7.' out

# 100,000 jobs are cancelled one after another.
awk 'BEGIN {
  print "switch a machines=1"
  for (i = 0; i < 100000; i++) print "job j" i " size=1 limit=1000 at=" 10 * i
  for (i = 0; i < 100000; i++) print "cancel j" i " at=" 10 * i + 5
}' > in
timeout 20 "$PROGRAM" in > out
test "$(grep -c ': cancelled$' out)" = 100000
