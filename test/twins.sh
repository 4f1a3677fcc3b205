#!/bin/sh
# Pairs of scenarios with as many machines, ticks and jobs, which should take about as long.
# slow/twins.sh runs them five times as long.
set -eu

# Prints the processor time of a run, which other work on the machine changes little.
seconds() {
  awk -v varied="$1" -v scale="${SCALE:-1}" "
    function draw(n) { seed = (seed * 69069 + 1) % 4294967296; return int(seed / 4294967296 * n) }
    BEGIN { $2 }" > in
  (timeout 300 "$PROGRAM" in > out && times > used) || return 1
  awk -F '[ms ]+' 'NR == 2 { print 60 * ($1 + $3) + $2 + $4 }' used
}

# Takes a name, and awk code that prints a scenario, or its plain twin if `varied` is 0.
failed=0
twins() {
  plain=$(seconds 0 "$2")
  varied=$(seconds 1 "$2")
  echo "$1: $varied s, against $plain s"
  awk "BEGIN { exit ($varied > 3 * $plain + 0.5) }" || { echo "  That's too slow."; failed=1; }
}

twins "many cuts" '
  print "switch a machines=16\njob x size=4 limit=" 1000000 * scale
  for (i = 0; varied && i < 5000 * scale; i++) print "cut a." 5 + i % 12 " at=" 200 * i " for=5"'

twins "drawn faults of every kind, which overlap" '
  print "switch a machines=4\nswitch b machines=6\nswitch c machines=6"
  print "job x size=4 limit=" 1000000 * scale
  for (i = 0; varied && i < 5000 * scale; i++) {
    printf "%s b%s", draw(2) ? "crash" : "cut", draw(5) ? "." 1 + draw(6) : ""
    print " at=" draw(1000000 * scale) " for=" 1 + draw(1000)
    print (draw(2) ? "crash" : "cut") " c." 1 + draw(6) " at=" draw(1000000 * scale)
  }'

twins "drawn faults among many switches" '
  for (i = 0; i < 50000; i++) print "switch s" i " machines=1"
  print "job x size=1 limit=" 20 * scale
  for (i = 0; varied && i < 25000 * scale; i++) print "cut s" draw(50000) " at=" draw(20) " for=2"'

twins "many sizes of job" '
  print "switch a machines=2048"
  for (i = 0; i < 2000 * scale; i++)
    print "job j" i " size=" (varied ? 1 + 37 * i % 1500 : 250 * (1 + i % 5)) " limit=" 1 + i % 7'

twins "many sizes of job, cancelled as they wait" '
  print "switch a machines=2048\njob long size=2048 limit=" 6000 * scale
  for (i = 0; i < 2000 * scale; i++)
    print "job j" i " size=" (varied ? 1 + i % 2048 : 1024) " limit=100\ncancel j" i " at=" 3 * i'

# Half the machines are idle. Some jobs are too wide for them, and the others too long for the
# reserved start, or for one of the starts that the crashes leave protected.
twins "drawn sizes and limits, beside gaps that are too small" '
  print "switch a machines=1024\njob pad size=512 limit=1"
  for (i = 0; i < 512; i++) print "job r" i " size=1 limit=" 100000 + 100 * i " work=" 3000 * scale
  print "job wide size=800 limit=1"
  for (i = 0; i < 20; i++) print "crash a." 1 + i " at=" 10 + 2 * i
  for (i = 0; i < 1000 * scale; i++) {
    size = varied ? 1 + draw(1000) : 500
    limit = !varied ? 200000 : size > 512 ? 1 + draw(200000) : 129000 + draw(3000)
    print "job j" i " size=" size " limit=" limit " at=100"
    print "cancel j" i " at=" 100 + 2 * i
  }'

twins "a reservation that keeps moving later" '
  print "switch a machines=4096"
  for (i = 0; i < 3000; i++) print "job r" i " size=1 limit=" 6000 * scale + i
  print "job wide size=3000 limit=100"
  for (i = 0; i < 1400 * scale; i++) print "job j" i " size=1 limit=" 1 + i % 7 " at=" 4 * i
  for (i = 0; i < 800; i++) print "crash a." 4096 - i " at=" 5 * i * varied'

# The long job waits throughout, so every protection matters to every round.
twins "drawn faults that move a reservation to and fro, under two switches" '
  print "switch a machines=2048\nswitch b machines=2048"
  for (i = 0; i < 4096; i++) {
    limit = i % 2048 < 1448 ? 100000 + 2 * (i % 2048) + int(i / 2048) : 1
    print "job r" i " size=1 limit=" limit " work=" 6000 * scale
  }
  print "job wide size=1400 limit=1\njob long size=601 limit=200000 work=1"
  for (i = 0; i < 1500 * scale; i++) print "job j" i " size=1 limit=" 1 + draw(9) " at=" 4 * i
  for (i = 0; i < 1160; i++) {
    printf "%s %s.%d", draw(2) ? "crash" : "cut", i % 2 ? "b" : "a", 1449 + int(i / 2)
    print " at=" 20 + 2 * i * varied (draw(10) ? "" : " for=" 30 + draw(5000))
  }'

# Each machine that comes back makes room for a wider and older job, which takes the reservation.
twins "many wide jobs that each have a protection" '
  print "switch a machines=3072\njob first size=1 limit=100000 work=" 6000 * scale
  for (i = 0; i < 800; i++) {
    print "job w" i " size=" 3072 - i " limit=1 at=30\ncancel w" i " at=" 6000 * scale
    print "cut a." 3072 - i " at=0 for=" 40 + 2 * i * varied
  }
  for (i = 10; i < 1500 * scale; i++) print "job j" i " size=1 limit=" 1 + draw(9) " at=" 4 * i'

exit $failed
