#!/bin/sh
# A busy cluster of 512 machines runs 2,000 jobs through 200 faults, and every job finishes.
set -eu

awk 'BEGIN {
  print "network loss=10 duplicate=5 late=1 delay=3 timeout=50"
  for (i = 0; i < 16; i++) print "switch s" i " machines=32"
  for (i = 0; i < 2000; i++) {
    limit = 50 + i * 37 % 500
    print "job j" i " size=" 1 + i * 13 % 32 " limit=" limit " work=" limit - i % 50 " at=" i * 3
  }
  for (i = 0; i < 200; i++)
    print (i % 2 ? "crash" : "cut") " s" i % 16 "." 1 + i * 7 % 32 " at=" i * 97 " for=" 1 + i * 11 % 400
}' > in
"$PROGRAM" in > out
test "$(grep -c ': finished$' out)" = 2000
