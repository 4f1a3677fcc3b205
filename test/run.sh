#!/bin/sh
# Tests the output and exit codes of the built program, $PROGRAM. It runs in an empty folder.
set -eu

printf 'switch a machines=2\nnetwork loss=20\njob x size=2 limit=50\njob y size=2 limit=9\n' > in
"$PROGRAM" in > out
grep -qF 'y: reserved for 90 on a.1-2' out
grep -qF 'y: finished' out
"$PROGRAM" < in | diff out -

code=0
"$PROGRAM" missing 2> err || code=$?
test "$code" = 2
grep -qF 'no such file or folder' err
