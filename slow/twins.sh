#!/bin/sh
# Runs test/twins.sh at full size, which takes a few minutes and 3 GB. Run `stet build` first.
set -eu

top=$(cd "$(dirname "$0")/.." && pwd)
work=$(mktemp -d)
trap 'rm -r "$work"' EXIT
cd "$work"
SCALE=5 PROGRAM="${PROGRAM:-$top/tmp/main}" "$top/test/twins.sh"
