#!/bin/sh
# Runs the demo in its smallest store. It runs in the package's folder, beside hosts.sh, so it has a
# build of its own.
set -e

hosts/c/build.sh dist/demo
for goods in "" --stocked; do
  dist/demo/scrubber $goods 1 16 12 > dist/demo/report.txt
  grep -q '^The map is finished' dist/demo/report.txt
  grep -q ' 0 drawn twice' dist/demo/report.txt
  grep -q '^Lost for 0 scans' dist/demo/report.txt

  # The robot sees into the closet, which is from (12, 9.8) to (16, 12).
  grep -q '^Cut off: ' dist/demo/report.txt
  awk -F '[(,)]' '/^Cut off: / && !($3 > 12 && $3 < 16 && $4 > 9.8 && $4 < 12) { exit 1 }' dist/demo/report.txt
done
