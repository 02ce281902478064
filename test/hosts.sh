#!/bin/sh
# Runs the C tests other than the laps, and the demo in its smallest store. It runs in the package's
# folder.
set -e

hosts/c/build.sh
dist/tests
for goods in "" --stocked; do
  dist/scrubber $goods 1 16 12 > dist/report.txt
  grep -q '^The map is finished' dist/report.txt
  grep -q ' 0 drawn twice' dist/report.txt
  grep -q '^Lost for 0 scans' dist/report.txt
done
