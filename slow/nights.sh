#!/bin/sh
# Runs the demo for several whole nights, which takes a few minutes. Run it from the package's folder.
set -e

hosts/c/build.sh
for night in "1" "2" "3" "4" "5" "6" "1 55 35"; do
  echo "scrubber $night"
  dist/scrubber $night > dist/report.txt
  tail -n 6 dist/report.txt
  grep -q ' 0 drawn twice' dist/report.txt
  grep -q 'Floor: 100.00% open' dist/report.txt
  grep -q 'and stayed 0\.' dist/report.txt
done
