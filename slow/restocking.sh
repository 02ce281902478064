#!/bin/sh
# Keeps one map through ten restockings, from 16 headings, and lets one run be spoiled. That takes
# about 20 minutes on four cores. Run it from the package's folder.
set -e

hosts/c/build.sh dist/restocking
report=dist/restocking/report.txt
seq 0 15 | xargs -I RUN -P "$(nproc)" dist/restocking/kept_maps restocked RUN 30 > $report || { cat $report; exit 1; }
cat $report
[ "$(grep -c '^Sound' $report)" -ge 15 ]
echo "All passed."
