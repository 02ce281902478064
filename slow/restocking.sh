#!/bin/sh
# Keeps one map through ten restockings, from 16 headings, and lets one run be spoiled. That takes
# about 20 minutes on four cores. Run it from the package's folder.
. test/support/setup.sh

report=$out/report.txt
printf '%s 30\n' $(seq 0 15) | in_parallel $out/kept_maps restocked > $report || { cat $report; exit 1; }
cat $report
[ "$(grep -c '^Sound' $report)" -ge 15 ]
echo "All passed."
