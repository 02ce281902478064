#!/bin/sh
# Carries on 16 unfinished maps of the demo's store, after a load and after a placing, and lets one
# run be spoiled. That takes about 6 minutes on four cores. Run it from the package's folder.
. test/support/setup.sh

report=$out/report.txt
for seed in $(seq 1 16); do printf "$seed %s\n" load placing; done |
  in_parallel $out/kept_maps carried-on > $report || { cat $report; exit 1; }
cat $report
[ "$(grep -c '^Sound' $report)" -ge 31 ]
echo "All passed."
