#!/bin/sh
# Explores behind four widths of doorway and goes home, 48 times each, and counts the runs that went
# through. That takes about 3 minutes on four cores. Run it from the package's folder.
. test/support/setup.sh

report=$out/report.txt
widths="0.80 0.90 1.00 1.10"
for width in $widths; do printf "$width %s\n" $(seq 0 47); done |
  in_parallel $out/doorways and-back > $report || { cat $report; exit 1; }
for width in $widths; do echo "$width m: $(grep -c "^$width.*went through" $report) went through."; done
echo "All passed."
