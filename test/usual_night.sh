#!/bin/sh
# Runs the demo's usual night. It runs in the package's folder, beside hosts.sh, so it has a build
# of its own.
set -e

hosts/c/build.sh dist/usual_night
report=dist/usual_night/report.txt
dist/usual_night/scrubber > $report
grep -q '^The map is finished' $report

# Only the closet may be listed. It's from (26, 17.8) to (30, 20).
grep -q -e '^Cut off: ' -e '^Nothing is cut off' $report
awk -F '[(,)]' '/^Cut off: / && !($3 > 26 && $3 < 30 && $4 > 17.8 && $4 < 20) { exit 1 }' $report
