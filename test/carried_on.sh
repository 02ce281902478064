#!/bin/sh
# Carries on two unfinished maps of the demo's store, whose laps close on the second night. It runs in
# the package's folder, beside hosts.sh, so it has a build of its own.
set -e

hosts/c/build.sh dist/carried_on
report=dist/carried_on/report.txt
printf '%s load\n' 3 11 | xargs -L 1 -P 2 dist/carried_on/kept_maps carried-on | tee $report
[ "$(grep -c '^Sound' $report)" = 2 ]
