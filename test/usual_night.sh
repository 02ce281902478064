#!/bin/sh
# Runs the demo's usual night, and a second night on its map. It runs in the package's folder, beside
# hosts.sh, so it has a build of its own.
set -e

hosts/c/build.sh dist/usual_night
report=dist/usual_night/report.txt
map=dist/usual_night/map
dist/usual_night/scrubber --save $map > $report
grep -q '^The map is finished' $report

# Only the closet may be listed. It's from (26, 17.8) to (30, 20).
grep -q -e '^Cut off: ' -e '^Nothing is cut off' $report
awk -F '[(,)]' '/^Cut off: / && !($3 > 26 && $3 < 30 && $4 > 17.8 && $4 < 20) { exit 1 }' $report

[ "$(wc -c < $map)" -le 1000000 ]
second=dist/usual_night/second_report.txt
dist/usual_night/scrubber --load $map > $second
grep -q '^The map is finished' $second
grep -q ' 0 drawn twice' $second
grep -q 'and stayed [0-9]' $second
awk '/^Drove/ { meters[++count] = $2 } END { exit !(count == 2 && 4 * meters[2] < meters[1]) }' $report $second
