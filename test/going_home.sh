#!/bin/sh
# Runs the demo's usual night with the drive home, and a second night on its map. It runs in the
# package's folder, beside hosts.sh, so it has a build of its own.
set -e

hosts/c/build.sh dist/going_home
report=dist/going_home/report.txt
map=dist/going_home/map
dist/going_home/scrubber --go-home --save $map > $report
grep -q '^The map is finished' $report
grep -q ' 0 drawn twice' $report
grep -q 'and stayed [0-9]' $report
awk '/^The robot ended/ && $4 < 0.5 { is_home = 1 } END { exit !is_home }' $report

second=dist/going_home/second_report.txt
dist/going_home/scrubber --load $map > $second
grep -q '^The map is finished' $second
grep -q 'and stayed [0-9]' $second
