#!/bin/sh
# Runs the demo's usual night with the drive home, and a second night on its map.
. test/support/setup.sh

report=$out/report.txt
map=$out/map
$out/scrubber --go-home --save $map > $report
grep -q '^The map is finished' $report
grep -q ' 0 drawn twice' $report
grep -q 'and stayed [0-9]' $report
awk '/^The robot ended/ && $4 < 0.5 { is_home = 1 } END { exit !is_home }' $report

second=$out/second_report.txt
$out/scrubber --load $map > $second
grep -q '^The map is finished' $second
grep -q 'and stayed [0-9]' $second
