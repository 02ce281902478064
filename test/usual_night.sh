#!/bin/sh
# Runs the demo's usual night, and a second night on its map.
. test/support/setup.sh

report=$out/report.txt
map=$out/map
$out/scrubber --save $map > $report
grep -q '^The map is finished' $report

# README.md shows what this night prints.
sed -n '/^Drove/,$s/^/    /p' $report > $out/summary.txt
sed -n '/^    Drove/,/^    The map is/p' README.md | diff - $out/summary.txt

# Only the closet may be listed. It's from (26, 17.8) to (30, 20).
grep -q -e '^Cut off: ' -e '^Nothing is cut off' $report
awk -F '[(,)]' '/^Cut off: / && !($3 > 26 && $3 < 30 && $4 > 17.8 && $4 < 20) { exit 1 }' $report

[ "$(wc -c < $map)" -le 1000000 ]
second=$out/second_report.txt
$out/scrubber --load $map > $second
grep -q '^The map is finished' $second
grep -q ' 0 drawn twice' $second
grep -q 'and stayed [0-9]' $second
awk '/^Drove/ { meters[++count] = $2 } END { exit !(count == 2 && 4 * meters[2] < meters[1]) }' $report $second
