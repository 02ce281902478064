#!/bin/sh
# Runs the demo in its smallest store. It runs in the package's folder, beside hosts.sh, so it has a
# build of its own.
set -e

hosts/c/build.sh dist/demo
for goods in "" --stocked; do
  dist/demo/scrubber $goods --save dist/demo/map 1 16 12 > dist/demo/report.txt
  grep -q '^The map is finished' dist/demo/report.txt
  grep -q ' 0 drawn twice' dist/demo/report.txt
  grep -q '^Lost for 0 scans' dist/demo/report.txt

  # The robot sees into the closet, which is from (12, 9.8) to (16, 12).
  grep -q '^Cut off: ' dist/demo/report.txt
  awk -F '[(,)]' '/^Cut off: / && !($3 > 12 && $3 < 16 && $4 > 9.8 && $4 < 12) { exit 1 }' dist/demo/report.txt
done

# Takes the exit code, words that should be printed, and the options.
expect_trouble() {
  code=$1 words=$2 status=0
  shift 2
  dist/demo/scrubber "$@" 16 12 > dist/demo/trouble.txt 2>&1 || status=$?
  [ $status = "$code" ] && grep -q "$words" dist/demo/trouble.txt
}

head -c 1000 dist/demo/map > dist/demo/short_map
expect_trouble 2 "can't load .*damaged" --load dist/demo/short_map 1
expect_trouble 2 "can't read" --load dist/demo/no_map 1
expect_trouble 2 "can't read" --load dist/demo 1
expect_trouble 2 "can't write" --load dist/demo/map --save dist/demo/no_folder/map 1
expect_trouble 1 "couldn't find where it is" --load dist/demo/map 2
expect_trouble 1 "couldn't get home" --go-home --load dist/demo/map 2

for arguments in --load --wrong "1 16" "1 15 12" "1 101 60"; do
  status=0
  dist/demo/scrubber $arguments > dist/demo/report.txt 2> dist/demo/trouble.txt || status=$?
  [ $status = 2 ]
  [ ! -s dist/demo/report.txt ]
  grep -q '^usage: scrubber' dist/demo/trouble.txt
done
