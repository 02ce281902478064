#!/bin/sh
# Runs the demo in its smallest store.
. test/support/setup.sh

# The files that the demo is given are made afresh, so what exists doesn't depend on earlier runs.
files=$out/files
rm -rf $files
mkdir $files $files/folder

for goods in "" --stocked; do
  $out/scrubber $goods --save $files/map 1 16 12 > $out/report.txt
  grep -q '^The map is finished' $out/report.txt
  grep -q ' 0 drawn twice' $out/report.txt
  grep -q '^Lost for 0 scans' $out/report.txt

  # The robot sees into the closet, which is from (12, 9.8) to (16, 12).
  grep -q '^Cut off: ' $out/report.txt
  awk -F '[(,)]' '/^Cut off: / && !($3 > 12 && $3 < 16 && $4 > 9.8 && $4 < 12) { exit 1 }' $out/report.txt
done

# Takes the exit code, words that should be printed, and the options.
expect_trouble() {
  code=$1 words=$2 status=0
  shift 2
  $out/scrubber "$@" 16 12 > $out/trouble.txt 2>&1 || status=$?
  [ $status = "$code" ] && grep -q "$words" $out/trouble.txt
}

head -c 1000 $files/map > $files/short_map
expect_trouble 2 "can't load .*damaged" --load $files/short_map 1
expect_trouble 2 "can't read" --load $files/no_map 1
expect_trouble 2 "can't read" --load $files/folder 1
expect_trouble 2 "can't write" --load $files/map --save $files/no_folder/map 1
expect_trouble 1 "couldn't find where it is" --load $files/map 2
expect_trouble 1 "couldn't get home" --go-home --load $files/map 2

for arguments in --load --wrong "1 16" "1 15 12" "1 101 60"; do
  status=0
  $out/scrubber $arguments > $out/report.txt 2> $out/trouble.txt || status=$?
  [ $status = 2 ]
  [ ! -s $out/report.txt ]
  grep -q '^usage: scrubber' $out/trouble.txt
done
