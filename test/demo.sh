#!/bin/sh
# Runs the demo in its smallest store.
. test/support/setup.sh

# The files that the demo is given are made afresh, so what exists doesn't depend on earlier runs.
files=$out/files
rm -rf $files
mkdir $files $files/folder

for goods in "" --stocked; do
  $out/scrubber $goods --save $files/map 1 16 12 > $out/report.txt
  grep -q '^The map is finished' $out/report.txt
  grep -q ' 0 drawn twice' $out/report.txt
  grep -q '^Lost for 0 scans' $out/report.txt

  # The robot sees into the closet, which is from (12, 9.8) to (16, 12).
  grep -q '^Cut off: ' $out/report.txt
  awk -F '[(,)]' '/^Cut off: / && !($3 > 12 && $3 < 16 && $4 > 9.8 && $4 < 12) { exit 1 }' $out/report.txt
done

# Takes the whole message for standard error, and the options. The message ends with the reason, so a
# case can't pass by meeting some other trouble than the one that it's for.
expect_file_error() {
  message=$1 status=0
  shift
  $out/scrubber "$@" 1 16 12 > $out/report.txt 2> $out/trouble.txt || status=$?
  echo "scrubber: $message" | diff - $out/trouble.txt
  [ $status = 2 ]
}

# A map is only called damaged if it was read.
head -c 1000 $files/map > $files/short_map
: > $files/empty_map
for map in $files/short_map $files/empty_map; do
  expect_file_error "can't load $map: it's damaged, or isn't a saved map" --load $map
done
expect_file_error "can't read $files/no_map: No such file or directory" --load $files/no_map
expect_file_error "can't read $files/folder: Is a directory" --load $files/folder

expect_file_error "can't write $files/folder: Is a directory" --save $files/folder
expect_file_error "can't write $files/no_folder/map: No such file or directory" \
  --load $files/map --save $files/no_folder/map

# Takes the exit code, words that should be printed, and the options.
expect_trouble() {
  code=$1 words=$2 status=0
  shift 2
  $out/scrubber "$@" 16 12 > $out/trouble.txt 2>&1 || status=$?
  [ $status = "$code" ] && grep -q "$words" $out/trouble.txt
}

expect_trouble 1 "couldn't find where it is" --load $files/map 2
expect_trouble 1 "couldn't get home" --go-home --load $files/map 2

for arguments in --load --wrong "1 16" "1 15 12" "1 101 60"; do
  status=0
  $out/scrubber $arguments > $out/report.txt 2> $out/trouble.txt || status=$?
  [ $status = 2 ]
  [ ! -s $out/report.txt ]
  grep -q '^usage: scrubber' $out/trouble.txt
done
