#!/bin/sh
# Runs the demo for whole nights, one on each core. That takes about half an hour on four. Run it from
# the package's folder. Each night's printout is left in dist/nights/.
set -e

if [ $# -gt 0 ]; then
  report="dist/nights/$(echo "$*" | tr ' ' _ | sed 's/^--//').txt"
  dist/scrubber "$@" > "$report" &&
    grep -q ' 0 drawn twice' "$report" &&
    grep -q 'Floor: 100.00% open' "$report" &&
    grep -q '^Lost for 0 scans' "$report" &&
    grep -q 'and stayed 0\.' "$report" &&
    verdict=passed || verdict=FAILED
  printf '%s: scrubber %s\n%s\n' $verdict "$*" "$(sed -n '/^Drove/,$p' "$report")"
  [ $verdict = passed ]
  exit
fi

hosts/c/build.sh
mkdir -p dist/nights
{
  for width in 55 39; do
    for goods in --stocked --random-goods; do
      for seed in $(seq 1 4); do echo "$goods --no-cross-aisles $seed $width 35"; done
    done
  done
  for seed in $(seq 1 8); do echo "--no-cross-aisles $seed 55 35"; done
  for seed in $(seq 1 8); do echo "--stocked $seed 55 35"; done
  for seed in $(seq 9001 9004); do echo "--random-goods $seed 55 35"; done
  for seed in $(seq 1 8); do echo "$seed 55 35"; done
  for seed in $(seq 1 12); do echo "--stocked $seed"; done
  seq 1 6
} | xargs -L 1 -P "$(nproc)" "$0"
echo "All passed."
