#!/bin/sh
# Runs the demo for whole nights, one on each core. That takes about half an hour on four. Run it from
# the package's folder. Each night's printout is left in dist/nights/.
set -e

# Of the 16 nights with 46 m rows, this many may have doubled walls or misplaced floor.
most_misdrawn=4
misdrawn=dist/nights/misdrawn.list

has_46_m_rows() {
  case "$*" in
    *--no-cross-aisles*' 55 35') true ;;
    *) false ;;
  esac
}

if [ $# -gt 0 ]; then
  report="dist/nights/$(echo "$*" | tr ' ' _ | sed 's/^--//').txt"
  if ! { dist/scrubber "$@" > "$report" && grep -q '^Lost for 0 scans' "$report" && grep -q 'and stayed 0\.' "$report"; }; then
    verdict=FAILED
  elif grep -q ' 0 drawn twice' "$report" && grep -q 'Floor: 100.00% open' "$report"; then
    verdict=passed
  elif has_46_m_rows "$@"; then
    verdict=misdrawn
    echo "scrubber $*" >> $misdrawn
  else
    verdict=FAILED
  fi
  printf '%s: scrubber %s\n%s\n' $verdict "$*" "$(sed -n '/^Drove/,$p' "$report")"
  [ $verdict != FAILED ]
  exit
fi

hosts/c/build.sh
mkdir -p dist/nights
: > $misdrawn
has_failed=false
{
  for width in 55 39; do
    for goods in --stocked --random-goods; do
      for seed in $(seq 1 4); do echo "$goods --no-cross-aisles $seed $width 35"; done
    done
  done
  for seed in $(seq 1 8); do echo "--no-cross-aisles $seed 55 35"; done
  for seed in $(seq 1 8); do echo "--stocked $seed 55 35"; done
  for seed in $(seq 9001 9004); do echo "--random-goods $seed 55 35"; done
  for seed in $(seq 1 8); do echo "$seed 55 35"; done
  for seed in $(seq 1 12); do echo "--stocked $seed"; done
  seq 1 6
} | xargs -L 1 -P "$(nproc)" "$0" || has_failed=true

count=$(($(wc -l < $misdrawn)))
echo "Nights with 46 m rows that have doubled walls or misplaced floor: $count, and $most_misdrawn are allowed."
cat $misdrawn
if $has_failed || [ $count -gt $most_misdrawn ]; then
  echo "FAILED."
  exit 1
fi
echo "All passed."
