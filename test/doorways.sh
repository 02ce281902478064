#!/bin/sh
# Runs the C tests of closed doorways, from the first two headings, or as many as are asked for. It
# runs in the package's folder, beside hosts.sh, so it has a build of its own.
set -e

hosts/c/build.sh dist/closed_ways
for name in $(dist/closed_ways/doorways); do
  for run in $(seq 0 $((${1:-2} - 1))); do echo "$name $run"; done
done | xargs -L 1 -P "$(nproc)" dist/closed_ways/doorways
