#!/bin/sh
# Runs the C tests of routes to a position, from the first heading, or as many as are asked for. It
# runs in the package's folder, beside hosts.sh, so it has a build of its own.
set -e

hosts/c/build.sh dist/routing
for name in $(dist/routing/routes); do
  for run in $(seq 0 $((${1:-1} - 1))); do echo "$name $run"; done
done | xargs -L 1 -P "$(nproc)" dist/routing/routes
