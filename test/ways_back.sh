#!/bin/sh
# Explores behind a tight doorway and goes home, on runs where the map can close the doorway later. It
# runs in the package's folder, beside hosts.sh, so it has a build of its own.
set -e

hosts/c/build.sh dist/ways_back
{
  echo 0.8 40
  printf '0.9 %s\n' 5 9 13 19 23 37 39
  printf '1.1 %s\n' 1 2
} | xargs -L 1 -P "$(nproc)" dist/ways_back/doorways and-back
