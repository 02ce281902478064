#!/bin/sh
# Explores behind a tight doorway and goes home, on runs where the map can close the doorway later.
. test/support/setup.sh

{
  echo 0.8 40
  printf '0.9 %s\n' 5 9 13 19 23 37 39
  printf '1.1 %s\n' 1 2
} | in_parallel $out/doorways and-back
