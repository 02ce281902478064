#!/bin/sh
# Runs the C tests of closed doorways, from the first two headings, or as many as are asked for.
. test/support/setup.sh

run_every_test $out/doorways "${1:-2}"
