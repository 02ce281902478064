#!/bin/sh
# Runs the C tests of saving, loading and placing, from the first heading, or as many as are asked
# for.
. test/support/setup.sh

run_every_test $out/kept_maps "${1:-1}"
