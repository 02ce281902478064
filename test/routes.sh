#!/bin/sh
# Runs the C tests of routes to a position, from the first heading, or as many as are asked for.
. test/support/setup.sh

run_every_test $out/routes "${1:-1}"
