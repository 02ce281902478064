#!/bin/sh
# Runs the C test that drives a lap around stocked shelves.
. test/support/setup.sh

$out/tests stocked-lap
