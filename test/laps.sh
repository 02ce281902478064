#!/bin/sh
# Runs the C tests that drive a lap around the shelves.
. test/support/setup.sh

$out/tests laps
