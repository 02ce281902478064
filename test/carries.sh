#!/bin/sh
# Runs the C tests that carry the robot off.
. test/support/setup.sh

$out/tests carries
