#!/bin/sh
# Runs the C tests that shove the robot.
. test/support/setup.sh

$out/tests shoves
