#!/bin/sh
# Runs the C tests of what can befall the robot, from the first heading, or as many as are asked
# for.
. test/support/setup.sh

seq 0 $((${1:-1} - 1)) | in_parallel $out/mishaps
