#!/bin/sh
# Runs the C tests of what can befall the robot from 8 headings. That takes about 3 minutes on four
# cores. Run it from the package's folder.
set -e

test/mishaps.sh 8
echo "All passed."
