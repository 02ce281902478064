#!/bin/sh
# Runs the C tests of closed doorways from all 12 headings. That takes a few minutes on four cores.
# Run it from the package's folder.
set -e

test/doorways.sh 12
echo "All passed."
