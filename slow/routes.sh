#!/bin/sh
# Runs the C tests of routes to a position from 8 headings. That takes about 3 minutes on four cores.
# Run it from the package's folder.
set -e

test/routes.sh 8
echo "All passed."
