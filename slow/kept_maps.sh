#!/bin/sh
# Runs the C tests of saving, loading and placing from 8 headings. That takes about 6 minutes on four
# cores. Run it from the package's folder.
set -e

test/kept_maps.sh 8
echo "All passed."
