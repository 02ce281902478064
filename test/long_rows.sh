#!/bin/sh
# Runs the C test of 46 m rows with goods on them. It runs in the package's folder, beside hosts.sh,
# so it has a build of its own.
set -e

hosts/c/build.sh dist/long_rows
dist/long_rows/tests long-rows
