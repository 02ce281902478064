#!/bin/sh
# Runs the C test that drives a lap around stocked shelves. It runs in the package's folder, beside
# hosts.sh, so it has a build of its own.
set -e

hosts/c/build.sh dist/stocked_lap
dist/stocked_lap/tests stocked-lap
