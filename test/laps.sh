#!/bin/sh
# Runs the C tests that drive a lap around the shelves. It runs in the package's folder, beside
# hosts.sh, so it has a build of its own.
set -e

hosts/c/build.sh dist/laps
dist/laps/tests laps
