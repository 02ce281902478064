#!/bin/sh
# Runs the C tests that carry the robot off. It runs in the package's folder, beside hosts.sh, so it
# has a build of its own.
set -e

hosts/c/build.sh dist/carries
dist/carries/tests carries
