#!/bin/sh
# Runs the C tests that shove the robot. It runs in the package's folder, beside hosts.sh, so it has
# a build of its own.
set -e

hosts/c/build.sh dist/shoves
dist/shoves/tests shoves
