#!/bin/sh
# Runs the C tests of what can befall the robot, from the first heading, or as many as are asked for.
# It runs in the package's folder, beside hosts.sh, so it has a build of its own.
set -e

hosts/c/build.sh dist/befalling
seq 0 $((${1:-1} - 1)) | xargs -L 1 -P "$(nproc)" dist/befalling/mishaps
