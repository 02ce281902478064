#!/bin/sh
# Runs the C tests of closed doorways, side by side. It runs in the package's folder, beside
# hosts.sh, so it has a build of its own.
set -e

hosts/c/build.sh dist/doorways_build
echo left-early left-unseen | xargs -n 1 -P "$(nproc)" dist/doorways_build/doorways
