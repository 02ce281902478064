#!/bin/sh
# Keeps one map through ten restockings, with one particle on those nights so that it's quick. It runs
# in the package's folder, beside hosts.sh, so it has a build of its own.
set -e

hosts/c/build.sh dist/restocked
dist/restocked/kept_maps restocked 0 1 | tee dist/restocked/report.txt
grep -q '^Sound' dist/restocked/report.txt
