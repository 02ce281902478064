#!/bin/sh
# Runs the C tests that have no script of their own. It runs in the package's folder.
set -e

hosts/c/build.sh
dist/tests
