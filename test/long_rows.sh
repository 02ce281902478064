#!/bin/sh
# Runs the C test of 46 m rows with goods on them.
. test/support/setup.sh

$out/tests long-rows
