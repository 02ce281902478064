#!/bin/sh
# Runs the C tests that have no script of their own.
. test/support/setup.sh

$out/tests
