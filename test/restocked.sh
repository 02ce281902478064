#!/bin/sh
# Keeps one map through ten restockings, with one particle on those nights so that it's quick.
. test/support/setup.sh

$out/kept_maps restocked 0 1 | tee $out/report.txt
grep -q '^Sound' $out/report.txt
