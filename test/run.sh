#!/bin/sh
# Runs the built program, $PROGRAM, on the example in README.md.
set -e
examples=$(dirname "$0")/../examples

"$PROGRAM" "$examples/materials.csv" > out
grep -q Feldspar out
