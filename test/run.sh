#!/bin/sh
# Runs the built program, $PROGRAM, on the example in README.md.
set -e
examples=$(dirname "$0")/../examples

"$PROGRAM" "$examples/materials.csv" "$examples/targets.csv" > out
grep -q "Tile 30" out
