#!/bin/sh
# Runs the built program, $PROGRAM, on the finest grid. It takes about a minute on four cores.
set -e
examples=$(dirname "$0")/../examples

report=$("$PROGRAM" "$examples/materials.csv" "$examples/targets.csv" --grid 10000 --step 0.001)
echo "$report" | grep -q ' of 166,766,685,001 blends'
echo "$report" | grep -q 'Tile 30'
