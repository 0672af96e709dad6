#!/bin/sh
# Runs the built program, $PROGRAM, on the finest grid. It takes about 6 s on four cores, but many
# minutes in the development build that a plain `stet test --scripts` uses, so it isn't in test/.
set -e
examples=$(dirname "$0")/../examples

report=$("$PROGRAM" "$examples/materials.csv" "$examples/targets.csv" --grid 10000 --step 0.001)
echo "$report" | grep -q ' of 166,766,685,001 blends'
echo "$report" | grep -q 'Tile 30'
