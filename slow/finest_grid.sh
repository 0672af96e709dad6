#!/bin/sh
# Runs the built program, $PROGRAM, on the finest grid. It takes about 20 s on four cores, but many
# minutes in the development build that a plain `stet test --scripts` uses, so it isn't in test/.
set -e
examples=$(dirname "$0")/../examples

report=$("$PROGRAM" "$examples/materials.csv" "$examples/targets.csv" --grid 10000 --step 0.001)
echo "$report" | grep -q ' of 166,766,685,001 blends'
echo "$report" | grep -q 'Tile 30'

# No card can be within 1% of a good tile and 2% from it, and showing that mustn't try every blend.
record=$(mktemp)
trap 'rm "$record"' EXIT
"$PROGRAM" "$examples/materials.csv" "$examples/targets.csv" --csv | sed 's/,,$/,good,/' > "$record"
"$PROGRAM" "$examples/materials.csv" "$examples/targets.csv" --grid 10000 --step 0.001 \
  --fired "$record" --near 1 2>&1 | grep -q 'found 0 of 30 tiles: the rest would be too far'

# Nor must showing that every other card would have a trace.
"$PROGRAM" "$examples/materials.csv" "$examples/targets.csv" --grid 10000 --step 0.001 \
  --trace 25 2>&1 | grep -q 'the rest would need a weight under --trace'
