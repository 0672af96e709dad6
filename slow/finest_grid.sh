#!/bin/sh
# Runs the built program, $PROGRAM, on the finest grid. It takes over a minute on four cores, and far
# longer in the development build that a plain `stet test --scripts` uses, so it isn't in test/.
set -e
examples=$(dirname "$0")/../examples

start=$(date +%s)
report=$("$PROGRAM" "$examples/materials.csv" "$examples/targets.csv" --grid 10000 --step 0.001)
usual=$(($(date +%s) - start + 1))
echo "$report" | grep -q ' of 166,766,685,001 blends'
echo "$report" | grep -q 'Tile 30'

# No card can be within 1% of a good tile and 2% from it, and showing that mustn't try every blend.
record=$(mktemp)
trap 'rm "$record"' EXIT
"$PROGRAM" "$examples/materials.csv" "$examples/targets.csv" --csv | sed 's/,,$/,good,/' > "$record"
"$PROGRAM" "$examples/materials.csv" "$examples/targets.csv" --grid 10000 --step 0.001 \
  --fired "$record" --near 1 2>&1 | grep -q 'found 0 of 30 tiles: the rest would be too far'

# Nor must showing that every other card would have a trace.
"$PROGRAM" "$examples/materials.csv" "$examples/targets.csv" --grid 10000 --step 0.001 \
  --trace 25 2>&1 | grep -q 'the rest would need a weight under --trace'

# Nor must a second firing on a short shelf, with a batch whose steps the grid doesn't divide. It may
# take three times as long as the first firing did.
shelf=$(mktemp)
trap 'rm "$record" "$shelf"' EXIT
"$PROGRAM" "$examples/materials.csv" "$examples/targets.csv" --csv \
  | awk -F, -v OFS=, 'NR > 1 { $7 = $1 == 16 || $1 == 22 ? "good" : "bad" } 1' > "$record"
awk -F, -v OFS=, 'NR > 1 { split("1000 1000 300 200", grams, " "); $2 = grams[NR - 1] } 1' \
  "$examples/materials.csv" > "$shelf"
timeout $((3 * usual)) "$PROGRAM" "$shelf" "$examples/targets.csv" --grid 10000 --step 0.01 \
  --fired "$record" --batch 120 2>&1 | grep -q 'found 12 of 30 tiles'
