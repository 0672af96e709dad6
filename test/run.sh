#!/bin/sh
# Runs the built program, $PROGRAM, on the example in README.md, and then at the extremes.
set -e
examples=$(dirname "$0")/../examples

# Takes the exit code, the number of cards, and then the program's arguments.
expect_cards() {
  wanted="exit code $1 and $2 cards"
  shift 2
  code=0
  "$PROGRAM" "$@" > out 2> err || code=$?
  got="exit code $code and $(grep -o '─ Tile ' out | wc -l | tr -d ' ') cards"
  [ "$got" = "$wanted" ] || { echo "$*: expected $wanted, but got $got: $(cat err)"; exit 1; }
}

expect_cards 0 30 "$examples/materials.csv" "$examples/targets.csv"
grep -q '^Promising: 4,480,881 of 167,668,501 blends' out

# The example's record is the one that --csv prints, with its last two columns filled in.
"$PROGRAM" "$examples/materials.csv" "$examples/targets.csv" --csv | cut -d, -f1-6 > printed.csv
cut -d, -f1-6 "$examples/first_firing.csv" | cmp - printed.csv
expect_cards 0 12 "$examples/materials.csv" "$examples/targets.csv" \
  --fired "$examples/first_firing.csv" --tiles 12
grep -q '─ Tile 31 ' out

# The shelf has 3,900 g in all.
expect_cards 1 39 "$examples/materials.csv" "$examples/targets.csv" --tiles 9223372036854775807 \
  --apart 0

sed 's/^Silica,1000/Silica,500/' "$examples/materials.csv" > tight.csv
expect_cards 1 23 tight.csv "$examples/targets.csv"
expect_cards 1 26 tight.csv "$examples/targets.csv" --apart 0

awk -F, -v OFS=, 'NR > 1 { $2 = 1000000; $3 = 1000000 } 1' "$examples/materials.csv" > huge.csv
printf 'measure,min,max\ncost,1000000,1000000\nSiO2:Al2O3,0.0001,1000000\n' > wide.csv
expect_cards 0 3 huge.csv wide.csv --tiles 3 --batch 1000000 --step 0.001
expect_cards 1 3 huge.csv wide.csv --batch 1000000 --step 0.001 --apart 100
expect_cards 0 1000 huge.csv wide.csv --tiles 1000
expect_cards 0 30 huge.csv wide.csv --grid 2000 --step 0.001
grep -q ' of 1,337,337,001 blends' out

# A thousand fired tiles, of which a quarter are good, and then a thousand more.
awk -F, -v OFS=, 'NR > 1 { $2 = 1000000 } 1' "$examples/materials.csv" > plenty.csv
"$PROGRAM" plenty.csv "$examples/targets.csv" --csv --tiles 1000 --apart 0 \
  | awk -F, -v OFS=, 'NR > 1 { $7 = NR % 4 ? "bad" : "good" } 1' > many.csv
expect_cards 0 1000 plenty.csv "$examples/targets.csv" --fired many.csv --tiles 1000 --apart 0.5
grep -q '─ Tile 2000 ' out

# The largest batch, fired and new, on the finest scale.
"$PROGRAM" huge.csv wide.csv --csv --tiles 3 --batch 1000000 --step 0.001 \
  | awk -F, -v OFS=, 'NR > 1 { $7 = NR == 2 ? "good" : "bad" } 1' > heavy.csv
expect_cards 0 1 huge.csv wide.csv --fired heavy.csv --tiles 1 --batch 999999.999 --step 0.001 \
  --near 100

# The largest traces, on the largest batch, with many tiles, and after many fired ones.
expect_cards 0 3 huge.csv wide.csv --tiles 3 --batch 1000000 --step 0.001 --trace 250000
expect_cards 0 1000 plenty.csv "$examples/targets.csv" --tiles 1000 --apart 0.5 --trace 15
expect_cards 0 1000 plenty.csv "$examples/targets.csv" --fired many.csv --tiles 1000 --apart 0.5 \
  --trace 10
expect_cards 1 11 "$examples/materials.csv" "$examples/targets.csv" --trace 25
grep -q 'the rest would need a weight under --trace' err
expect_cards 1 26 "$examples/materials.csv" "$examples/targets.csv" --trace 22
grep -q 'the shelf runs out$' err

# Output that is lost gives 3, even if there were too few cards as well.
for tiles in 3 99; do
  code=0
  "$PROGRAM" "$examples/materials.csv" "$examples/targets.csv" --grid 20 --tiles $tiles \
    >&- 2> err || code=$?
  [ $code = 3 ] || { echo "expected exit code 3 for lost output, but got $code"; exit 1; }
  grep -q '^glaze-tiles: the output is incomplete' err
done
