# Notes

## Rules that must always hold
1. Each card's weights are whole steps of my scale, and total exactly the batch size.
2. What I weigh out from a card meets every one of my target ranges.
3. The tiles together never use more of a material than is on my shelf.
4. No tile is wasted. I get no more cards than I have tiles, and no card is the same recipe as
   another card or a fired tile, or closer to one than `--apart`.
5. A blend of the grid is counted and charted as promising exactly when it meets my targets,
   whatever else limits the cards.
6. A mistake in my files is pointed out, and never quietly turned into a recipe. So no card is made
   from an analysis that, with any LOI, totals outside 95% to 105%, and no row is lost inside
   another row's cell.
7. If any fired tile is good, each new card is within `--near` of a good one, and no bad tile is
   nearer to it than its nearest good one.
8. What `--csv` prints, `--fired` reads back as exactly the same recipes.
9. No card asks for a weight that's above 0 and under `--trace`. A card that would break another of
   these rules once its traces are left off is dropped, and its tile gets another if there is one.
10. With no fired tiles, `--apart` changes nothing if the cards of `--apart 0` are far enough apart,
    whatever `--trace` is.

## Other rules

### Reading the files
- Weights have at most 3 decimal places, and other numbers 4. All are from 0 to 1,000,000, which
  keeps the arithmetic exact. A number with more places is refused, not rounded.
- An analysis isn't scaled to 100%. A blank oxide is 0, but a blank shelf or price is refused.
- An unknown column, even an empty one with no name, is refused. So are a repeated material and a
  repeated measure. Names match in any case.
- An LF and a CR each count as a line break.
- A note with a sign, an exponent or any other character, such as `-3`, doesn't count as a number.
- A targets file with no rows makes every blend promising.
- A record may have no rows. A tile number may be written as `7.0`. A missing or unknown column is
  reported at the line of the record's header.

### The chemistry
- The estimate of expansion adds up a factor for each oxide, by its share of the fired weight.
- A measure that would divide by zero, such as a unity formula with no melters, meets no target.
- A blend that is within the rounding to picomoles of a limit on moles may fall on either side of it.

### Choosing the cards
- The batch has to be a whole number of scale steps. Powder short of a whole step stays on the shelf,
  and nothing is set aside for spills.
- The grid is never finer than the scale: `--grid` is lowered to the number of steps in a batch.
- "Well-spread" means far apart as recipes, and not far apart in chemistry. Within `--apart`, the
  number of tiles comes first, and then their spread.
- The same files and options always give the same cards, numbered in order of their weights. A run
  is refused if a card's number would pass 1,000,000.
- `--near` does nothing unless a fired tile is good. If it's under `--apart`, no card can be made.
- If leaving traces off makes two cards too close, or overdraws the shelf, the cards that had no
  trace are kept first, and then the others in order of their weights. If a dropped card can't be
  replaced, the cards that had traces are chosen again, and failing that all of them.

### The reason for too few cards
If some blends are promising, the first of these that applies is blamed. It goes by the `--apart`
that was given, even where the cards are those of `--apart 0`.
- The shelf, if it holds back a card that keeps rules 4, 7 and 9. If every such card needs a
  material with under a step on the shelf, the warning says that.
- `--trace`, if a card with a trace keeps rules 4 and 7.
- The fired tiles' results, if a card keeps rule 4.
- `--apart`, if there is a card that repeats no tile, new or fired.
- Otherwise, too few promising blends give different cards.

### The report
- The summary's ranges are right to about one part in a million, so a price of 121001 may show as
  121001.01. A blend that is as close as that to a chart cell's edge may shade the cell next to it.
- The total cost is rounded once, so it may differ by a cent or two from the sum of the lines above.
- The chart is framed around the cards as they were before their traces were left off, and isn't
  widened for fired tiles. A card that falls outside it is listed as not shown.
- On the chart, numbers get their room first, then good tiles, then bad ones.
