# Notes

## Open questions
- On a tight shelf, should there be fewer tiles that are further apart? The number comes first, so
  with 500 g of silica the example gives 26 tiles whose weights all agree to within 3 g. The other
  way needs a least difference that is worth firing, and SPEC.md gives none.
- SPEC.md doesn't say how "proportions" are counted. Formers, stiffeners and melters are
  percentages of the moles of those three groups. Boron counts as a former, though some potters
  count it as a melter. Colorants and opacifiers are in none of the groups.
- SPEC.md names no model of expansion. The estimate adds up a factor for each oxide, by its share
  of the fired weight. The factors in src/oxides.stet are the customary ones, but were written
  down with no reference at hand, so a potter should look them over.
- "Well-spread" is taken to mean far apart as recipes, and not far apart in chemistry.
- SPEC.md doesn't say what to do when there can't be as many tiles as were asked for. The command
  prints the cards that it found, says why they are fewer, and exits with 1.
- SPEC.md calls for SIMD loops that convert every blend, so src/sweep.stet does, and that is about
  three quarters of the running time. The report only needs it to locate each measure's extremes,
  which the grid's corners would also do. If that method isn't required, the sweep could go.

## Rules that must always hold
1. Each card's weights are whole steps of my scale, and total exactly the batch size.
2. What I weigh out from a card meets every one of my target ranges.
3. The tiles together never use more of a material than is on my shelf.
4. No tile is wasted: no two cards are the same, and I get no more cards than I have tiles.
5. A blend of the grid is counted and charted as promising exactly when it meets my targets.
6. A mistake in my files is pointed out, and never quietly turned into a recipe.
7. No card is made from an analysis that, with any LOI, totals outside 95% to 105%.

## Other rules
- Weights have at most 3 decimal places, and other numbers 4. All are from 0 to 1,000,000, which
  keeps the arithmetic exact. A number with more places is refused, not rounded.
- The batch has to be a whole number of scale steps. Powder short of a whole step stays on the shelf,
  and nothing is set aside for spills.
- An analysis isn't scaled to 100%. A blank oxide is 0, but a blank shelf or price is refused.
- An unknown column, even an empty one with no name, is refused. So are a repeated material and a
  repeated measure. Names match in any case.
- A quoted note may have several lines. But if its first and last lines have the commas to be rows
  of the file, as when two ditto marks (") pair up, the file is refused.
- Each oxide's moles in a gram of a material are rounded down to a picomole, so a blend that is
  within that rounding of a limit on moles may fall on either side of it.
- A measure that would divide by zero, such as a unity formula with no melters, meets no target.
- A targets file with no rows makes every blend promising.
- The grid is never finer than the scale: `--grid` is lowered to the number of steps in a batch.
- If the closest rounding of a blend misses a target, another is used, or else the blend is dropped.
- A blend within about one part in a million of a chart cell's edge may shade the cell next to it.
- The summary's ranges are right to about one part in a million, so a price of 121001 may show
  there as 121001.01.
- The total cost is rounded once, so it may differ by a cent or two from the sum of the lines above.
- The counts and the chart's shading go by the targets alone, whatever is on the shelf.
- It only says that the shelf runs out if what is left won't make another promising blend's card.
  If all the other cards need a material with under a step on the shelf, it says that instead.
- On a tight shelf, having every tile comes before having them far apart.
- The same files and options always give the same cards, numbered in order of their weights.
