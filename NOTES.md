# Notes

## Open questions
- If `--apart` leaves the cards of `--apart 0` as they are, and they're too few, should the reason
  stay too? For now it goes by the `--apart` that was given, like any other run's. So it can blame
  `--apart` where `--apart 0` blames the shelf.

## Rules that must always hold
1. Each card's weights are whole steps of my scale, and total exactly the batch size.
2. What I weigh out from a card meets every one of my target ranges.
3. The tiles together never use more of a material than is on my shelf.
4. No tile is wasted: no two cards are the same, and I get no more cards than I have tiles.
5. A blend of the grid is counted and charted as promising exactly when it meets my targets.
6. A mistake in my files is pointed out, and never quietly turned into a recipe.
7. No card is made from an analysis that, with any LOI, totals outside 95% to 105%.
8. Any two cards differ by at least `--apart` percent of the batch in some material.
9. No new card repeats a fired tile, or is closer to one than `--apart`.
10. If any fired tile is good, each new card is within `--near` of a good one, and no bad tile is
    nearer to it than its nearest good one.
11. What `--csv` prints, `--fired` reads back as exactly the same recipes.
12. No card asks for a weight that's above 0 and under `--trace`.
13. No row of my files is lost inside another row's cell.
14. With no fired tiles, `--apart` changes nothing if the cards of `--apart 0` are far enough apart,
    whatever `--trace` is.
15. A card that would break one of these rules once its traces are left off is dropped, and its tile
    gets another if there is one.

## Other rules
- Boron counts as a former, though some potters count it as a melter. Colorants and opacifiers are
  in none of the three groups.
- The estimate of expansion adds up a factor for each oxide, by its share of the fired weight.
- "Well-spread" means far apart as recipes, from each other and from the fired tiles, and not far
  apart in chemistry.
- The sweep converts every blend, as SPEC.md asks, though the grid's corners would give its ranges.
- Weights have at most 3 decimal places, and other numbers 4. All are from 0 to 1,000,000, which
  keeps the arithmetic exact. A number with more places is refused, not rounded.
- The batch has to be a whole number of scale steps. Powder short of a whole step stays on the shelf,
  and nothing is set aside for spills.
- An analysis isn't scaled to 100%. A blank oxide is 0, but a blank shelf or price is refused.
- An unknown column, even an empty one with no name, is refused. So are a repeated material and a
  repeated measure. Names match in any case.
- A line break, which no cell or heading may hold, is an LF or a CR.
- Each oxide's moles in a gram of a material are rounded down to a picomole, so a blend that is
  within that rounding of a limit on moles may fall on either side of it.
- A measure that would divide by zero, such as a unity formula with no melters, meets no target.
- A targets file with no rows makes every blend promising.
- The grid is never finer than the scale: `--grid` is lowered to the number of steps in a batch.
- If the closest rounding of a blend misses a target, another is used, or else the blend is dropped.
- A blend within about one part in a million of a chart cell's edge may shade the cell next to it.
- The summary's ranges are right to about one part in a million, so a price of 121001 may show
  there as 121001.01.
- The total cost is rounded once, so it may differ by a cent or two from the sum of the lines above.
- The counts and the chart's shading go by the targets alone, whatever else limits the cards.
- A note with a sign, an exponent or any other character, such as `-3`, doesn't count as a number.
- The cards are chosen as if there were no `--trace`. Then each card's traces go to its largest
  weight, or to the first listed of two that tie. A fired tile keeps its traces.
- `--trace` is a quarter of the batch at most, so a card's largest weight is never a trace.
- If that makes two cards too close, or overdraws the shelf, cards that had no trace are kept first,
  and then the others in order of their weights.
- If a dropped card can't be replaced, the cards that had traces are chosen again, and failing that
  all of them, but only where that gives more tiles.
- It only stops short if no promising blend's card, as it's rounded, keeps rules 8 to 10 and 12, and
  is within what is left on the shelf.
- It only blames the shelf for holding back a card that keeps those rules. If every such card needs
  a material with under a step on the shelf, it says that.
- Otherwise it blames `--trace`, if a card with a trace keeps rules 8 to 10.
- Otherwise it blames rule 10, if a card is far enough from every tile, new or fired. Otherwise it
  blames `--apart`, if there is a card that doesn't repeat one of those tiles.
- Within `--apart`, the number of tiles comes first, and then their spread.
- Rule 14 goes by the cards once their traces are off. Where it applies, the whole report is that of
  `--apart 0`, even if the same `--apart` would have given other cards with no `--trace`.
- The same files and options always give the same cards, numbered in order of their weights.
- Tile numbers stop at 1,000,000, and a run is refused if a new card would pass that.
- A record may have no rows. A tile number may be written as `7.0`. A missing or unknown column is
  reported at the line of the record's header.
- `--near` does nothing unless a fired tile is good. If it's under `--apart`, no card can be made.
- The chart isn't widened for fired tiles. Numbers get their room first, then good tiles, then bad
  ones, and a mark that has no room is left out.
- The chart is framed as it would be with no `--trace`, so that its shading stays the same. A card
  that falls outside it is listed as not shown.
