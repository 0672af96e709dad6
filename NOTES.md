# Notes

## Open questions
- SPEC.md doesn't say how "proportions" are counted. Formers, stiffeners and melters are
  percentages of the moles of those three groups. Boron counts as a former, though some potters
  count it as a melter. Colorants and opacifiers are in none of the groups.
- SPEC.md names no model of expansion. The estimate adds up a factor for each oxide, by its share
  of the fired weight. The factors in src/oxides.stet are the customary ones, but were written
  down with no reference at hand, so a potter should look them over.
- "Well-spread" is taken to mean far apart as recipes, and not far apart in chemistry.
- SPEC.md doesn't say what to do when there can't be as many tiles as were asked for. The command
  prints the cards that it found, says why they are fewer, and exits with 1.

## Rules that must always hold
1. Each card's weights are whole steps of my scale, and total exactly the batch size.
2. What I weigh out from a card meets every one of my target ranges.
3. The tiles together never use more of a material than is on my shelf.
4. No tile is wasted: no two cards are the same, and I get no more cards than I have tiles.
5. A blend of the grid is counted and charted as promising exactly when it meets my targets.
6. A mistake in my files is pointed out, and never quietly turned into a recipe.
