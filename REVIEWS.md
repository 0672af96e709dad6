# Reviews

## 2027-01-09, of 023288e
Two small bugs, both with `--trace`. No card that I saw broke a rule that must always hold, and
nothing panicked or hung. Below, "the example" is `examples/materials.csv examples/targets.csv`.

### What I tried
- About 10,000 made-up classrooms, mixing short shelves, coarse scales, fired tiles, `--apart`,
  `--near` and `--trace`, with every card checked in exact fractions. For the 8,600 on small grids,
  I also checked the count of promising blends, that no other card had room, and the reason given,
  by trying every blend.
- The summary's ranges for 14,000 more, with odd powders: all colorant, all LOI, or with no melter.
- Ditto marks, line endings, a byte order mark, repeated columns and rows, odd numbers and names,
  a record given twice, piped in, cut short or written over itself, and a full disk.
- A good and a bad tile with the same recipe, a good one ringed by bad ones, targets with no width,
  the largest `--trace`, and the finest grid.

### Bugs
**1. It advises a smaller batch where no smaller batch gives another tile.**
- Input: the example with `--trace 22`.
- It did: "found 26 of 30 tiles: the shelf runs out. A smaller --batch would go further". I tried
  every smaller batch that it accepts, from 88 to 99.9 g. None gives more than 26, and most give
  fewer: `--batch 90` gives 14. With `--trace 25 --apart 0` it gives the same advice, and then
  refuses every smaller batch with exit 2.
- Right: blame the shelf without that advice. The message states something false, and following it
  loses tiles. The same advice was mended before for a powder that had run out. I only saw this with
  a `--trace` of a fifth of the batch or more.

**2. `--apart` changes cards that were already far enough apart.**
- Input: the example with `--trace 8 --csv`, with `--apart 0` and then with the default of 2.
- It did: with `--apart 0`, any two of the thirty cards differ by 5 g or more. Yet the default changes
  tile 3 from 8.0, 35.8, 24.0, 32.2 to 8.0, 35.9, 23.9, 32.2, and tile 4 from 8.0, 39.4, 26.8, 25.8 to
  8.0, 39.5, 26.8, 25.7.
- Right: the same cards both times. NOTES.md says "With no fired tiles, `--apart` changes nothing if
  the cards that `--apart 0` gives are already far enough apart". Both sets are sound, so the harm is
  slight.

### For the owner to decide
These are known gaps, or could be what you want. Each could still cost a firing.
- **A decimal comma can still change a target, with no warning.** Under `measure,min,max,notes`,
  `cost,3,40,` is read as 3 to 40, as README.md says. `cost,,3,40 at most` is read as 3 or less.
- **A slip that leaves an analysis within 95% to 105% is used.** With the example's feldspar given
  0.3 of Na2O for 3.0, it prints thirty cards and exits with 0.
- **A record that has lost its last rows is taken as whole.** With 19 of 30 rows, the new cards are
  numbered from 20, so eleven numbers are used again. The only sign is the report's "Fired: 19 tiles".
- **A tight shelf can give fewer tiles than it has room for.** Give the example 150 g of feldspar,
  150 g of whiting and 550 g of kaolin. `--tiles 12 --trace 10 --apart 10` gives 6 tiles and blames
  the shelf, but the stricter `--apart 11` gives 7.
- **Keeping the cards that had no trace can crowd the rest.** The example with
  `--trace 18 --apart 0` has two cards within 0.4 g, though the default `--apart` finds thirty that
  differ by 2.1 g or more.
- **`--trace` with `--fired` can take longer than README.md's times.** Take the example's thirty
  tiles, with 10, 16 and 26 good and the rest bad. `--trace 20 --step 0.01 --grid 10000` then took
  25 s, against "up to 13 s". One made-up classroom with 38 fired tiles took 6 s on the default grid,
  and 2.6 s without `--trace`.

## 2027-01-09, a second look, of b2a5b01
Two more bugs, and neither needs `--trace`. No card that I saw broke a rule about the targets as they
were read, or about fired tiles, and nothing panicked.

### What I tried
- The chart of 850 made-up classrooms on small grids, against one worked out apart from the program:
  each cell's shading, the ticks, the tiles' numbers, the `+` and `x` marks, and "Not shown".
- About 280 terms of up to seven firings on the default grid, changing the batch and scale each time.
- About 900 short shelves on the default grid, to see whether another `--tiles`, a stricter `--apart`
  or the advice that's printed gives more tiles. The spread of 250 second firings of the example.
- 9,000 runs at the limits, with from one to a billion steps in a batch and fired batches from 1 mg
  to a tonne. The times of about 5,000 more, with good and bad tiles close together, and with
  batches that the grid doesn't divide.
- One core against four, and AVX2 against AVX-512, which gave the same reports.
- Other encodings and separators, odd options, and names in other scripts or full of commas and
  quotes, through `--csv` and back.

### Bugs
**1. A second firing takes minutes on the finest grid, with a 120 g batch and a short shelf.**
- Input: save the example's `--csv`, and mark tiles 16 and 22 good and the rest bad. Then put 1000 g
  of feldspar, 1000 g of silica, 300 g of whiting and 200 g of kaolin on the shelf, and run with
  `--fired first.csv --batch 120 --step 0.01 --grid 10000`.
- It did: took 336 s on four cores, with nothing printed meanwhile, to find 12 tiles.
- Right: seconds. README.md says that with `--fired` "The finest grid took 6 to 18 s". The same run
  takes 25 s with `--batch 100`, and `--grid 6000` finds 12 tiles in 8 s.
- It shows on the default grid too. Take the example's powders with no targets, and mark tiles 11
  and 13 of that `--csv` good and the rest bad. With 1000, 200, 100 and 5000 g on the shelf,
  `--fired first.csv --batch 120` takes 4 s, and 12 s with `--trace 2`. README.md gives 0.2 s for a
  run that stops short. With `--step 0.01 --grid 10000` it takes 191 s, against 10 s for `--batch 100`.

**2. On a coarse scale, it advises a smaller batch where every smaller batch is no better.**
This is the same false advice as the last review's first bug, but with no `--trace`.
- Input: the example with `--step 1`, and its last target changed to `Kaolin %,23,23,`.
- It did: "found 26 of 30 tiles: the shelf runs out. A smaller --batch would go further". Each of the
  99 smaller batches gives no tile at all.
- It needn't be a target with no width. Give the example 200 g of feldspar, and run with `--step 5`.
  It finds 16 tiles and gives that advice, but no smaller batch gives more than 15. I also saw it
  with `--batch 50 --step 0.5` in three made-up classrooms that had only ordinary ranges.
- Right: blame the shelf without that advice, since it's false, and following it loses tiles.

### For the owner to decide
- **Two ditto marks can still hide targets, if a comma is missing before the second.** In the
  example's targets, write the melters row as `melters,16,25,"` and the cost row as `cost,,3.40"`.
  The expansion and cost targets are read as part of a note. It exits with 0, and the cards'
  expansions run from 5.58 to 8.31, where 6.2 to 7.4 was asked for. That is what NOTES.md says of
  quoted notes, but it goes against rule 6.
- **A result typed at the end of a record's row is ignored.** Each row ends in `,,`, so adding `good`
  there in a text editor makes it a note. The next cards are then chosen as if that tile had no
  result. The report's count of good tiles is the only sign, and `--csv` gives none.
- **Asking for more tiles can give fewer.** In 5 of the 900 short shelves, a smaller `--tiles` gave
  one or two more cards than the default of 30 did, such as 17 against 15. README.md allows that.
