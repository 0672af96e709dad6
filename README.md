# glaze-tiles

Works out the chemistry of every blend of four powders on a dense grid, charts the blends that meet
your target ranges, and prints weighing cards for a varied set that your shelf can supply.

    stet build -o tmp/glaze-tiles
    tmp/glaze-tiles examples/materials.csv examples/targets.csv
    tmp/glaze-tiles examples/materials.csv examples/targets.csv --tiles 12 --batch 250 --step 0.5

| Option | Default | |
|-|-|-|
| `--tiles N` | 30 | How many tiles there is room for |
| `--batch GRAMS` | 100 | The dry weight for each tile |
| `--step GRAMS` | 0.1 | The smallest step that the scale shows |
| `--grid N` | 1000 | Try blends in steps of 1/N of the batch, for N up to 10000 |
| `--apart PERCENT` | 2 | Any two cards differ in some material by at least this much of the batch, from 0 to 100 |
| `--csv` | | Print the cards as a record to fill in, in place of the report |
| `--fired FILE` | | The record of an earlier firing. Give it once for each |
| `--near PERCENT` | 5 | If any fired tile is good, each card is within this much of one, from 0 to 100 |
| `--trace GRAMS` | 0 | Leave a weight under this off its card, up to a quarter of the batch |

It prints how many blends meet each target, a chart of stiffeners against melters with the tiles
numbered on it, the cards, and what is left on the shelf. The first example's cards begin:

    ┌─ Tile 1 ────────────────────┐ ┌─ Tile 2 ────────────────────┐
    │                add    total │ │                add    total │
    │ ☐ Feldspar   0.0 g    0.0 g │ │ ☐ Feldspar   0.2 g    0.2 g │
    │ ☐ Silica    45.6 g   45.6 g │ │ ☐ Silica    37.1 g   37.3 g │
    │ ☐ Whiting   32.3 g   77.9 g │ │ ☐ Whiting   31.7 g   69.0 g │
    │ ☐ Kaolin    22.1 g  100.0 g │ │ ☐ Kaolin    31.0 g  100.0 g │
    │                             │ │                             │
    │ formers     69.45  mol %    │ │ formers     66.25  mol %    │
    │ stiffeners   6.12  mol %    │ │ stiffeners   8.88  mol %    │
    │ melters     24.43  mol %    │ │ melters     24.88  mol %    │
    │ expansion    6.31  ppm/°C   │ │ expansion    6.46  ppm/°C   │
    │ cost         2.62  per kg   │ │ cost         2.69  per kg   │
    └─────────────────────────────┘ └─────────────────────────────┘

It exits with 0 if every tile has a card, 1 if it found fewer (it prints those, and says why), 2 for
a mistake in a file or an option, and 3 if the output couldn't be written. A pipe that closes early,
as with `| head`, ends it quietly with 141, as it does other commands.

The times in this file are for four Xeon cores with AVX-512. Some processors are three times as
fast, and with only AVX2 it takes about three times as long. The default grid's 168 million blends
take about 20 ms, or 40 ms on a short shelf, and the finest grid's 167 billion about 20 s. If most
blends are promising, or a measure is the same for every blend, as with four equal prices, the
finest grid can take a minute. slow/afternoon.py times forty typical runs.

You get fewer tiles rather than two that are closer than `--apart`. With 500 g of silica, the
example gives 23 that differ by 2 g or more, where `--apart 0` gives 26 that are nearly alike. When
the shelf runs out, a smaller batch often helps, though not always.

If the first choice of cards has two too close, choosing again usually takes about 0.1 s on the
default grid, and up to about 1 s. On the finest grid, or with thousands of tiles, it adds seconds.

## Traces
A weight that's above 0 and under `--trace` is left off its card, and added to the card's largest
weight, or to the first listed of two that tie. With `--trace 1`, tile 2 above becomes 0.0, 37.3,
31.7 and 31.0 g, and so is now tile 1. The other recipes stay as they were. All that's printed about
the cards goes by the new weights. The counts, the chart's shading and the fired tiles don't change.

Without its traces, a card might miss a target, overdraw the shelf, come too close to another tile
or stray from a good one. Such a card is dropped, and its tile gets another that has no trace. If
there's no room for one, more of the cards are chosen again, but only where that gives more tiles.
You get fewer tiles rather than a trace: with `--trace 25`, the example gives 11.

With no fired tiles, all this is first tried with `--apart 0`. If those cards end up far enough
apart, they're the ones you get, with their chart, even where the same `--apart` would choose others
with no `--trace`.

Replacing cards takes up to about 1 s on the default grid, or 2 s with thousands of tiles. On the
finest grid it adds up to about 10 s.

## Materials and targets
Both are CSV, and may have a `notes` column. Start from the ones in examples/.

Each row is one line: no cell or heading may hold a line break, here or in a record. A note of
several lines is refused, since it can't be told from rows that two ditto marks (") have swallowed.

Write decimals with a point. A note that is only a number is refused, since it may come from a
decimal comma, as in `cost,,3,40`. Not every decimal comma can be noticed: under
`measure,min,max,notes`, the row `cost,3,40,` is read as from 3 to 40.

**Materials** has four rows, with `name`, `shelf_g`, `price_per_kg`, and a column for each oxide in
percent of the unfired weight. `LOI` is the loss on ignition, and counts as 0 if it's blank or
missing. With it, each analysis has to total from 95% to 105%, so whiting has to give its LOI. A
slip that leaves the total in that range isn't noticed. The oxides are:
- formers: SiO2, B2O3, P2O5
- stiffeners: Al2O3
- melters: Li2O, Na2O, K2O, MgO, CaO, SrO, BaO, ZnO, PbO
- others: TiO2, ZrO2, SnO2, Fe2O3, MnO, Cr2O3, CoO, NiO, CuO

**Targets** has `measure`, `min` and `max`. Both ends count as inside, and either may be blank.

| Measure | Meaning |
|-|-|
| `formers`, `stiffeners`, `melters` | Percent of the moles of those three groups |
| `expansion` | A rough estimate in parts per million for each °C, best used to compare blends |
| `cost` | For a kilogram of the blend |
| An oxide, such as `SiO2` | Moles for each mole of melters, as in a unity formula |
| Two oxides, such as `SiO2:Al2O3` | The ratio of their moles |
| A material and `%`, such as `Kaolin %` | Percent of the batch |

The factors behind `expansion` weren't checked against a reference.
Meeting the targets doesn't make a glaze safe for food.

## The next firing
    tmp/glaze-tiles examples/materials.csv examples/targets.csv --csv > first.csv
    tmp/glaze-tiles examples/materials.csv examples/targets.csv --fired first.csv --tiles 12

`--csv` prints the same cards as the report, with the same exit code and warning. Save each firing's
record under a new name. Then fill in each `result` as `good` or `bad`, or leave it blank:

    tile,batch_g,Feldspar,Silica,Whiting,Kaolin,result,notes
    1,100.0,0.0,45.6,32.3,22.1,bad,dry
    2,100.0,0.2,37.1,31.7,31.0,,

The columns may come in any order, and `notes` is optional. Each row's weights have to total its
`batch_g`, and no tile number may be used twice in the records or be over 1,000,000. With either
option, no material may be named `tile`, `batch_g`, `result` or `notes`. A record that has lost its
last rows is taken as whole, so their numbers are used again.

A row is refused if its result is blank and its note is only `good` or `bad`, in any case, since
that word belongs under `result`. A longer note, such as `good colour`, isn't taken for a result.

A fired tile needn't suit today's targets, batch, scale or grid, and takes nothing from the shelf.
The distance between two tiles is the largest difference in any one material's percentage of its own
batch. The new cards are numbered on from the highest fired number, and:
- Each is at least `--apart` from every fired tile, and is never the same recipe.
- If any tile is good, each is within `--near` of a good one, and no bad tile is nearer than its
  nearest good one. A tie is allowed in both.
- They're spread out from the fired tiles as well as from each other. The number of tiles comes
  first, so on a tight shelf they may all be near the one good tile that spares it most.

The report counts the fired tiles, each card names its nearest good one, and the chart marks good
tiles `+` and bad ones `x` where there's room.

After thirty tiles, a run takes about 20 ms. If it stops short, it takes about 0.3 s and up to about
1 s, on any batch, and with or without `--trace`. On the finest grid, such runs took 18 to 25 s,
nearly all of which a first firing takes too, or about a minute if most blends were promising. With
a thousand fired tiles and `--trace`, a run took 4 s, or 45 s on the finest grid.

## What's proved, and what isn't
The proofs are about runs that finish. They don't rule out a crash, and they assume Stet's libraries.
They start from the analyses, stocks, targets and fired tiles as they were read. That those are the
ones in your files is only tested.

**Proved**
- **The chemistry.** Each measure of a blend is what the table above says, and whether it meets a
  target is worked out exactly. The one rounding is of each oxide's moles in a gram, down to a
  picomole. The molar masses and expansion factors are taken as given.
- **The counts.** On any grid, the number of promising blends, and the number that meet each target,
  are what testing one blend at a time would give. Printing them is only tested, as is the chart.
- **Rounding.** Rounding a blend to your scale gives a card that totals the batch and meets every
  target, and moves each weight by less than a step. It only drops a blend if there's no such card.
- **Moving traces.** The step that leaves a card's traces off adds them to its largest weight, or
  the first of two that tie, and changes nothing else. That the printed cards are the usual ones
  after that step is only tested.
- **The grams.** These are written exactly: each weight and running total on a card, each weight and
  batch that `--csv` prints, and each material's grams on the shelf, used and left. Putting each on
  the right card, row and column is only tested.
- **Mistakes.** Each analysis that's used totals from 95% to 105%, with its LOI. Each row that's
  read from the targets file becomes a target with that row's min and max. A cell that should be a
  number and isn't one stops the run. That is proved for the materials and the targets, and only
  tested for a record.
- **Records.** If a record is accepted, each row that's read from it becomes a fired tile with that
  row's batch and weights, which total the batch. That any mistake in a record stops the run is only
  tested.
- **Failing.** No report is printed after a refusal, and the exit code isn't 0 if the report
  couldn't be written.

**Checked on every run, by proved code** (src/tray.stet). The search that chooses the cards isn't
proved, so each card is checked before any is printed. The check is proved to pass a card exactly
when it keeps the rules below. If the search chose a bad one, the program would stop with no cards.
- **The cards.** Each totals the batch that you asked for, in whole steps, and meets every target by
  the chemistry above. No two are the same, and any two differ by at least `--apart` percent of the
  batch in some material. There are no more cards than tiles, and together they fit the shelf.
- **Traces.** No card asks for a weight that's above 0 and under `--trace`.
- **The fired tiles.** No card is the recipe of a fired tile, or closer to one than `--apart`. If
  any is good, each card is within `--near` of a good one, and no bad one is nearer than that. The
  distances are exact.

**Only tested**
- Splitting the files into rows, reading numbers and names, and finding the other mistakes in them,
  such as a note that is only a number. That no row is lost inside another row's cell. Reading a
  record's tile numbers and results, and refusing a result that's typed in the notes.
- That `--fired` reads back just the recipes that `--csv` printed.
- The molar masses, against atomic weights. The expansion factors are only compared with a second
  copy, which catches a later slip but not a wrong source.
- Laying out the report and putting it together, the measures that are printed on a card, and the
  costs. test/audit.py checks the printed cards and the shelf's account of 62 made-up classrooms in
  exact fractions, with all 22 oxides. It checks a second firing of each too, with its cards'
  numbers and nearest good tiles, and a run of each with `--trace`.
- That `--trace` gives the same cards less their traces, unless one would then break a rule, and
  that it leaves the chart's shading alone.
- That with no fired tiles, `--apart` keeps the cards of `--apart 0` if they're far enough apart.
- All that's in floats: converting every blend, each measure's range, and the chart's shading,
  numbers and marks. These are compared with plain versions, a blend at a time. test/full_grid.stet
  does that for the counts, the ranges and the shading of two classrooms on the default grid, which
  takes about 20 s. On finer grids, nothing checks the ranges or the shading.
- That rounding finds the closest card, and that the search chooses the same cards as the plain one
  in src/plain.tests, unless two of those are too close or there are fired tiles. Packing them
  afresh (src/packing.stet and src/sparing.stet) is compared with trying every blend in turn.
- That there are as many cards as there could be, and the reason that's given when there are fewer.
  The search stops only when no promising blend's card is free of traces, is far enough from the
  others, keeps the rules about fired tiles, and is within what is left on the shelf. On a tight
  shelf, or where those rules leave little room, a different set might have had more tiles.
- That the tiles are well spread, beyond the least difference.
- That a second firing is quick. test/waits.py times 28 of them on the default grid, and
  slow/finest_grid.sh one on the finest.
