# glaze-tiles

A ceramics teacher has four powders, countless ways to blend them, and room in the kiln for thirty
test tiles. This command helps her choose which blends to fire.

You give it each powder's analysis, and the ranges that you want a glaze to fall in. It works out
the chemistry of every blend on a dense grid, and calls those that meet all your ranges *promising*.
It charts them, and prints weighing cards for a varied set that your shelf can supply. After the
firing, you can tell it which tiles were good, and it chooses the next cards near those.

## A first firing
Build the program from the project's top folder:

    stet build -o tmp/glaze-tiles

It reads two CSV files. The first lists your four materials, with the grams on the shelf, the price
and the analysis of each. This is examples/materials.csv:

    name,shelf_g,price_per_kg,SiO2,Al2O3,Na2O,K2O,CaO,MgO,Fe2O3,TiO2,LOI
    Feldspar,1500,4.20,68.5,17.0,3.0,10.0,0.3,,0.1,,0.3
    Silica,1000,2.60,99.7,0.1,,,,,,,0.2
    Whiting,800,2.10,,,,,55.5,0.4,,,43.9
    Kaolin,600,3.40,45.7,37.4,0.1,0.3,0.2,0.1,0.8,0.4,14.9

The second lists your targets, each with a lowest and a highest value. This is examples/targets.csv:

    measure,min,max,notes
    formers,66,76,
    stiffeners,6,10,too little and it runs off the tile
    melters,16,25,
    expansion,6.2,7.4,to suit our stoneware
    cost,,3.40,
    Kaolin %,8,,keeps the slop from settling

Give it both files:

    tmp/glaze-tiles examples/materials.csv examples/targets.csv

The report begins by saying how many blends are promising, and how many meet each target:

    Promising: 4,480,881 of 167,668,501 blends (2.7%)

    Measure             Target       Met by      All blends       Promising
    formers     mol %   66 to 76      28.8%   0.00 to 99.94  66.00 to 76.00
    stiffeners  mol %   6 to 10       29.0%   0.00 to 32.23   6.00 to 10.00
    melters     mol %   16 to 25      20.9%  0.00 to 100.00  16.00 to 25.00
    expansion   ppm/°C  6.2 to 7.4    29.2%   3.50 to 14.71    6.20 to 7.40
    cost        per kg  3.4 or less   80.9%    2.10 to 4.20    2.61 to 3.40
    Kaolin %            8 or more     77.9%  0.00 to 100.00   8.00 to 35.10

Then come a chart of stiffeners against melters with the tiles numbered on it, a card for each tile,
and an account of what is left on the shelf. A card gives the weight of each powder, and the total
that the scale shows if they all go into one cup. The first two cards are these:

    ┌─ Tile 1 ────────────────────┐ ┌─ Tile 2 ────────────────────┐
    │                add    total │ │                add    total │
    │ ☐ Feldspar   0.0 g    0.0 g │ │ ☐ Feldspar   0.2 g    0.2 g │
    │ ☐ Silica    45.6 g   45.6 g │ │ ☐ Silica    37.1 g   37.3 g │
    │ ☐ Whiting   32.3 g   77.9 g │ │ ☐ Whiting   31.7 g   69.0 g │
    │ ☐ Kaolin    22.1 g  100.0 g │ │ ☐ Kaolin    31.0 g  100.0 g │
    │                             │ │                             │
    │ formers     69.45  mol %    │ │ formers     66.25  mol %    │
    │ stiffeners   6.12  mol %    │ │ stiffeners   8.88  mol %    │
    │ melters     24.43  mol %    │ │ melters     24.88  mol %    │
    │ expansion    6.31  ppm/°C   │ │ expansion    6.46  ppm/°C   │
    │ cost         2.62  per kg   │ │ cost         2.69  per kg   │
    └─────────────────────────────┘ └─────────────────────────────┘

## The next firing
With `--csv`, the program prints the same cards as a record, in place of the report. Save each
firing's record under a new name:

    tmp/glaze-tiles examples/materials.csv examples/targets.csv --csv > tmp/first_firing.csv

Once the tiles are fired, fill in each `result` as `good` or `bad`, or leave it blank. In
examples/first_firing.csv that has been done, and tiles 10, 16 and 26 were good. It begins:

    tile,batch_g,Feldspar,Silica,Whiting,Kaolin,result,notes
    1,100.0,0.0,45.6,32.3,22.1,bad,dry
    2,100.0,0.2,37.1,31.7,31.0,,cracked in the kiln
    3,100.0,5.6,41.7,27.4,25.3,bad,

Pass the record back with `--fired`, to get twelve more cards:

    tmp/glaze-tiles examples/materials.csv examples/targets.csv \
      --fired examples/first_firing.csv --tiles 12

The report now counts the fired tiles, and the chart marks good ones `+` and bad ones `x` where
there's room. The new cards are numbered on from the highest fired number, and each names its
nearest good tile:

    ┌─ Tile 31 ───────────────────┐ ┌─ Tile 32 ───────────────────┐
    │                add    total │ │                add    total │
    │ ☐ Feldspar  12.8 g   12.8 g │ │ ☐ Feldspar  16.4 g   16.4 g │
    │ ☐ Silica    38.5 g   51.3 g │ │ ☐ Silica    34.3 g   50.7 g │
    │ ☐ Whiting   23.4 g   74.7 g │ │ ☐ Whiting   30.2 g   80.9 g │
    │ ☐ Kaolin    25.3 g  100.0 g │ │ ☐ Kaolin    19.1 g  100.0 g │
    │                             │ │                             │
    │ formers     72.45  mol %    │ │ formers     67.81  mol %    │
    │ stiffeners   8.49  mol %    │ │ stiffeners   7.35  mol %    │
    │ melters     19.06  mol %    │ │ melters     24.84  mol %    │
    │ expansion    6.28  ppm/°C   │ │ expansion    6.96  ppm/°C   │
    │ cost         2.89  per kg   │ │ cost         2.86  per kg   │
    │                             │ │                             │
    │ Nearest good tile: 10       │ │ Nearest good tile: 10       │
    └─────────────────────────────┘ └─────────────────────────────┘

## Options
| Option | Default | |
|-|-|-|
| `--tiles N` | 30 | How many tiles there is room for |
| `--batch GRAMS` | 100 | The dry weight for each tile |
| `--step GRAMS` | 0.1 | The smallest step that the scale shows |
| `--grid N` | 1000 | Try blends in steps of 1/N of the batch, for N up to 10000 |
| `--apart PERCENT` | 2 | Any two cards differ in some material by at least this much of the batch, from 0 to 100 |
| `--csv` | | Print the cards as a record to fill in, in place of the report |
| `--fired FILE` | | The record of an earlier firing. Give it once for each |
| `--near PERCENT` | 5 | If any fired tile is good, each card is within this much of one, from 0 to 100 |
| `--trace GRAMS` | 0 | Leave a weight under this off its card, up to a quarter of the batch |

The program exits with 0 if every tile has a card. If it found fewer, it prints those, says why and
exits with 1. It exits with 2 for a mistake in a file or an option, and with 3 if the output couldn't
be written. `--csv` gives the same exit code and warning as the report. A pipe that closes early, as
with `| head`, ends the program quietly with 141, as it does other commands.

## What goes in the files
Each file may have a `notes` column. Each row is one line, so no cell or heading may hold a line
break. A note of several lines is refused, since it can't be told from rows that two ditto marks (")
have swallowed.

Write decimals with a point. A note that is only a number is refused, since it may come from a
decimal comma, as in `cost,,3,40`.

### Materials
The file has four rows, with `name`, `shelf_g`, `price_per_kg`, and a column for each oxide in
percent of the unfired weight. `LOI` is the loss on ignition, and counts as 0 if it's blank or
missing. With it, each analysis has to total from 95% to 105%, so whiting has to give its LOI. The
oxides are in these groups:
- The formers are SiO2, B2O3 and P2O5.
- The only stiffener is Al2O3.
- The melters are Li2O, Na2O, K2O, MgO, CaO, SrO, BaO, ZnO and PbO.
- TiO2, ZrO2, SnO2, Fe2O3, MnO, Cr2O3, CoO, NiO and CuO are in none of the three.

### Targets
The file has the columns `measure`, `min` and `max`. Both ends count as inside, and either may be
blank.

| Measure | Meaning |
|-|-|
| `formers`, `stiffeners`, `melters` | Percent of the moles of those three groups |
| `expansion` | A rough estimate in parts per million for each °C, best used to compare blends |
| `cost` | For a kilogram of the blend |
| An oxide, such as `SiO2` | Moles for each mole of melters, as in a unity formula |
| Two oxides, such as `SiO2:Al2O3` | The ratio of their moles |
| A material and `%`, such as `Kaolin %` | Percent of the batch |

### Records
A record has the columns that `--csv` prints. They may come in any order, and `notes` is optional.
Each row's weights have to total its `batch_g`, and no tile number may be used twice in the records
or be over 1,000,000. With `--csv` or `--fired`, no material may be named `tile`, `batch_g`, `result`
or `notes`.

A row is refused if its result is blank and its note is only `good` or `bad`, in any case, since
that word belongs under `result`. A longer note, such as `good colour`, isn't taken for a result.

## How the cards are chosen
Each card's weights are whole steps of your scale, total exactly the batch, and meet every target.
Together the cards never use more of a material than is on the shelf.

You get fewer tiles rather than two that are closer than `--apart`. With 500 g of silica, the
example gives 23 that differ by 2 g or more, where `--apart 0` gives 26 that are nearly alike. When
the shelf runs out, a smaller batch often helps, though not always.

### After a firing
A fired tile needn't suit today's targets, batch, scale or grid, and takes nothing from the shelf.
The distance between two tiles is the largest difference in any one material's percentage of its own
batch.
- Each new card is at least `--apart` from every fired tile, and is never the same recipe.
- If any tile is good, each card is within `--near` of a good one, and no bad tile is nearer than its
  nearest good one. A tie is allowed in both.
- The cards are spread out from the fired tiles as well as from each other. The number of tiles comes
  first, so on a tight shelf they may all be near the one good tile that spares it most.

### Traces
A *trace* is a weight that's above 0 and under `--trace`. The cards are chosen as if traces were
allowed. Each trace is then left off its card, and added to the card's largest weight, or to the
first listed of two that tie. With `--trace 1`, the example's tile 2 becomes 0.0, 37.3, 31.7 and
31.0 g, and so is now tile 1. The other recipes stay as they were. All that's printed about the cards
goes by the new weights. The counts, the chart's shading and the fired tiles don't change.

Without its traces, a card might miss a target, overdraw the shelf, come too close to another tile
or stray from a good one. Such a card is dropped, and its tile gets another that has no trace. If
there's no room for one, more of the cards are chosen again, but only where that gives more tiles.
You get fewer tiles rather than a trace: with `--trace 25`, the example gives 11.

With no fired tiles, all this is first tried with `--apart 0`. If those cards end up far enough
apart, they're the ones you get, with their chart, even where the same `--apart` would choose others
with no `--trace`.

## Limits
- Meeting the targets doesn't make a glaze safe for food.
- The factors behind `expansion` weren't checked against a reference.
- A slip in an analysis isn't noticed if it leaves the total from 95% to 105%.
- Not every decimal comma can be noticed. Under `measure,min,max,notes`, the row `cost,3,40,` is read
  as from 3 to 40.
- A record that has lost its last rows is taken as whole, so their numbers are used again.
- The search stops only when no promising blend's card is free of traces, is far enough from the
  others, keeps the rules about fired tiles, and is within what is left on the shelf. Even so, on a
  tight shelf or where those rules leave little room, a different set might have had more tiles.

## How long it takes
These times are for four Xeon cores with AVX-512. Some processors are three times as fast, and with
only AVX2 it takes about three times as long. The default grid has 168 million blends, and the finest
has 167 billion. slow/afternoon.py times forty typical runs.

| Run | Default grid | Finest grid |
|-|-|-|
| A first firing | About 20 ms, or 40 ms on a short shelf | About 20 s |
| Choosing again, if two cards were too close | Usually about 0.1 s, and up to about 1 s | Seconds more |
| Replacing cards that had traces | Up to about 1 s | Up to about 10 s more |
| A run after thirty fired tiles | About 20 ms | About 20 s |
| The same if it stops short, with any batch or `--trace` | About 0.3 s, and up to about 1 s | 18 to 25 s |
| A run after a thousand fired tiles, with `--trace` | 4 s | 45 s |

With thousands of tiles, choosing again adds seconds, and replacing cards takes about 2 s. The finest
grid can take a minute if most blends are promising, or if a measure is the same for every blend, as
with four equal prices.

## What's proved, and what isn't
The proofs are about runs that finish. They don't rule out a crash, and they assume Stet's libraries.
They start from the analyses, stocks, targets and fired tiles as they were read. That those are the
ones in your files is only tested.

**Proved**
- **The chemistry.** Each measure of a blend is what the table above says, and whether it meets a
  target is worked out exactly. The one rounding is of each oxide's moles in a gram, down to a
  picomole. The molar masses and expansion factors are taken as given.
- **The counts.** On any grid, the number of promising blends, and the number that meet each target,
  are what testing one blend at a time would give. Printing them is only tested, as is the chart.
- **Rounding.** Rounding a blend to your scale gives a card that totals the batch and meets every
  target, and moves each weight by less than a step. It only drops a blend if there's no such card.
- **Moving traces.** The step that leaves a card's traces off adds them to its largest weight, or
  the first of two that tie, and changes nothing else. That the printed cards are the usual ones
  after that step is only tested.
- **The grams.** These are written exactly: each weight and running total on a card, each weight and
  batch that `--csv` prints, and each material's grams on the shelf, used and left. Putting each on
  the right card, row and column is only tested.
- **The numbers.** The new cards' numbers follow one another, and are all above those of the fired
  tiles. Printing each beside the right card is only tested.
- **Mistakes.** Each analysis that's used totals from 95% to 105%, with its LOI. Each row that's
  read from the targets file becomes a target with that row's min and max. A cell that should be a
  number and isn't one stops the run. That is proved for the materials and the targets, and only
  tested for a record.
- **Records.** If a record is accepted, each row that's read from it becomes a fired tile with that
  row's batch and weights, which total the batch. That any mistake in a record stops the run is only
  tested.
- **Failing.** No report is printed after a refusal, and the exit code isn't 0 if the report
  couldn't be written.

**Checked on every run, by proved code** (src/tray.stet). The search that chooses the cards isn't
proved, so each card is checked before any is printed. The check is proved to pass a card exactly
when it keeps the rules below. If the search chose a bad one, the program would stop with no cards.
- **The cards.** Each totals the batch that you asked for, in whole steps, and meets every target by
  the chemistry above. No two are the same, and any two differ by at least `--apart` percent of the
  batch in some material. There are no more cards than tiles, and together they fit the shelf.
- **Traces.** No card asks for a weight that's above 0 and under `--trace`.
- **The fired tiles.** No card is the recipe of a fired tile, or closer to one than `--apart`. If
  any is good, each card is within `--near` of a good one, and no bad one is nearer than that. The
  distances are exact.

**Only tested**
- **Reading.** Tests cover splitting the files into rows, reading numbers and names, and finding the
  other mistakes, such as a note that is only a number or a result that's typed in the notes. They
  check that no row is lost inside another row's cell, that a record's tile numbers and results are
  read rightly, and that `--fired` reads back just the recipes that `--csv` printed.
- **The oxides.** The molar masses are compared with atomic weights. The expansion factors are only
  compared with a second copy, which catches a later slip but not a wrong source.
- **The report.** Tests cover its layout, the measures that are printed on a card, and the costs.
  test/audit.py checks the printed cards and the shelf's account of 62 made-up classrooms in exact
  fractions, with all 22 oxides. It checks a second firing of each too, with its cards' numbers and
  nearest good tiles, and a run of each with `--trace`.
- **All that's in floats.** Converting every blend, each measure's range, and the chart's shading,
  numbers and marks are compared with plain versions, a blend at a time. test/full_grid.stet does
  that for the counts, the ranges and the shading of two classrooms on the default grid. On finer
  grids, nothing checks the ranges or the shading.
- **The search.** Tests check that rounding finds the closest card, and that the search chooses the
  same cards as the plain one in src/plain.tests, unless two of those are too close or there are
  fired tiles. Packing them afresh (src/packing.stet and src/sparing.stet) is compared with trying
  every blend in turn. That the tiles are well spread, beyond the least difference, is only tested.
- **Too few cards.** Tests check that there is no room for another card when the search stops, and
  that the reason it gives is true.
- **`--trace` and `--apart`.** Tests check that `--trace` gives the same cards less their traces,
  unless one would then break a rule, and that it leaves the chart's shading alone. They also check
  that with no fired tiles, `--apart` keeps the cards of `--apart 0` if they're far enough apart.
- **Speed.** test/waits.py times 28 second firings on the default grid, and slow/finest_grid.sh
  times one on the finest.

`stet prove` checks the proofs, and `stet test --scripts` runs the tests and the scripts in test/.
NOTES.md has the rules that must always hold, and the smaller ones that this page leaves out.
