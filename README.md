# glaze-tiles

Works out the chemistry of every blend of four powders on a dense grid, charts the blends that meet
your target ranges, and prints weighing cards for a varied set that your shelf can supply.

    stet build -o tmp/glaze-tiles
    tmp/glaze-tiles examples/materials.csv examples/targets.csv
    tmp/glaze-tiles examples/materials.csv examples/targets.csv --tiles 12 --batch 250 --step 0.5

| Option | Default | |
|-|-|-|
| `--tiles N` | 30 | How many tiles there is room for |
| `--batch GRAMS` | 100 | The dry weight for each tile |
| `--step GRAMS` | 0.1 | The smallest step that the scale shows |
| `--grid N` | 1000 | Try blends in steps of 1/N of the batch, for N up to 10000 |

It prints how many blends meet each target, a chart of stiffeners against melters with the tiles
numbered on it, the cards, and what is left on the shelf. The first example's cards begin:

    ┌─ Tile 1 ────────────────────┐ ┌─ Tile 2 ────────────────────┐
    │                add    total │ │                add    total │
    │ ☐ Feldspar   0.0 g    0.0 g │ │ ☐ Feldspar   0.2 g    0.2 g │
    │ ☐ Silica    45.6 g   45.6 g │ │ ☐ Silica    37.1 g   37.3 g │
    │ ☐ Whiting   32.3 g   77.9 g │ │ ☐ Whiting   31.7 g   69.0 g │
    │ ☐ Kaolin    22.1 g  100.0 g │ │ ☐ Kaolin    31.0 g  100.0 g │
    │                             │ │                             │
    │ formers     69.45  mol %    │ │ formers     66.25  mol %    │
    │ stiffeners   6.12  mol %    │ │ stiffeners   8.88  mol %    │
    │ melters     24.43  mol %    │ │ melters     24.88  mol %    │
    │ expansion    6.31  ppm/°C   │ │ expansion    6.46  ppm/°C   │
    │ cost         2.62  per kg   │ │ cost         2.69  per kg   │
    └─────────────────────────────┘ └─────────────────────────────┘

It exits with 0 if every tile has a card, 1 if it found fewer (it prints those, and says why), 2 for
a mistake in a file or an option, and 3 if the output couldn't be written. A pipe that closes early,
as with `| head`, ends it quietly with 141, as it does other commands. On four cores with
AVX-512, the default grid's 168 million blends take about 10 ms, or 20 ms on a short shelf, and the
finest grid's 167 billion about 6 s. With only AVX2 it takes about three times as long.
slow/afternoon.py times forty typical runs.

## The two files
Both are CSV, and may have a `notes` column. Start from the ones in examples/.

**Materials** has four rows, with `name`, `shelf_g`, `price_per_kg`, and a column for each oxide in
percent of the unfired weight. `LOI`, the loss on ignition, is optional. The oxides are:
- formers: SiO2, B2O3, P2O5
- stiffeners: Al2O3
- melters: Li2O, Na2O, K2O, MgO, CaO, SrO, BaO, ZnO, PbO
- others: TiO2, ZrO2, SnO2, Fe2O3, MnO, Cr2O3, CoO, NiO, CuO

**Targets** has `measure`, `min` and `max`. Both ends count as inside, and either may be blank.

| Measure | Meaning |
|-|-|
| `formers`, `stiffeners`, `melters` | Percent of the moles of those three groups |
| `expansion` | A rough estimate in parts per million for each °C, best used to compare blends |
| `cost` | For a kilogram of the blend |
| An oxide, such as `SiO2` | Moles for each mole of melters, as in a unity formula |
| Two oxides, such as `SiO2:Al2O3` | The ratio of their moles |
| A material and `%`, such as `Kaolin %` | Percent of the batch |

Meeting the targets doesn't make a glaze safe for food.

## What's proved, and what isn't
**Proved.** Rounding a blend gives whole scale steps that total exactly the batch, each less than a
step from the blend's exact share, and never gives a card that misses a target. The test of a target
is exact, given each material's contribution to the measure. If a division of the grid is a whole
number of steps, as by default, nothing is rounded, and the cards rely on the check below.

**Checked on every run, by proved code** (src/tray.stet). Cards are printed from a tray, which takes
a card exactly when it totals the batch, meets every target, differs from the others, has a tile,
and leaves the tiles together within the shelf. The search that proposes cards isn't proved. If it
proposed a bad one, the program would stop before printing anything.

**Only tested.**
- Reading the files, turning an analysis into its contributions, and all that's printed.
  test/audit.py checks the printed cards of 40 made-up classrooms in exact fractions.
- The vector loops: that they convert every blend, count and chart just the blends that meet the
  targets, and find each measure's range. They're compared with plain versions, a blend at a time.
- That rounding finds the closest card if there is one, and that the search chooses the same cards
  as the plain one in src/plain.tests.
- That the tiles are well spread, and that a tight shelf gives as many as it can. The search
  usually comes close, but may not find the best set.
