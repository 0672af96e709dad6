// These tests run the real main on a simulated machine.
import server/scenarios { CommandResult, run_command, start_command, write_file }
import ./chemistry
import ./fixtures
import ./sheet { Grams }

// The scene starts with the example's materials in m.csv, and its targets in t.csv.
fn with_tool(scene: fn()) {
  scenarios.run(main, autostart: false, () => {
    write_file("m.csv", fixtures.materials_csv)
    write_file("t.csv", fixtures.targets_csv)
    scene()
  })
}

// The example's materials, with these grams on the shelf.
fn write_shelf(
  feldspar: Grams = 1500,
  silica: Grams = 1000,
  whiting: Grams = 800,
  kaolin: Grams = 600,
) {
  write_file(
    "m.csv",
    fixtures.materials_csv
      .replace("Feldspar,1500", "Feldspar,{feldspar}")
      .replace("Silica,1000", "Silica,{silica}")
      .replace("Whiting,800", "Whiting,{whiting}")
      .replace("Kaolin,600", "Kaolin,{kaolin}"),
  )
}

fn write_targets(rows: Str) { write_file("t.csv", "measure,min,max\n{rows}\n") }

// The blends that meet these targets lie on a line, with feldspar in place of silica.
fn write_line_of_blends(feldspar_percents: Str) {
  write_targets("Feldspar %,{feldspar_percents}\nWhiting %,20,20\nKaolin %,10,10")
}

const record_header = "tile,batch_g,Feldspar,Silica,Whiting,Kaolin,result,notes\n"

fn write_record(rows: Str, name: Str = "first.csv") { write_file(name, record_header + rows) }

fn run_csv(options: Str) -> CommandResult { run_command("m.csv t.csv --csv {options}") }

// What --csv gives for these rows, which stop before the result.
fn recorded(rows: [Text], warning: Str? = none) -> CommandResult {
  CommandResult {
    exit_code: if warning is none { 0 } else { 1 },
    stdout: record_header + rows.map(row => "{row},,\n").join(""),
    stderr: warning.map(why => "glaze-tiles: {why}\n") else "",
  }
}

// The same for 100 g cards from the line of blends, which have these grams of feldspar.
fn line_cards(first_number: Int, feldspar: [Int], warning: Str? = none) -> CommandResult {
  rows = List.filled_by(
    feldspar.size,
    at => "{first_number + at},100.0,{feldspar[at]}.0,{70 - feldspar[at]}.0,20.0,10.0",
  )
  recorded(rows, warning)
}

fn refusal(message: Str) -> CommandResult {
  CommandResult { exit_code: 2, stderr: "glaze-tiles: {message}\n" }
}

// The four weights on each printed card, in milligrams.
fn printed_cards(report: Str) -> List<chemistry.Blend> {
  columns = ["Feldspar", "Silica", "Whiting", "Kaolin"].map(name => {
    report.split_text("☐ {name}").list()[1..].map(rest => {
      grams = sheet.Milligrams.read(rest.trim_start().cut(' ').0) else panic("it's a weight")
      grams.units
    })
  })

  List.filled_by(
    columns[0].size,
    at => materials.by_slot(slot => chemistry.Part(columns[slot][at])),
  )
}

test "a mistake is reported with its file and line" with scenarios {
  with_tool(() => {
    write_file("bad.csv", "name,shelf_g,price_per_kg,SiO2\nA,,1,100\n")
    expect run_command("bad.csv t.csv") == refusal("bad.csv:2: shelf_g is blank")
    expect run_command("m.csv x.csv") == refusal("x.csv: no such file or folder")
    expect run_command("m.csv m.csv") == refusal("m.csv: there is no column measure")
  })
}

test "bad options are refused" with scenarios {
  with_tool(() => {
    expect run_command("m.csv t.csv {each("--step 0.3", "--step 0", "--batch 0", "--step 200")}")
      == refusal("--batch has to be a whole number of --step, and both above 0")
    expect run_command("m.csv t.csv --tiles 0")
      == refusal("--tiles: has to be at least 1 (see --help)")
    expect run_command("m.csv t.csv --apart {each("100.5", "100.0001", "-0.0001")}")
      == refusal("--apart: has to be from 0 to 100 (see --help)")
    expect run_command("m.csv t.csv --batch 40 --trace 10.001")
      == refusal("--trace can't be more than a quarter of --batch")
    expect run_command("m.csv t.csv --trace {each("-0.001", "1000001")}")
      == refusal("--trace: has to be from 0 to 1000000 (see --help)")
    expect run_command("m.csv t.csv --trace {each("0.0001", "1g")}")
      == refusal("--trace has to be a number with at most 3 decimal places (see --help)")
    expect run_command("m.csv t.csv --near 100.0001")
      == refusal("--near: has to be from 0 to 100 (see --help)")
    expect run_command("m.csv t.csv --apart {each("1.00001", "2%", "1,5")}")
      == refusal("--apart has to be a number with at most 4 decimal places (see --help)")
  })
}

test "prints a card for each tile, and the same ones each time" with scenarios {
  with_tool(() => {
    result = run_command("m.csv t.csv --tiles 5 --grid 20")
    expect result.exit_code == 0 and result.stderr == ""
    expect result.stdout.count("─ Tile ") == 5
    expect run_command("m.csv t.csv --tiles 5 --grid 20") == result
  })
}

test "exits with 1 and says why if there are fewer cards than tiles" with scenarios {
  with_tool(() => {
    short = run_command("m.csv t.csv --batch 1000 --grid 20")
    expect short.exit_code == 1 and short.stdout.count("─ Tile ") == 3
    expect short.stderr == "glaze-tiles: found 3 of 30 tiles: the shelf runs out\n"

    write_file("cheap.csv", "measure,min,max\ncost,,1\n")
    nothing = run_command("m.csv cheap.csv --grid 10")
    expect nothing.exit_code == 1 and not nothing.stdout.contains("Tile")
    expect nothing.stdout.contains("· off target")  // All the blends are charted instead.
    expect nothing.stderr
      == "glaze-tiles: found 0 of 30 tiles: no blend of the grid meets every target\n"
  })
}

test "says so when a powder that's needed isn't on the shelf at all" with scenarios {
  with_tool(() => {
    write_shelf(whiting: 0)
    result = run_command("m.csv t.csv --grid 20")
    expect result.exit_code == 1
      and result.stderr
        == "glaze-tiles: found 0 of 30 tiles: the rest would need a material that isn't on the shelf\n"
  })
}

test "the report has the summary, the chart with its tiles, the cards and the shelf's account"
    with scenarios {
  with_tool(() => {
    report = """
      Promising: 36 of 1,771 blends (2.0%)

      Measure             Target       Met by      All blends       Promising
      formers     mol %   66 to 76      26.4%   0.00 to 99.94  66.83 to 75.84
      stiffeners  mol %   6 to 10       26.6%   0.00 to 32.23    6.09 to 9.91
      melters     mol %   16 to 25      18.9%  0.00 to 100.00  16.01 to 24.79
      expansion   ppm/°C  6.2 to 7.4    26.8%   3.50 to 14.71    6.26 to 7.38
      cost        per kg  3.4 or less   79.1%    2.10 to 4.20    2.69 to 3.37
      Kaolin %            8 or more     75.1%  0.00 to 100.00  10.00 to 30.00

      Stiffeners
              │     ·                      ·        · ·
          10% ┤  ··      · ·                      ·        · ·      ·  ·
              │         ·       · ░       ·                       ·        ·  ·
              │·                       · ░     · ░                      ·         ·
              │      3·                      ·        · ░
              │     ·      · ░                               · ░      ·  ░
           9% ┤                   · ░      ░ ·                     ·         ·  ·
              │ ··                       ·       ·  ░                               ·
              │·       ··                               · ░         1
              │               ·░      ░ ·                      · ░      ·  ░
              │                     ·        ░ ░                               ·  ·
           8% ┤    ··                              · ░
              │          · ░     ░                        · ░      ·  ░
              │                 ·       ░ ·                               ·  ░
              │·                               · ░                              ·  ·
           7% ┤      ··    · ░                       · ░      ░  ·
              │                    ░ ·                               ·  ░
              │                           · ·                              ·  2
              │ · ·    ··                       ·  ░     ░
              │                ·                                ·  ░
           6% ┤                      · ·    ·                         ·  ·
              │    ··                         ·      ·                          ·
              └──────┬────────────┬────────────┬────────────┬────────────┬───────────
                    16%          18%          20%          22%          24%
                                                                              Melters
      ░ promising   · off target   Numbers are tiles, moved a little where they crowd.

      ┌─ Tile 1 ──────────────────┐ ┌─ Tile 2 ──────────────────┐
      │             add  total    │ │             add  total    │
      │ ☐ Feldspar  0 g    0 g    │ │ ☐ Feldspar  4 g    4 g    │
      │ ☐ Silica    8 g    8 g    │ │ ☐ Silica    7 g   11 g    │
      │ ☐ Whiting   6 g   14 g    │ │ ☐ Whiting   6 g   17 g    │
      │ ☐ Kaolin    6 g   20 g    │ │ ☐ Kaolin    3 g   20 g    │
      │                           │ │                           │
      │ formers     68.32  mol %  │ │ formers     68.61  mol %  │
      │ stiffeners   8.46  mol %  │ │ stiffeners   6.60  mol %  │
      │ melters     23.22  mol %  │ │ melters     24.79  mol %  │
      │ expansion    6.27  ppm/°C │ │ expansion    7.04  ppm/°C │
      │ cost         2.69  per kg │ │ cost         2.89  per kg │
      └───────────────────────────┘ └───────────────────────────┘
      ┌─ Tile 3 ──────────────────┐
      │             add  total    │
      │ ☐ Feldspar  9 g    9 g    │
      │ ☐ Silica    5 g   14 g    │
      │ ☐ Whiting   3 g   17 g    │
      │ ☐ Kaolin    3 g   20 g    │
      │                           │
      │ formers     74.65  mol %  │
      │ stiffeners   9.33  mol %  │
      │ melters     16.01  mol %  │
      │ expansion    7.01  ppm/°C │
      │ cost         3.37  per kg │
      └───────────────────────────┘

      Material  On the shelf  Used    Left  Cost
      Feldspar        1500 g  13 g  1487 g  0.05
      Silica          1000 g  20 g   980 g  0.05
      Whiting          800 g  15 g   785 g  0.03
      Kaolin           600 g  12 g   588 g  0.04
      Total                   60 g          0.18

      """
    expect run_command("m.csv t.csv --tiles 3 --batch 20 --step 1")
      == CommandResult { stdout: report }
  })
}

fn expect_blends(options: Str, count: Str) {
  result = run_command("m.csv t.csv --tiles 1 {options}")
  expect result.exit_code == 0 and result.stdout.lines()[0].contains(" of {count} blends")
}

// test/run.sh has the grids that are too large for a test.
test "the grid is the one that was asked for, unless the scale is coarser" with scenarios {
  with_tool(() => {
    expect_blends("--grid 19 --batch 10 --step 0.5", "1,540")
    expect_blends("--grid 20 --batch 10 --step 0.5", "1,771")
    expect_blends("--grid {each(21, 10_000)} --batch 10 --step 0.5", "1,771")
  })
}

test "a closed pipe ends it quietly, and not as a success" with scenarios {
  with_tool(() => {
    tool = start_command("m.csv t.csv --tiles 5 --grid 20")
    tool.close_output()
    expect tool.wait_for_exit(1m) == 141 and tool.stderr() == ""
  })
}

test "a tight shelf gives fewer tiles that differ, and not the same glaze many times"
    with scenarios {
  with_tool(() => {
    write_shelf(silica: 500)
    result = run_command("m.csv t.csv --grid 100")
    printed = printed_cards(result.stdout)
    expect fixtures.least_difference(printed) >= 2000
    expect printed.size >= 21 and result.exit_code == 1
    expect result.stderr.ends_with("the shelf runs out\n")
  })
}

// Three blends meet these targets, and each differs from the next by 1% of the batch.
fn write_three_blends() {
  write_file(
    "m.csv",
    """
      name,shelf_g,price_per_kg,SiO2,Al2O3,Na2O,K2O,CaO,LOI,notes
      Feldspar,1500,4.20,68.5,17.0,3.0,10.0,0.3,0.3,lot 12
      Silica,1000,2.60,95,,,,,,200 mesh
      Whiting,800,2.10,,,,,55.5,43.9,
      Kaolin,600,3.40,45.7,37.4,0.1,0.3,0.2,14.9,
      """,
  )
  write_file(
    "t.csv",
    "measure,min,max,notes\nFeldspar %,49,51,cone 6\nWhiting %,20,20,\nKaolin %,10,10,\n",
  )
}

fn expect_too_close(result: CommandResult, feldspar_milligrams: [Int]) {
  expect printed_cards(result.stdout).map(card => Int(card[0])) == feldspar_milligrams
  expect result.exit_code == 1
    and result.stderr
      == "glaze-tiles: found 2 of 3 tiles: the rest would be closer than --apart allows\n"
}

test "cards differ by --apart percent of the batch, and exactly that is enough" with scenarios {
  with_tool(() => {
    write_three_blends()
    command = "m.csv t.csv --tiles 3 --grid 100"
    expect_too_close(run_command(command), [49_000, 51_000])
    expect_too_close(run_command("{command} --batch 250 --step 0.5 --apart 1.0001"), [
      122_500, 127_500,
    ])

    all_three = run_command("{command} --apart 1")
    expect all_three.exit_code == 0 and printed_cards(all_three.stdout).size == 3
    expect run_command("{command} --apart 0") == all_three
    expect printed_cards(run_command("{command} --apart 100").stdout).size == 1
  })
}

test "--csv prints the cards in place of the report, with the same exit code and warning"
    with scenarios {
  with_tool(() => {
    write_line_of_blends("48,52")
    rows = "1,100.0,48.0,22.0,20.0,10.0,,\n2,100.0,50.0,20.0,20.0,10.0,,\n3,100.0,52.0,18.0,20.0,10.0,,\n"
    command = "m.csv t.csv --grid 100 --tiles {each(3, 4)}"
    expect run_command("{command} --csv")
      == CommandResult { ..run_command(command), stdout: record_header + rows }
  })
}

test "a material can't be named like one of the record's columns, if there is a record"
    with scenarios {
  with_tool(() => {
    name = each("Tile", "batch_g", "RESULT", "notes")
    write_file("m.csv", fixtures.materials_csv.replace("Silica", name))
    expect run_command("m.csv t.csv --grid 20 --tiles 1").exit_code == 0
    write_record("")
    expect run_command("m.csv t.csv {each("--csv", "--fired first.csv")}")
      == refusal("m.csv:3: {name} is the name of one of the record's own columns")
  })
}

test "new cards keep away from fired tiles, which take nothing from the shelf" with scenarios {
  with_tool(() => {
    write_shelf(feldspar: 100)
    write_line_of_blends("46,54")
    write_record("3,100,46,24,20,10,,\n7,250,125,50,50,25,bad,\n1,100.0,54.0,16.0,20.0,10.0,,\n")
    expect run_csv("--fired first.csv --grid 100 --tiles 2") == line_cards(8, [48, 52])
  })
}

test "even with --apart 0, a fired recipe isn't repeated" with scenarios {
  with_tool(() => {
    write_line_of_blends("49,51")
    write_record("1,30,15,6,6,3,,\n")
    why = "too few promising blends still meet the targets as different cards on this scale"
    expect run_csv("--fired first.csv --grid 100 --tiles 3 --apart 0")
      == line_cards(2, [49, 51], "found 2 of 3 tiles: {why}")
  })
}

test "new cards are within 5% of a good tile, on any batch and scale" with scenarios {
  with_tool(() => {
    write_line_of_blends("30,60")
    write_record("12,100.0,50.0,20.0,20.0,10.0,Good,\"glossy, no crazing\"\n")
    expect run_csv("--fired first.csv --grid 50 --tiles 4 --batch 200 --step 1") == recorded([
      "13,200,92,48,40,20",
      "14,200,96,44,40,20",
      "15,200,104,36,40,20",
      "16,200,108,32,40,20",
    ])
  })
}

test "no new card is nearer to a bad tile, from any of the records" with scenarios {
  with_tool(() => {
    write_line_of_blends("30,60")
    write_record("1,100,50,20,20,10,good,\n")
    write_record("2,100,58,12,20,10,BAD,ran\n", "second.csv")
    why = "the rest would be too far from a good tile, or nearer to a bad one"
    expect run_csv("--fired first.csv --fired second.csv --grid 50 --tiles 6 --near 6")
      == line_cards(3, [44, 46, 48, 52, 54], "found 5 of 6 tiles: {why}")
  })
}

test "the shelf is blamed for holding back a card near a good tile" with scenarios {
  with_tool(() => {
    write_shelf(feldspar: 47)
    write_line_of_blends("46,60")
    write_record("5,100,44,26,20,10,good,\n")
    expect run_csv("--fired first.csv --grid 50 --tiles 2")
      == line_cards(6, [46], "found 1 of 2 tiles: the shelf runs out")
  })
}

test "a mistake in a record is reported with its file and line" with scenarios {
  with_tool(() => {
    write_line_of_blends("30,60")
    good = "1,100.0,50.0,20.0,20.0,10.0,good,\n"
    write_record("{good}2,100.0,456,24.4,20.0,10.0,bad,\n")
    expect run_csv("--fired first.csv --grid 50")
      == refusal("first.csv:3: the weights don't total batch_g")

    write_record(good)
    write_record("1,100,58,12,20,10,bad,\n", "second.csv")
    expect run_csv("--fired first.csv --fired second.csv")
      == refusal("second.csv:2: tile 1 is listed twice")
    expect run_csv("--fired first.csv --fired t.csv") == refusal("t.csv:1: there is no column tile")
  })
}

test "no card gets a number that couldn't be read back" with scenarios {
  with_tool(() => {
    write_record("999999,100,50,20,20,10,,\n")
    write_line_of_blends("50,52")
    expect run_csv("--fired first.csv --grid 50 --tiles 1") == line_cards(1_000_000, [52])

    write_line_of_blends("48,52")
    expect run_csv("--fired first.csv --grid 50")
      == refusal("the last card would be tile 1000001, and a record's numbers stop at 1000000")
  })
}

test "a record with no rows changes no card" with scenarios {
  with_tool(() => {
    write_record("")
    write_line_of_blends("30,60")
    expect run_csv("--fired first.csv --grid 50 --near 0") == run_csv("--grid 50")

    write_line_of_blends(each("0,4", "1,9"))
    options = "--grid 100 --tiles 3 --trace {each(3, 9)}"
    expect run_csv("--fired first.csv {options}") == run_csv(options)
  })
}

test "the report counts the fired tiles, and each card names its nearest good one" with scenarios {
  with_tool(() => {
    write_line_of_blends("46,56")
    write_record(
      "9,100,46,24,20,10,good,\n4,50,25,10,10,5,good,\n2,100,52,18,20,10,good,\n7,100,56,14,20,10,bad,\n5,1,1,0,0,0,,\n"
    )
    report = run_command("m.csv t.csv --grid 50 --fired first.csv").stdout
    expect report.contains("\n\nFired: 5 tiles, 3 good, 1 bad\n\n")
    expect report.count("─ Tile ") == 2
      and report.contains("─ Tile 10 ")
      and report.contains("─ Tile 11 ")
    expect report.split_text("Nearest good tile: ").list()[1..].map(rest => rest.cut(' ').0)
      == ["4", "2"]

    summary = run_command("m.csv t.csv --grid 50").stdout.cut_text("Stiffeners").0
    expect report.starts_with(summary)
  })
}

test "--trace 1 changes only the example's tile 2, which becomes tile 1" with scenarios {
  set_time_limit(120s)
  with_tool(() => {
    usual = run_command("m.csv t.csv --csv")
    before = "\n1,100.0,0.0,45.6,32.3,22.1,,\n2,100.0,0.2,37.1,31.7,31.0,,\n"
    after = "\n1,100.0,0.0,37.3,31.7,31.0,,\n2,100.0,0.0,45.6,32.3,22.1,,\n"
    expect usual.stdout.contains(before)
    expect run_csv("--trace 1") == CommandResult { stdout: usual.stdout.replace(before, after) }
    expect run_csv("--trace 0.2") == usual
  })
}

test "traces go to the first of the largest weights, and just --trace stays" with scenarios {
  set_time_limit(120s)
  with_tool(() => {
    write_targets("Silica %,0,0\nWhiting %,49.8,49.8\nKaolin %,,0.4")
    expect run_csv("--tiles 1 --trace 1") == recorded(["1,100.0,50.2,0.0,49.8,0.0"])

    write_targets("Feldspar %,,80\nSilica %,,0.6\nWhiting %,20,20\nKaolin %,,0.7")
    expect run_csv("--tiles 1 --trace 0.75") == recorded(["1,100.0,80.0,0.0,20.0,0.0"])

    write_targets("Feldspar %,25,25\nSilica %,25,25\nWhiting %,25,25")
    expect run_csv("--tiles 1 --batch 40 --trace 10") == recorded(["1,40.0,10.0,10.0,10.0,10.0"])
  })
}

test "--trace is in grams, on any batch and scale" with scenarios {
  with_tool(() => {
    write_targets("Kaolin %,,30\nWhiting %,10,25\nformers,66,")
    expect run_csv("--tiles 8 --batch 50 --step 0.5 --trace 4") == recorded([
      "1,50.0,0.0,30.0,5.0,15.0",
      "2,50.0,0.0,45.0,5.0,0.0",
      "3,50.0,7.5,30.0,12.5,0.0",
      "4,50.0,11.5,11.0,12.5,15.0",
      "5,50.0,23.0,22.0,5.0,0.0",
      "6,50.0,30.0,0.0,5.0,15.0",
      "7,50.0,30.5,7.0,12.5,0.0",
      "8,50.0,45.0,0.0,5.0,0.0",
    ])
  })
}

test "a fired tile keeps its traces, so a card without them is a new recipe" with scenarios {
  set_time_limit(120s)
  with_tool(() => {
    write_line_of_blends(",0.5")
    write_record("7,100.0,0.5,69.5,20.0,10.0,good,\n")
    expect run_csv("--fired first.csv --tiles 1 --apart 0 --trace 1") == line_cards(8, [0])
  })
}

const needs_trace = "the rest would need a weight under --trace"

test "a card that would miss a target without its trace gives way to another, if there is one"
    with scenarios {
  with_tool(() => {
    write_line_of_blends("1,9")
    expect run_csv("--grid 100 --tiles 2") == line_cards(1, [1, 9])
    expect run_csv("--grid 100 --tiles 2 --trace 3") == line_cards(1, [3, 9])
    expect run_csv("--grid 100 --tiles 2 --trace 9")
      == line_cards(1, [9], "found 1 of 2 tiles: {needs_trace}")
    expect run_csv("--grid 100 --tiles 2 --trace 9.001")
      == line_cards(1, [], "found 0 of 2 tiles: {needs_trace}")
  })
}

test "leaving a trace off never repeats another card or a fired tile" with scenarios {
  with_tool(() => {
    write_line_of_blends("0,4")
    expect run_csv("--grid 100 --tiles 3 --trace 3")
      == line_cards(1, [0, 4], "found 2 of 3 tiles: {needs_trace}")

    write_line_of_blends("0,2")
    write_record("1,100,0,70,20,10,,\n")
    expect run_csv("--fired first.csv --grid 100 --tiles 1 --trace 3")
      == line_cards(2, [], "found 0 of 1 tile: {needs_trace}")
  })
}

test "leaving a trace off never strays from a good tile, or overdraws the shelf" with scenarios {
  with_tool(() => {
    write_line_of_blends("0,8")
    write_record("1,100,6,64,20,10,good,\n")
    expect run_csv("--fired first.csv --grid 100 --tiles 1") == line_cards(2, [1])
    expect run_csv("--fired first.csv --grid 100 --tiles 1 --trace 2") == line_cards(2, [2])

    write_shelf(silica: 69)
    write_line_of_blends("0,2")
    expect run_csv("--grid 100 --tiles 1") == line_cards(1, [1])
    expect run_csv("--grid 100 --tiles 1 --trace 2") == line_cards(1, [2])
  })
}

test "the report goes by the new weights" with scenarios {
  with_tool(() => {
    write_targets("Silica %,0,0\nWhiting %,45,45\nKaolin %,,5")
    options = "m.csv t.csv --tiles 1 --batch 20 --step 1"
    expect printed_cards(run_command(options).stdout) == [[10_000, 0, 9000, 1000]]
    report = run_command("{options} --trace 2").stdout
    expect printed_cards(report) == [[11_000, 0, 9000, 0]]

    // With no kaolin on the shelf, the same card is chosen outright.
    write_shelf(kaolin: 0.5)
    expect run_command("{options} --trace 2").stdout == run_command(options).stdout
    expect run_command(options).stdout.cut_text("Material ").0 == report.cut_text("Material ").0
    expect report.contains("Feldspar        1500 g  11 g  1489 g")
      and report.contains("Kaolin           600 g   0 g   600 g")
  })
}

test "the counts and the chart's shading stay, even if rounded cards had widened the chart"
    with scenarios {
  with_tool(() => {
    write_targets("Kaolin %,,30\nWhiting %,10,25\nformers,66,")
    options = "m.csv t.csv --tiles 3 --batch 20 --step 1 --grid {each(7, 9, 13)}"
    (usual, changed) = (run_command(options).stdout, run_command("{options} --trace 4").stdout)
    expect printed_cards(usual) != printed_cards(changed) and not changed.contains("Not shown")

    // A number that ends a line may move, so the lines are padded to the same width.
    (before, after) = (chart_cells(usual), chart_cells(changed))
    expect before.size == after.size and before != after
    for at, cell in before {
      expect cell == after[at] or cell.is_digit() or after[at].is_digit()
    }

    expect usual.cut_text("Stiffeners").0 == changed.cut_text("Stiffeners").0
  })
}

fn chart_cells(report: Str) -> List<Char> {
  report.cut_text("░ promising").0.lines().flat_map(line => line.pad_end(80).char_list())
}

test "two ditto marks are refused, though a comma is missing before the second" with scenarios {
  with_tool(() => {
    write_file(
      "t.csv",
      fixtures.targets_csv.replace("16,25,", "16,25,\"").replace("3.40,", "3.40\""),
    )
    expect run_command("m.csv t.csv --csv") == refusal("t.csv:4: {fixtures.open_quote}")
  })
}

test "a note of several lines is refused at the line where its row begins" with scenarios {
  with_tool(() => {
    rows = "10,100.0,17.1,34.3,25.5,23.1,bad,dry\n"
      + "16,100.0,24.6,36.3,23.5,15.6,good,\"glossy\nno crazing\"\n"
      + "26,100.0,38.6,24.9,23.2,13.3,,\n"
    write_record(rows)
    expect run_csv("--fired first.csv --tiles 4") == refusal("first.csv:3: {fixtures.open_quote}")
  })
}

test "a result that's typed at the end of its row is refused" with scenarios {
  with_tool(() => {
    rows = "10,100.0,17.1,34.3,25.5,23.1,bad,dry\n"
    write_record("{rows}16,100.0,24.6,36.3,23.5,15.6,,good\n")
    expect run_csv("--fired first.csv --tiles 4")
      == refusal("first.csv:3: \"good\" is in the notes, but belongs under result")

    write_record("{rows}16,100.0,24.6,36.3,23.5,15.6,good,\n26,100.0,38.6,24.9,23.2,13.3,, BAD \n")
    expect run_csv("--fired first.csv --tiles 4")
      == refusal("first.csv:4: \"BAD\" is in the notes, but belongs under result")
  })
}

test "good or bad may be in a longer note, beside a result or in another kind of file"
    with scenarios {
  set_time_limit(120s)
  with_tool(() => {
    write_file("t.csv", fixtures.targets_csv.replace("to suit our stoneware", "good"))
    rows = "10,100.0,17.1,34.3,25.5,23.1,bad,good\n"
      + "16,100.0,24.6,36.3,23.5,15.6,good,\"glossy, even on the 6\"\" tile\"\n"
      + "26,100.0,38.6,24.9,23.2,13.3,,good colour\n"
    write_record(rows)
    expect run_csv("--fired first.csv --tiles 4") == recorded([
      "27,100.0,19.7,40.2,19.6,20.5",
      "28,100.0,29.2,31.5,28.3,11.0",
      "29,100.0,29.2,39.6,20.5,10.7",
      "30,100.0,29.5,31.3,18.6,20.6",
    ])
  })
}

test "the shelf is blamed with no advice, where no smaller batch would help" with scenarios {
  set_time_limit(120s)
  with_tool(() => {
    write_file("t.csv", fixtures.targets_csv.replace("Kaolin %,8,,", "Kaolin %,23,23,"))
    coarse = run_csv("--step 1")
    expect coarse.exit_code == 1 and coarse.stdout.ends_with("\n26,100,31,29,17,23,,\n")
    expect coarse.stderr == "glaze-tiles: found 26 of 30 tiles: the shelf runs out\n"

    write_file("t.csv", fixtures.targets_csv)
    write_shelf(kaolin: 4)
    expect run_csv("--trace 5") == recorded([], "found 0 of 30 tiles: the shelf runs out")
  })
}

// picking.tests checks that each reason is true. Nothing checks what another run would give, so a
// warning mustn't say.
test "a warning is only its reason, and names no option but the one whose rule is to blame" {
  why = each(Shortfall.all)
  to_blame: List<Text> = match why {
    :too_close => ["--apart"]
    :needs_trace => ["--trace"]
    else => []
  }

  expect explain(why).words().filter(word => word.starts_with("--")).map(word => Text(word))
    == to_blame
  expect not explain(why).has('.')
}

test "--apart doesn't shift the cards of --trace 8, which are far enough apart" with scenarios {
  set_time_limit(120s)
  with_tool(() => {
    result = run_csv("--trace 8")
    expect result.stdout.contains("\n3,100.0,8.0,35.8,24.0,32.2,,\n4,100.0,8.0,39.4,26.8,25.8,,\n")
    expect result == run_csv("--trace 8 --apart 0")
  })
}
