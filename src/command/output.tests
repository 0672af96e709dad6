// What the command prints for a first firing: the report, or the record.
import server/scenarios { CommandResult, run_command, start_command, write_file }
import ../fixtures
import ../main { record_header, run_csv, with_tool, write_line_of_blends, write_targets }

fn expect_blends(options: Str, count: Str) {
  result = run_command("m.csv t.csv --tiles 1 {options}")
  expect result.exit_code == 0 and result.stdout.lines()[0].contains(" of {count} blends")
}

test "the report has the summary, the chart with its tiles, the cards and the shelf's account"
    with scenarios {
  with_tool(() => {
    report = """
      Promising: 36 of 1,771 blends (2.0%)

      Measure             Target       Met by      All blends       Promising
      formers     mol %   66 to 76      26.4%   0.00 to 99.94  66.83 to 75.84
      stiffeners  mol %   6 to 10       26.6%   0.00 to 32.23    6.09 to 9.91
      melters     mol %   16 to 25      18.9%  0.00 to 100.00  16.01 to 24.79
      expansion   ppm/°C  6.2 to 7.4    26.8%   3.50 to 14.71    6.26 to 7.38
      cost        per kg  3.4 or less   79.1%    2.10 to 4.20    2.69 to 3.37
      Kaolin %            8 or more     75.1%  0.00 to 100.00  10.00 to 30.00

      Stiffeners
              │     ·                      ·        · ·
          10% ┤  ··      · ·                      ·        · ·      ·  ·
              │         ·       · ░       ·                       ·        ·  ·
              │·                       · ░     · ░                      ·         ·
              │      3·                      ·        · ░
              │     ·      · ░                               · ░      ·  ░
           9% ┤                   · ░      ░ ·                     ·         ·  ·
              │ ··                       ·       ·  ░                               ·
              │·       ··                               · ░         1
              │               ·░      ░ ·                      · ░      ·  ░
              │                     ·        ░ ░                               ·  ·
           8% ┤    ··                              · ░
              │          · ░     ░                        · ░      ·  ░
              │                 ·       ░ ·                               ·  ░
              │·                               · ░                              ·  ·
           7% ┤      ··    · ░                       · ░      ░  ·
              │                    ░ ·                               ·  ░
              │                           · ·                              ·  2
              │ · ·    ··                       ·  ░     ░
              │                ·                                ·  ░
           6% ┤                      · ·    ·                         ·  ·
              │    ··                         ·      ·                          ·
              └──────┬────────────┬────────────┬────────────┬────────────┬───────────
                    16%          18%          20%          22%          24%
                                                                              Melters
      ░ promising   · off target   Numbers are tiles, moved a little where they crowd.

      ┌─ Tile 1 ──────────────────┐ ┌─ Tile 2 ──────────────────┐
      │             add  total    │ │             add  total    │
      │ ☐ Feldspar  0 g    0 g    │ │ ☐ Feldspar  4 g    4 g    │
      │ ☐ Silica    8 g    8 g    │ │ ☐ Silica    7 g   11 g    │
      │ ☐ Whiting   6 g   14 g    │ │ ☐ Whiting   6 g   17 g    │
      │ ☐ Kaolin    6 g   20 g    │ │ ☐ Kaolin    3 g   20 g    │
      │                           │ │                           │
      │ formers     68.32  mol %  │ │ formers     68.61  mol %  │
      │ stiffeners   8.46  mol %  │ │ stiffeners   6.60  mol %  │
      │ melters     23.22  mol %  │ │ melters     24.79  mol %  │
      │ expansion    6.27  ppm/°C │ │ expansion    7.04  ppm/°C │
      │ cost         2.69  per kg │ │ cost         2.89  per kg │
      └───────────────────────────┘ └───────────────────────────┘
      ┌─ Tile 3 ──────────────────┐
      │             add  total    │
      │ ☐ Feldspar  9 g    9 g    │
      │ ☐ Silica    5 g   14 g    │
      │ ☐ Whiting   3 g   17 g    │
      │ ☐ Kaolin    3 g   20 g    │
      │                           │
      │ formers     74.65  mol %  │
      │ stiffeners   9.33  mol %  │
      │ melters     16.01  mol %  │
      │ expansion    7.01  ppm/°C │
      │ cost         3.37  per kg │
      └───────────────────────────┘

      Material  On the shelf  Used    Left  Cost
      Feldspar        1500 g  13 g  1487 g  0.05
      Silica          1000 g  20 g   980 g  0.05
      Whiting          800 g  15 g   785 g  0.03
      Kaolin           600 g  12 g   588 g  0.04
      Total                   60 g          0.18

      """
    expect run_command("m.csv t.csv --tiles 3 --batch 20 --step 1")
      == CommandResult { stdout: report }
  })
}

test "prints a card for each tile, and the same ones each time" with scenarios {
  with_tool(() => {
    result = run_command("m.csv t.csv --tiles 5 --grid 20")
    expect result.exit_code == 0 and result.stderr == ""
    expect result.stdout.count("─ Tile ") == 5
    expect run_command("m.csv t.csv --tiles 5 --grid 20") == result
  })
}

// test/run.sh has the grids that are too large for a test.
test "the grid is the one that was asked for, unless the scale is coarser" with scenarios {
  with_tool(() => {
    expect_blends("--grid 19 --batch 10 --step 0.5", "1,540")
    expect_blends("--grid 20 --batch 10 --step 0.5", "1,771")
    expect_blends("--grid {each(21, 10_000)} --batch 10 --step 0.5", "1,771")
  })
}

test "--csv prints the cards in place of the report, with the same exit code and warning"
    with scenarios {
  with_tool(() => {
    write_line_of_blends("48,52")
    rows = "1,100.0,48.0,22.0,20.0,10.0,,\n2,100.0,50.0,20.0,20.0,10.0,,\n3,100.0,52.0,18.0,20.0,10.0,,\n"
    command = "m.csv t.csv --grid 100 --tiles {each(3, 4)}"
    expect run_command("{command} --csv")
      == CommandResult { ..run_command(command), stdout: record_header + rows }
  })
}

test "--csv quotes a name with a comma, and has weights that were rounded to meet the targets"
    with scenarios {
  with_tool(() => {
    write_file("m.csv", fixtures.materials_csv.replace("Feldspar", "\"Spar, soda\""))
    write_targets("\"Spar, soda %\",33.3,70\nWhiting %,0,0\nKaolin %,0,0")
    header = record_header.replace("Feldspar", "\"Spar, soda\"")
    expect run_csv("--grid 3 --step 1 --tiles 2")
      == CommandResult { stdout: "{header}1,100,34,66,0,0,,\n2,100,67,33,0,0,,\n" }
  })
}

test "a closed pipe ends it quietly, and not as a success" with scenarios {
  with_tool(() => {
    tool = start_command("m.csv t.csv --tiles 5 --grid 20")
    tool.close_output()
    expect tool.wait_for_exit(1m) == 141 and tool.stderr() == ""
  })
}
