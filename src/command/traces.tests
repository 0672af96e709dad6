// How --trace leaves the smallest weights off the cards.
import server/scenarios { CommandResult, run_command }
import ../main {
  line_cards, printed_cards, recorded, run_csv, with_tool, write_line_of_blends, write_record,
  write_shelf, write_targets,
}

const needs_trace = "the rest would need a weight under --trace"

fn chart_cells(report: Str) -> List<Char> {
  report.cut_text("░ promising").0.lines().flat_map(line => line.pad_end(80).char_list())
}

test "--trace 1 changes only the example's tile 2, which becomes tile 1" with scenarios {
  set_time_limit(120s)
  with_tool(() => {
    usual = run_command("m.csv t.csv --csv")
    before = "\n1,100.0,0.0,45.6,32.3,22.1,,\n2,100.0,0.2,37.1,31.7,31.0,,\n"
    after = "\n1,100.0,0.0,37.3,31.7,31.0,,\n2,100.0,0.0,45.6,32.3,22.1,,\n"
    expect usual.stdout.contains(before)
    expect run_csv("--trace 1") == CommandResult { stdout: usual.stdout.replace(before, after) }
    expect run_csv("--trace 0.2") == usual
  })
}

test "traces go to the first of the largest weights, and just --trace stays" with scenarios {
  set_time_limit(120s)
  with_tool(() => {
    write_targets("Silica %,0,0\nWhiting %,49.8,49.8\nKaolin %,,0.4")
    expect run_csv("--tiles 1 --trace 1") == recorded(["1,100.0,50.2,0.0,49.8,0.0"])

    write_targets("Feldspar %,,80\nSilica %,,0.6\nWhiting %,20,20\nKaolin %,,0.7")
    expect run_csv("--tiles 1 --trace 0.75") == recorded(["1,100.0,80.0,0.0,20.0,0.0"])

    write_targets("Feldspar %,25,25\nSilica %,25,25\nWhiting %,25,25")
    expect run_csv("--tiles 1 --batch 40 --trace 10") == recorded(["1,40.0,10.0,10.0,10.0,10.0"])
  })
}

test "--trace is in grams, on any batch and scale" with scenarios {
  with_tool(() => {
    write_targets("Kaolin %,,30\nWhiting %,10,25\nformers,66,")
    expect run_csv("--tiles 8 --batch 50 --step 0.5 --trace 4") == recorded([
      "1,50.0,0.0,30.0,5.0,15.0",
      "2,50.0,0.0,45.0,5.0,0.0",
      "3,50.0,7.5,30.0,12.5,0.0",
      "4,50.0,11.5,11.0,12.5,15.0",
      "5,50.0,23.0,22.0,5.0,0.0",
      "6,50.0,30.0,0.0,5.0,15.0",
      "7,50.0,30.5,7.0,12.5,0.0",
      "8,50.0,45.0,0.0,5.0,0.0",
    ])
  })
}

test "a fired tile keeps its traces, so a card without them is a new recipe" with scenarios {
  set_time_limit(120s)
  with_tool(() => {
    write_line_of_blends(",0.5")
    write_record("7,100.0,0.5,69.5,20.0,10.0,good,\n")
    expect run_csv("--fired first.csv --tiles 1 --apart 0 --trace 1") == line_cards(8, [0])
  })
}

test "a card that would miss a target without its trace gives way to another, if there is one"
    with scenarios {
  with_tool(() => {
    write_line_of_blends("1,9")
    expect run_csv("--grid 100 --tiles 2") == line_cards(1, [1, 9])
    expect run_csv("--grid 100 --tiles 2 --trace 3") == line_cards(1, [3, 9])
    expect run_csv("--grid 100 --tiles 2 --trace 9")
      == line_cards(1, [9], "found 1 of 2 tiles: {needs_trace}")
    expect run_csv("--grid 100 --tiles 2 --trace 9.001")
      == line_cards(1, [], "found 0 of 2 tiles: {needs_trace}")
  })
}

test "leaving a trace off never repeats another card or a fired tile" with scenarios {
  with_tool(() => {
    write_line_of_blends("0,4")
    expect run_csv("--grid 100 --tiles 3 --trace 3")
      == line_cards(1, [0, 4], "found 2 of 3 tiles: {needs_trace}")

    write_line_of_blends("0,2")
    write_record("1,100,0,70,20,10,,\n")
    expect run_csv("--fired first.csv --grid 100 --tiles 1 --trace 3")
      == line_cards(2, [], "found 0 of 1 tile: {needs_trace}")
  })
}

test "leaving a trace off never strays from a good tile, or overdraws the shelf" with scenarios {
  with_tool(() => {
    write_line_of_blends("0,8")
    write_record("1,100,6,64,20,10,good,\n")
    expect run_csv("--fired first.csv --grid 100 --tiles 1") == line_cards(2, [1])
    expect run_csv("--fired first.csv --grid 100 --tiles 1 --trace 2") == line_cards(2, [2])

    write_shelf(silica: 69)
    write_line_of_blends("0,2")
    expect run_csv("--grid 100 --tiles 1") == line_cards(1, [1])
    expect run_csv("--grid 100 --tiles 1 --trace 2") == line_cards(1, [2])
  })
}

test "the report goes by the new weights" with scenarios {
  with_tool(() => {
    write_targets("Silica %,0,0\nWhiting %,45,45\nKaolin %,,5")
    options = "m.csv t.csv --tiles 1 --batch 20 --step 1"
    expect printed_cards(run_command(options).stdout) == [[10_000, 0, 9000, 1000]]
    report = run_command("{options} --trace 2").stdout
    expect printed_cards(report) == [[11_000, 0, 9000, 0]]

    // With no kaolin on the shelf, the same card is chosen outright.
    write_shelf(kaolin: 0.5)
    expect run_command("{options} --trace 2").stdout == run_command(options).stdout
    expect run_command(options).stdout.cut_text("Material ").0 == report.cut_text("Material ").0
    expect report.contains("Feldspar        1500 g  11 g  1489 g")
      and report.contains("Kaolin           600 g   0 g   600 g")
  })
}

test "the counts and the chart's shading stay, even if rounded cards had widened the chart"
    with scenarios {
  with_tool(() => {
    write_targets("Kaolin %,,30\nWhiting %,10,25\nformers,66,")
    options = "m.csv t.csv --tiles 3 --batch 20 --step 1 --grid {each(7, 9, 13)}"
    (usual, changed) = (run_command(options).stdout, run_command("{options} --trace 4").stdout)
    expect printed_cards(usual) != printed_cards(changed) and not changed.contains("Not shown")

    // A number that ends a line may move, so the lines are padded to the same width.
    (before, after) = (chart_cells(usual), chart_cells(changed))
    expect before.size == after.size and before != after
    for at, cell in before {
      expect cell == after[at] or cell.is_digit() or after[at].is_digit()
    }

    expect usual.cut_text("Stiffeners").0 == changed.cut_text("Stiffeners").0
  })
}
