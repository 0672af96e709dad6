// How --fired and --near choose the cards after a firing.
import server/scenarios { CommandResult, run_command }
import ../main {
  line_cards, recorded, run_csv, with_tool, write_line_of_blends, write_record, write_shelf,
}

test "a record with no rows changes no card" with scenarios {
  with_tool(() => {
    write_record("")
    write_line_of_blends("30,60")
    expect run_csv("--fired first.csv --grid 50 --near 0") == run_csv("--grid 50")

    write_line_of_blends(each("0,4", "1,9"))
    options = "--grid 100 --tiles 3 --trace {each(3, 9)}"
    expect run_csv("--fired first.csv {options}") == run_csv(options)
  })
}

test "new cards keep away from fired tiles, which take nothing from the shelf" with scenarios {
  with_tool(() => {
    write_shelf(feldspar: 100)
    write_line_of_blends("46,54")
    write_record("3,100,46,24,20,10,,\n7,250,125,50,50,25,bad,\n1,100.0,54.0,16.0,20.0,10.0,,\n")
    expect run_csv("--fired first.csv --grid 100 --tiles 2") == line_cards(8, [48, 52])
  })
}

test "even with --apart 0, a fired recipe isn't repeated" with scenarios {
  with_tool(() => {
    write_line_of_blends("49,51")
    write_record("1,30,15,6,6,3,,\n")
    why = "too few promising blends still meet the targets as different cards on this scale"
    expect run_csv("--fired first.csv --grid 100 --tiles 3 --apart 0")
      == line_cards(2, [49, 51], "found 2 of 3 tiles: {why}")
  })
}

test "new cards are within 5% of a good tile, on any batch and scale" with scenarios {
  with_tool(() => {
    write_line_of_blends("30,60")
    write_record("12,100.0,50.0,20.0,20.0,10.0,Good,\"glossy, no crazing\"\n")
    expect run_csv("--fired first.csv --grid 50 --tiles 4 --batch 200 --step 1") == recorded([
      "13,200,92,48,40,20",
      "14,200,96,44,40,20",
      "15,200,104,36,40,20",
      "16,200,108,32,40,20",
    ])
  })
}

test "no new card is nearer to a bad tile, from any of the records" with scenarios {
  with_tool(() => {
    write_line_of_blends("30,60")
    write_record("1,100,50,20,20,10,good,\n")
    write_record("2,100,58,12,20,10,BAD,ran\n", "second.csv")
    why = "the rest would be too far from a good tile, or nearer to a bad one"
    expect run_csv("--fired first.csv --fired second.csv --grid 50 --tiles 6 --near 6")
      == line_cards(3, [44, 46, 48, 52, 54], "found 5 of 6 tiles: {why}")
  })
}

test "the report counts the fired tiles, and each card names its nearest good one" with scenarios {
  with_tool(() => {
    write_line_of_blends("46,56")
    write_record(
      "9,100,46,24,20,10,good,\n4,50,25,10,10,5,good,\n2,100,52,18,20,10,good,\n7,100,56,14,20,10,bad,\n5,1,1,0,0,0,,\n"
    )
    report = run_command("m.csv t.csv --grid 50 --fired first.csv").stdout
    expect report.contains("\n\nFired: 5 tiles, 3 good, 1 bad\n\n")
    expect report.count("─ Tile ") == 2
      and report.contains("─ Tile 10 ")
      and report.contains("─ Tile 11 ")
    expect report.split_text("Nearest good tile: ").list()[1..].map(rest => rest.cut(' ').0)
      == ["4", "2"]

    summary = run_command("m.csv t.csv --grid 50").stdout.cut_text("Stiffeners").0
    expect report.starts_with(summary)
  })
}

const next_report: [u8] = embed "next_report.txt"

test "the whole report has the new numbers on its chart and cards, and marks the fired tiles"
    with scenarios {
  with_tool(() => {
    write_record(
      "2,100.0,0.2,37.1,31.7,31.0,good,\n"
        + "10,100.0,17.1,34.3,25.5,23.1,bad,dry\n"
        + "16,100.0,24.6,36.3,23.5,15.6,good,\n"
        + "26,100.0,38.6,24.9,23.2,13.3,,\n"
    )
    expect run_command("m.csv t.csv --fired first.csv --tiles 4 --grid 100 --trace 5")
      == CommandResult { stdout: next_report.utf8_lossy() }
  })
}

test "the example's own record leads to twelve larger cards on a short shelf" with scenarios {
  set_time_limit(120s)
  with_tool(() => {
    var rows = ""
    for number, row in run_command("m.csv t.csv --csv").stdout.lines() {
      result = if number is 16 | 22 { "good" } else { "bad" }
      if number > 0 { rows.add(row.replace(",,", ",{result},\n")) }
    }

    write_record(rows)
    write_shelf(feldspar: 1000, whiting: 300, kaolin: 200)
    cards: List<Text> = [
      "31,120.0,29.7,48.2,26.5,15.6",
      "32,120.0,29.9,48.7,24.1,17.3",
      "33,120.0,30.5,46.7,22.7,20.1",
      "34,120.0,31.4,46.2,29.2,13.2",
      "35,120.0,31.5,48.8,26.5,13.2",
      "36,120.0,31.9,45.6,25.6,16.9",
      "37,120.0,32.3,46.8,23.2,17.7",
      "38,120.0,32.6,48.0,24.1,15.3",
      "39,120.0,34.0,42.8,24.1,19.1",
      "40,120.0,34.3,44.0,25.0,16.7",
      "41,120.0,34.8,45.2,22.5,17.5",
      "42,120.0,34.9,41.4,26.5,17.2",
    ]
    expect run_csv("--fired first.csv --batch 120")
      == recorded(cards, "found 12 of 30 tiles: the shelf runs out")
  })
}
