// How --fired and --near choose the cards after a firing.
import server/scenarios { run_command }
import ../main {
  line_cards, recorded, run_csv, with_tool, write_line_of_blends, write_record, write_shelf,
}

test "a record with no rows changes no card" with scenarios {
  with_tool(() => {
    write_record("")
    write_line_of_blends("30,60")
    expect run_csv("--fired first.csv --grid 50 --near 0") == run_csv("--grid 50")

    write_line_of_blends(each("0,4", "1,9"))
    options = "--grid 100 --tiles 3 --trace {each(3, 9)}"
    expect run_csv("--fired first.csv {options}") == run_csv(options)
  })
}

test "new cards keep away from fired tiles, which take nothing from the shelf" with scenarios {
  with_tool(() => {
    write_shelf(feldspar: 100)
    write_line_of_blends("46,54")
    write_record("3,100,46,24,20,10,,\n7,250,125,50,50,25,bad,\n1,100.0,54.0,16.0,20.0,10.0,,\n")
    expect run_csv("--fired first.csv --grid 100 --tiles 2") == line_cards(8, [48, 52])
  })
}

test "even with --apart 0, a fired recipe isn't repeated" with scenarios {
  with_tool(() => {
    write_line_of_blends("49,51")
    write_record("1,30,15,6,6,3,,\n")
    why = "too few promising blends still meet the targets as different cards on this scale"
    expect run_csv("--fired first.csv --grid 100 --tiles 3 --apart 0")
      == line_cards(2, [49, 51], "found 2 of 3 tiles: {why}")
  })
}

test "new cards are within 5% of a good tile, on any batch and scale" with scenarios {
  with_tool(() => {
    write_line_of_blends("30,60")
    write_record("12,100.0,50.0,20.0,20.0,10.0,Good,\"glossy, no crazing\"\n")
    expect run_csv("--fired first.csv --grid 50 --tiles 4 --batch 200 --step 1") == recorded([
      "13,200,92,48,40,20",
      "14,200,96,44,40,20",
      "15,200,104,36,40,20",
      "16,200,108,32,40,20",
    ])
  })
}

test "no new card is nearer to a bad tile, from any of the records" with scenarios {
  with_tool(() => {
    write_line_of_blends("30,60")
    write_record("1,100,50,20,20,10,good,\n")
    write_record("2,100,58,12,20,10,BAD,ran\n", "second.csv")
    why = "the rest would be too far from a good tile, or nearer to a bad one"
    expect run_csv("--fired first.csv --fired second.csv --grid 50 --tiles 6 --near 6")
      == line_cards(3, [44, 46, 48, 52, 54], "found 5 of 6 tiles: {why}")
  })
}

test "the report counts the fired tiles, and each card names its nearest good one" with scenarios {
  with_tool(() => {
    write_line_of_blends("46,56")
    write_record(
      "9,100,46,24,20,10,good,\n4,50,25,10,10,5,good,\n2,100,52,18,20,10,good,\n7,100,56,14,20,10,bad,\n5,1,1,0,0,0,,\n"
    )
    report = run_command("m.csv t.csv --grid 50 --fired first.csv").stdout
    expect report.contains("\n\nFired: 5 tiles, 3 good, 1 bad\n\n")
    expect report.count("─ Tile ") == 2
      and report.contains("─ Tile 10 ")
      and report.contains("─ Tile 11 ")
    expect report.split_text("Nearest good tile: ").list()[1..].map(rest => rest.cut(' ').0)
      == ["4", "2"]

    summary = run_command("m.csv t.csv --grid 50").stdout.cut_text("Stiffeners").0
    expect report.starts_with(summary)
  })
}
