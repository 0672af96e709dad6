// What the command says when there are fewer cards than tiles.
import server/scenarios { run_command, write_file }
import ../fixtures
import ../main {
  line_cards, recorded, run_csv, with_tool, write_line_of_blends, write_record, write_shelf,
}

test "exits with 1 and says why if there are fewer cards than tiles" with scenarios {
  with_tool(() => {
    short = run_command("m.csv t.csv --batch 1000 --grid 20")
    expect short.exit_code == 1 and short.stdout.count("─ Tile ") == 3
    expect short.stderr == "glaze-tiles: found 3 of 30 tiles: the shelf runs out\n"

    write_file("cheap.csv", "measure,min,max\ncost,,1\n")
    nothing = run_command("m.csv cheap.csv --grid 10")
    expect nothing.exit_code == 1 and not nothing.stdout.contains("Tile")
    expect nothing.stdout.contains("· off target")  // All the blends are charted instead.
    expect nothing.stderr
      == "glaze-tiles: found 0 of 30 tiles: no blend of the grid meets every target\n"
  })
}

test "says so when a powder that's needed isn't on the shelf at all" with scenarios {
  with_tool(() => {
    write_shelf(whiting: 0)
    result = run_command("m.csv t.csv --grid 20")
    expect result.exit_code == 1
      and result.stderr
        == "glaze-tiles: found 0 of 30 tiles: the rest would need a material that isn't on the shelf\n"
  })
}

test "less than a step of a powder counts as none" with scenarios {
  with_tool(() => {
    write_shelf(whiting: 0.05)
    expect run_csv("--grid 100")
      == recorded([], "found 0 of 30 tiles: the rest would need a material that isn't on the shelf")
  })
}

test "the shelf is blamed with no advice, where no smaller batch would help" with scenarios {
  set_time_limit(120s)
  with_tool(() => {
    write_file("t.csv", fixtures.targets_csv.replace("Kaolin %,8,,", "Kaolin %,23,23,"))
    coarse = run_csv("--step 1")
    expect coarse.exit_code == 1 and coarse.stdout.ends_with("\n26,100,31,29,17,23,,\n")
    expect coarse.stderr == "glaze-tiles: found 26 of 30 tiles: the shelf runs out\n"

    write_file("t.csv", fixtures.targets_csv)
    write_shelf(kaolin: 4)
    expect run_csv("--trace 5") == recorded([], "found 0 of 30 tiles: the shelf runs out")
  })
}

test "the shelf is blamed for holding back a card near a good tile" with scenarios {
  with_tool(() => {
    write_shelf(feldspar: 47)
    write_line_of_blends("46,60")
    write_record("5,100,44,26,20,10,good,\n")
    expect run_csv("--fired first.csv --grid 50 --tiles 2")
      == line_cards(6, [46], "found 1 of 2 tiles: the shelf runs out")
  })
}

test "the reason goes by the --apart that was given, though the cards are those of --apart 0"
    with scenarios {
  with_tool(() => {
    write_shelf(feldspar: 49)
    write_line_of_blends("49,50")
    expect run_csv("--grid 100 --tiles 2 --trace 1 --apart 0")
      == line_cards(1, [49], "found 1 of 2 tiles: the shelf runs out")
    expect run_csv("--grid 100 --tiles 2 --trace 1")
      == line_cards(1, [49], "found 1 of 2 tiles: the rest would be closer than --apart allows")
  })
}
