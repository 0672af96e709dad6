// These tests run the real main on a simulated machine.
import server/scenarios { CommandResult, run_command, write_file }
import ./fixtures

fn with_tool(scene: fn()) {
  scenarios.run(main, autostart: false, () => {
    write_file("m.csv", fixtures.materials_csv)
    write_file("t.csv", fixtures.targets_csv)
    scene()
  })
}

fn refusal(message: Str) -> CommandResult {
  CommandResult { exit_code: 2, stderr: "glaze-tiles: {message}\n" }
}

test "a mistake is reported with its file and line" with scenarios {
  with_tool(() => {
    write_file("bad.csv", "name,shelf_g,price_per_kg,SiO2\nA,,1,100\n")
    expect run_command("bad.csv t.csv") == refusal("bad.csv:2: shelf_g is blank")
    expect run_command("m.csv x.csv") == refusal("x.csv: no such file or folder")
    expect run_command("m.csv m.csv") == refusal("m.csv: there is no column measure")
  })
}

test "bad options are refused" with scenarios {
  with_tool(() => {
    expect run_command("m.csv t.csv {each("--step 0.3", "--step 0", "--batch 0", "--step 200")}")
      == refusal("--batch has to be a whole number of --step, and both above 0")
    expect run_command("m.csv t.csv --tiles 0")
      == refusal("--tiles: has to be at least 1 (see --help)")
  })
}

test "prints a card for each tile, and the same ones each time" with scenarios {
  with_tool(() => {
    result = run_command("m.csv t.csv --tiles 5 --grid 20")
    expect result.exit_code == 0 and result.stderr == ""
    expect result.stdout.count("─ Tile ") == 5
    expect run_command("m.csv t.csv --tiles 5 --grid 20") == result
  })
}

test "exits with 1 and says why if there are fewer cards than tiles" with scenarios {
  with_tool(() => {
    short = run_command("m.csv t.csv --batch 1000 --grid 20")
    expect short.exit_code == 1 and short.stdout.count("─ Tile ") == 3
    expect short.stderr
      == "glaze-tiles: found 3 of 30 tiles: the shelf runs out. A smaller --batch would go further\n"

    write_file("cheap.csv", "measure,min,max\ncost,,1\n")
    nothing = run_command("m.csv cheap.csv --grid 10")
    expect nothing.exit_code == 1 and not nothing.stdout.contains("Tile")
    expect nothing.stdout.contains("· off target")  // All the blends are charted instead.
    expect nothing.stderr
      == "glaze-tiles: found 0 of 30 tiles: no blend of the grid meets every target\n"
  })
}
