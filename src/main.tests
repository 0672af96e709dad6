// These tests run the real main on a simulated machine.
import server/scenarios { CommandResult, run_command, write_file }
import ./fixtures

fn with_tool(scene: fn()) {
  scenarios.run(main, autostart: false, () => {
    write_file("m.csv", fixtures.materials_csv)
    write_file("t.csv", fixtures.targets_csv)
    scene()
  })
}

fn refusal(message: Str) -> CommandResult {
  CommandResult { exit_code: 2, stderr: "glaze-tiles: {message}\n" }
}

test "a mistake is reported with its file and line" with scenarios {
  with_tool(() => {
    write_file("bad.csv", "name,shelf_g,price_per_kg,SiO2\nA,,1,100\n")
    expect run_command("bad.csv t.csv") == refusal("bad.csv:2: shelf_g is blank")
    expect run_command("m.csv x.csv") == refusal("x.csv: no such file or folder")
    expect run_command("m.csv m.csv") == refusal("m.csv: there is no column measure")
  })
}
