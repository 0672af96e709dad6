// How --apart keeps the cards from being too alike.
import server/scenarios { CommandResult, run_command, write_file }
import ../fixtures
import ../main { printed_cards, run_csv, with_tool, write_shelf }

// Three blends meet these targets, and each differs from the next by 1% of the batch.
fn write_three_blends() {
  write_file(
    "m.csv",
    """
      name,shelf_g,price_per_kg,SiO2,Al2O3,Na2O,K2O,CaO,LOI,notes
      Feldspar,1500,4.20,68.5,17.0,3.0,10.0,0.3,0.3,lot 12
      Silica,1000,2.60,95,,,,,,200 mesh
      Whiting,800,2.10,,,,,55.5,43.9,
      Kaolin,600,3.40,45.7,37.4,0.1,0.3,0.2,14.9,
      """,
  )
  write_file(
    "t.csv",
    "measure,min,max,notes\nFeldspar %,49,51,cone 6\nWhiting %,20,20,\nKaolin %,10,10,\n",
  )
}

fn expect_too_close(result: CommandResult, feldspar_milligrams: [Int]) {
  expect printed_cards(result.stdout).map(card => Int(card[0])) == feldspar_milligrams
  expect result.exit_code == 1
    and result.stderr
      == "glaze-tiles: found 2 of 3 tiles: the rest would be closer than --apart allows\n"
}

test "cards differ by --apart percent of the batch, and exactly that is enough" with scenarios {
  with_tool(() => {
    write_three_blends()
    command = "m.csv t.csv --tiles 3 --grid 100"
    expect_too_close(run_command(command), [49_000, 51_000])
    expect_too_close(run_command("{command} --batch 250 --step 0.5 --apart 1.0001"), [
      122_500, 127_500,
    ])

    all_three = run_command("{command} --apart 1")
    expect all_three.exit_code == 0 and printed_cards(all_three.stdout).size == 3
    expect run_command("{command} --apart 0") == all_three
    expect printed_cards(run_command("{command} --apart 100").stdout).size == 1
  })
}

test "a tight shelf gives fewer tiles that differ, and not the same glaze many times"
    with scenarios {
  with_tool(() => {
    write_shelf(silica: 500)
    result = run_command("m.csv t.csv --grid 100")
    printed = printed_cards(result.stdout)
    expect fixtures.least_difference(printed) >= 2000
    expect printed.size >= 21 and result.exit_code == 1
    expect result.stderr.ends_with("the shelf runs out\n")
  })
}

test "--apart doesn't shift the cards of --trace 8, which are far enough apart" with scenarios {
  set_time_limit(120s)
  with_tool(() => {
    result = run_csv("--trace 8")
    expect result.stdout.contains("\n3,100.0,8.0,35.8,24.0,32.2,,\n4,100.0,8.0,39.4,26.8,25.8,,\n")
    expect result == run_csv("--trace 8 --apart 0")
  })
}
