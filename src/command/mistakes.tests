// What the command refuses, in its options and its files.
import server/scenarios { run_command, write_file }
import ../fixtures
import ../main {
  line_cards, recorded, refusal, run_csv, with_tool, write_line_of_blends, write_record,
}

test "bad options are refused" with scenarios {
  with_tool(() => {
    expect run_command("m.csv t.csv {each("--step 0.3", "--step 0", "--batch 0", "--step 200")}")
      == refusal("--batch has to be a whole number of --step, and both above 0")
    expect run_command("m.csv t.csv --tiles 0")
      == refusal("--tiles: has to be at least 1 (see --help)")
    expect run_command("m.csv t.csv --apart {each("100.5", "100.0001", "-0.0001")}")
      == refusal("--apart: has to be from 0 to 100 (see --help)")
    expect run_command("m.csv t.csv --batch 40 --trace 10.001")
      == refusal("--trace can't be more than a quarter of --batch")
    expect run_command("m.csv t.csv --trace {each("-0.001", "1000001")}")
      == refusal("--trace: has to be from 0 to 1000000 (see --help)")
    expect run_command("m.csv t.csv --trace {each("0.0001", "1g")}")
      == refusal("--trace has to be a number with at most 3 decimal places (see --help)")
    expect run_command("m.csv t.csv --near 100.0001")
      == refusal("--near: has to be from 0 to 100 (see --help)")
    expect run_command("m.csv t.csv --apart {each("1.00001", "2%", "1,5")}")
      == refusal("--apart has to be a number with at most 4 decimal places (see --help)")
  })
}

test "a mistake is reported with its file and line" with scenarios {
  with_tool(() => {
    write_file("bad.csv", "name,shelf_g,price_per_kg,SiO2\nA,,1,100\n")
    expect run_command("bad.csv t.csv") == refusal("bad.csv:2: shelf_g is blank")
    expect run_command("m.csv x.csv") == refusal("x.csv: no such file or folder")
    expect run_command("m.csv m.csv") == refusal("m.csv: there is no column measure")
  })
}

test "two ditto marks are refused, though a comma is missing before the second" with scenarios {
  with_tool(() => {
    write_file(
      "t.csv",
      fixtures.targets_csv.replace("16,25,", "16,25,\"").replace("3.40,", "3.40\""),
    )
    expect run_command("m.csv t.csv --csv") == refusal("t.csv:4: {fixtures.open_quote}")
  })
}

test "a material can't be named like one of the record's columns, if there is a record"
    with scenarios {
  with_tool(() => {
    name = each("Tile", "batch_g", "RESULT", "notes")
    write_file("m.csv", fixtures.materials_csv.replace("Silica", name))
    expect run_command("m.csv t.csv --grid 20 --tiles 1").exit_code == 0
    write_record("")
    expect run_command("m.csv t.csv {each("--csv", "--fired first.csv")}")
      == refusal("m.csv:3: {name} is the name of one of the record's own columns")
  })
}

test "a mistake in a record is reported with its file and line" with scenarios {
  with_tool(() => {
    write_line_of_blends("30,60")
    good = "1,100.0,50.0,20.0,20.0,10.0,good,\n"
    write_record("{good}2,100.0,456,24.4,20.0,10.0,bad,\n")
    expect run_csv("--fired first.csv --grid 50")
      == refusal("first.csv:3: the weights don't total batch_g")

    write_record(good)
    write_record("1,100,58,12,20,10,bad,\n", "second.csv")
    expect run_csv("--fired first.csv --fired second.csv")
      == refusal("second.csv:2: tile 1 is listed twice")
    expect run_csv("--fired first.csv --fired t.csv") == refusal("t.csv:1: there is no column tile")
  })
}

test "a record's missing column is reported at its header, after any blank lines" with scenarios {
  with_tool(() => {
    write_file("first.csv", "\n\ntile,batch_g,Feldspar,Silica,Kaolin,result\n1,100,50,40,10,good\n")
    expect run_command("m.csv t.csv --fired first.csv")
      == refusal("first.csv:3: there is no column Whiting")
  })
}

test "a note of several lines is refused at the line where its row begins" with scenarios {
  with_tool(() => {
    rows = "10,100.0,17.1,34.3,25.5,23.1,bad,dry\n"
      + "16,100.0,24.6,36.3,23.5,15.6,good,\"glossy\nno crazing\"\n"
      + "26,100.0,38.6,24.9,23.2,13.3,,\n"
    write_record(rows)
    expect run_csv("--fired first.csv --tiles 4") == refusal("first.csv:3: {fixtures.open_quote}")
  })
}

test "a result that's typed at the end of its row is refused" with scenarios {
  with_tool(() => {
    rows = "10,100.0,17.1,34.3,25.5,23.1,bad,dry\n"
    write_record("{rows}16,100.0,24.6,36.3,23.5,15.6,,good\n")
    expect run_csv("--fired first.csv --tiles 4")
      == refusal("first.csv:3: \"good\" is in the notes, but belongs under result")

    write_record("{rows}16,100.0,24.6,36.3,23.5,15.6,good,\n26,100.0,38.6,24.9,23.2,13.3,, BAD \n")
    expect run_csv("--fired first.csv --tiles 4")
      == refusal("first.csv:4: \"BAD\" is in the notes, but belongs under result")
  })
}

test "good or bad may be in a longer note, beside a result or in another kind of file"
    with scenarios {
  set_time_limit(120s)
  with_tool(() => {
    write_file("t.csv", fixtures.targets_csv.replace("to suit our stoneware", "good"))
    rows = "10,100.0,17.1,34.3,25.5,23.1,bad,good\n"
      + "16,100.0,24.6,36.3,23.5,15.6,good,\"glossy, even on the 6\"\" tile\"\n"
      + "26,100.0,38.6,24.9,23.2,13.3,,good colour\n"
    write_record(rows)
    expect run_csv("--fired first.csv --tiles 4") == recorded([
      "27,100.0,19.7,40.2,19.6,20.5",
      "28,100.0,29.2,31.5,28.3,11.0",
      "29,100.0,29.2,39.6,20.5,10.7",
      "30,100.0,29.5,31.3,18.6,20.6",
    ])
  })
}

test "no card gets a number that couldn't be read back" with scenarios {
  with_tool(() => {
    write_record("999999,100,50,20,20,10,,\n")
    write_line_of_blends("50,52")
    expect run_csv("--fired first.csv --grid 50 --tiles 1") == line_cards(1_000_000, [52])

    write_line_of_blends("48,52")
    expect run_csv("--fired first.csv --grid 50 --tiles {each(2, 30)}")
      == refusal("the last card would be tile 1000001, and a record's numbers stop at 1000000")
  })
}
