import sim
import ./fixtures { batch_of, mistake_in, powders }

test "has a row for each card, and quotes a name only if it has a comma or a quote" {
  var mixed = powders()
  (mixed[0].name, mixed[1].name, mixed[3].name) = ("Soda spar", "2\" flint", "Kaolin, EPK")
  names = "tile,batch_g,Soda spar,\"2\"\" flint\",Whiting,\"Kaolin, EPK\",result,notes\n"
  var filled = Tray(Order { tiles: 2, batch: batch_of(5, 0.05), targets: [], shelf: [9, 9, 9, 9] })
  expect text(filled, mixed) == names

  expect filled.add([41, 30, 20, 9]) and filled.add([100, 0, 0, 0])
  expect text(filled, mixed)
    == "{names}1,5.00,2.05,1.50,1.00,0.45,,\n2,5.00,5.00,0.00,0.00,0.00,,\n"
}

test "what is printed is read back as exactly the same recipes" (count: u8) {
  var mixed = powders()
  for slot in 0..4 {
    mixed[slot].name =
      sim.one_of(["\"", "a, b", "ÉPK ", "福島長石", "=", "\u{feff}", ""]) + "{slot}"
  }

  step = sim.one_of([1, 5, 20, 100, 250, 1000, 7000])
  steps = sim.one_of([1 + Sim.below(2000), 1_000_000_000 / step])
  batch = batch_of(fixtures.grams_of(steps * step), fixtures.grams_of(step))
  var filled = Tray(Order { tiles: 30, batch, targets: [], shelf: [1_000_000; 4] })
  for _ in 0..count % 8 { _ = filled.add(fixtures.any_blend(steps)) }

  tiles = read(text(filled, mixed), mixed, [])
  expect tiles.size == filled.cards.size
  for at, tile in tiles {
    expect tile.number == at + 1 and tile.batch == batch.weight and tile.verdict == :unsure
    expect tile.weights.map(weight => weight.units) == filled.cards[at].map(part => part * step)
  }
}

test "reads columns in any order and any case, as a spreadsheet saves them" {
  var mixed = powders()
  mixed[3].name = "Kaolin Été"
  tiles = read(
    "\u{feff}Result, KAOLIN éTÉ ,whiting,Silica,Feldspar,Batch_G,tile\r\n"
      + " GOOD ,1,2,3,4.005,10.005,7\r\n,,,,,,\r\nBad,0,0,0,1,1,2.0\r\n,0,0,1,0,1,1000000\r\n",
    mixed,
    [],
  )
  expect tiles.map(tile => tile.number) == [7, 2, 1_000_000]
  expect tiles.map(tile => tile.verdict) == [:good, :bad, :unsure]
  expect tiles[0].batch == 10.005 and tiles[0].weights == [4.005, 3, 2, 1]
}

const header = "tile,batch_g,Feldspar,Silica,Whiting,Kaolin,result,notes\n"

// Tile 9 is in another record.
fn mistake_in_record(page: Str) -> Text {
  earlier = read("{header}9,4,1,1,1,1,,", powders(), [])
  mistake_in(() => read(page, powders(), earlier))
}

fn mistake_in_row(row: Str) -> Text { mistake_in_record("{header}1,4,1,1,1,1,good,\n{row}") }

test "points out a mistake in a row" {
  expect mistake_in_row("2,4,1,1,1,1,,cone 6") == "none"
  expect mistake_in_row(
    "{each("", "0", "-1", "1.5", "two", "1000001", "9223372036854775807")},4,1,1,1,1,,"
  ) == "3: tile has to be a whole number from 1 to 1000000"
  expect mistake_in_row("01,4,1,1,1,1,,") == "3: tile 1 is listed twice"
  expect mistake_in_row("9,4,1,1,1,1,,") == "3: tile 9 is listed twice"
  expect mistake_in_row("2,,1,1,1,1,,") == "3: batch_g is blank"
  expect mistake_in_row("2,3,1,,1,1,,") == "3: Silica is blank"
  expect mistake_in_row("2,0,0,0,0,0,,") == "3: batch_g has to be above 0"
  expect mistake_in_row("2,{each("3.999", "4.001")},1,1,1,1,,")
    == "3: the weights don't total batch_g"
  expect mistake_in_row("2,4,1,1,1,1,{each("ok", "unsure", "good?")},")
    == "3: result has to be good, bad or blank"
}

test "refuses what the other files do in a number or a note" {
  expect mistake_in_row("2,4,1,1,1,{each("-1", "1 g", "1000001", "1.0001")},,")
    == "3: Kaolin has to be a number from 0 to 1000000, with at most 3 decimal places"
  expect mistake_in_row("2,4,1,1,1,1,,6").ends_with("may come from a decimal comma")
  expect mistake_in_row("2,4,1,1,1,1,,\"\n3,4,1,1,1,1,,\"").starts_with("3: a quote")
}

test "a mistake in the columns is on the header's line" {
  expect mistake_in_record(each(header, header.replace(",notes", ""))) == "none"
  missing = each("tile", "batch_g", "Whiting", "result")
  expect mistake_in_record(header.replace("{missing},", "")) == "1: there is no column {missing}"
  expect mistake_in_record("") == "1: there is no column tile"
  expect mistake_in_record("\u{feff}\u{feff}\n\na\nb") == "3: there is no column tile"
  expect mistake_in_record("\u{feff}\r\n\n{header.replace("notes", "cone")}")
    == "3: the column \"cone\" isn't known"
  expect mistake_in_record("\n{header.replace("notes", "SILICA")}").starts_with("2: ")
}

fn as_typed(word: Str) -> Text {
  letters = word.char_list().map(c => sim.one_of(["{c}", "{c}".upper_ascii()])).join("")
  spaces: List<Text> = ["", " ", "\t ", "\u{a0}"]
  cell = sim.one_of(spaces) + letters + sim.one_of(spaces)
  sim.one_of([cell, "\"{cell}\""])
}

// A row that's printed with --csv and then has a word typed into it, in any of its cells.
test "a tile's only good or bad is never passed over, wherever it's typed" (is_good: Bool) {
  var cells: List<(Text, Text)> = [("tile", "1"), ("batch_g", "4"), ("result", ""), ("notes", "")]
  cells.extend(powders().map(powder => (powder.name, Text("1"))))
  cells = cells.sorted_by(_ => Sim.below(100))
  at = each(0..8)
  for edit (_, cell) in cells {
    if cell.is_empty() { cell = as_typed("") }
  }

  cells[at].1 = as_typed(if is_good { "good" } else { "bad" })

  page = "{cells.map(cell => cell.0).join(",")}\n{cells.map(cell => cell.1).join(",")}\n"
  if cells[at].0 == "result" {
    expect read(page, powders(), []).map(tile => tile.verdict)
      == [if is_good { :good } else { :bad }]
  } else {
    expect read(page, powders(), []) fails Mistake { line: 2, .. }
  }
}

test "any other note leaves the result as it's given" (verdict: Verdict) {
  note = each("", "good colour", "not bad", "good?", "good bad", "good", "bad")
  if verdict is :unsure and note is "good" | "bad" { return }
  result = as_typed(if verdict is :unsure { "" } else { verdict.name })
  tiles = read("{header}1,4,1,1,1,1,{result},{as_typed(note)}", powders(), [])
  expect tiles.map(tile => tile.verdict) == [verdict]
}
