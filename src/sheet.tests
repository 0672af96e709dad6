// Three columns, with the notes at any place among them.
type Place = Int where 0 <= it <= 2

fn line_of(key: Str, value: Str, note: Str, place: Place) -> Text {
  var cells: List<Text> = [key, value]
  cells.insert(place, note)
  "{cells.join(",")}\n"
}

fn file_of(notes: [Text], place: Place) -> Text {
  line_of("key", "value", "notes", place)
    + List.filled_by(notes.size, at => line_of("k{at}", "v{at}", notes[at], place)).join("")
}

fn expect_every_row(rows: [Row], count: Size) {
  expect rows.size == count
  for at, row in rows {
    expect row.text("key") == "k{at}" and row.text("value") == "v{at}"
  }
}

// What someone might type in a text editor, who doesn't know the rules for quotes.
table Typed | text: Str {
  blank     | ""
  plain     | "runs"
  ditto     | "\""
  unclosed  | "\"runs"
  inches    | "a tile of 2\""
  quoted    | "\"runs, crazes\""
  with_more | "\"runs\" a lot"
  comma     | "runs, crazes"
}

test "whatever is typed in the notes, every row is read, or the file is refused" (
  notes: List<Typed>,
  place: Place,
) {
  text = file_of(notes.map(note => Text(note.text)), place)
  rows = read(text, ["key", "value"], _ => false) catch _ {
    expect notes.any(note => note is not :blank | :plain | :quoted)
    return
  }

  expect_every_row(rows, notes.size)
}

test "a note may have several lines, as a spreadsheet saves it" {
  note =
    each("\"runs\nsee the book\"", "\"runs, crazes\r\n\r\n2\"\" tile\"", "\"a\nb, c, d, e\nf\"")
  text = file_of([note, "", note], each(0..=2))
  expect_every_row(read(text, ["key", "value"], _ => false), 3)
}
