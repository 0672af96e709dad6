import sim
import ./fixtures

// Three columns, with the notes at any place among them.
type Place = Int where 0 <= it <= 2

fn line_of(key: Str, value: Str, note: Str, place: Place) -> Text {
  var cells: List<Text> = [key, value]
  cells.insert(place, note)
  "{cells.join(",")}\n"
}

fn file_of(notes: [Text], place: Place) -> Text {
  line_of("key", "value", "notes", place)
    + List.filled_by(notes.size, at => line_of("k{at}", "v{at}", notes[at], place)).join("")
}

fn expect_every_row(rows: [Row], count: Size) {
  expect rows.size == count
  for at, row in rows {
    expect row.text("key") == "k{at}" and row.text("value") == "v{at}"
  }
}

// What someone might type in a text editor, who doesn't know the rules for quotes.
table Typed | text: Str {
  blank     | ""
  plain     | "runs"
  ditto     | "\""
  unclosed  | "\"runs"
  inches    | "a tile of 2\""
  quoted    | "\"runs, crazes\""
  with_more | "\"runs\" a lot"
  comma     | "runs, crazes"
}

test "whatever is typed in the notes, every row is read, or the file is refused" (
  notes: List<Typed>,
  place: Place,
) {
  text = file_of(notes.map(note => Text(note.text)), place)
  rows = read(text, ["key", "value"], _ => false) catch _ {
    expect notes.any(note => note is not :blank | :plain | :quoted)
    return
  }

  expect_every_row(rows, notes.size)
}

// Quotes, commas and letters in any order, in any column. Most lines are sound, so that the file is
// often read as far as one that isn't.
fn any_line() -> Text {
  if Sim.below(8) == 0 { return "" }
  sound: List<Text> = ["", "a", "\"a, b\"", "\"2\"\" tile\""]
  odd: List<Text> = ["\"", "\"a", "a\"", "a,", "\"a\"b", "\"a\rb\"", "\"\n\"", "\"a\r\n\""]
  List.filled_by(3, _ => sim.one_of(if Sim.below(6) == 0 { odd } else { sound })).join(",")
}

// This says what's right without knowing the rules for quotes, since one line can't hide another.
test "a file is read just as its lines would be one at a time, up to the first that's refused" (
  count: u8,
) {
  ending = each("\n", "\r\n")
  header = "key,value,notes{ending}"
  body = List.filled_by(count % 6, _ => any_line() + ending).join("")

  var rows = List<Row>()
  for at, line in body.lines() {
    alone = read(header + line, [], _ => true) catch mistake {
      expect read(header + body, [], _ => true) fails Mistake(found)
        and found == Mistake { ..mistake, line: at + 2 }
      return
    }

    rows.extend(alone.map(row => Row { ..row, line: at + 2 }))
  }

  expect read(header + body, [], _ => true) == rows
}

test "no cell or heading may hold a line break, even one that would be trimmed off" {
  var cells: List<Text> = ["key", "value", "notes", "k", "v", "n", "", "", ""]
  (at, line_break) = (each(0..9), each("\n", "\r\n", "\r"))
  cells[at] = each("\"{cells[at]}{line_break}\"", "\"{line_break}{cells[at]}\"")
  text = "\u{feff}\n" + cells.chunks(3).map(row => row.join(",")).join("\n")
  expect read(text, ["key", "value"], _ => false) fails Mistake(found)
    and found == Mistake { line: at / 3 + 2, message: fixtures.open_quote }
}

test "a note of several lines is refused, as a spreadsheet saves it" {
  note =
    each("\"runs\nsee the book\"", "\"runs, crazes\r\n\r\n2\"\" tile\"", "\"a\nb, c, d, e\nf\"")
  text = file_of([note, "", note], each(0..=2))
  expect read(text, ["key", "value"], _ => false) fails Mistake { line: 2, .. }
}

type Width = Int where 1 <= it <= 5

// Every cell of this row is filled, so the comma pushes a number into the notes or past the end.
test "a row of numbers with a decimal comma is refused, wherever the notes are" (width: Width) {
  var names = List.filled_by(width, at => "n{at}")
  var cells = names.map(_ => sim.one_of(["{Sim.below(100)}", "{Sim.below(9)}.{Sim.below(100)}"]))
  cells[Sim.below(width)] = "{Sim.below(100)},{Sim.below(100)}"

  place = Sim.below(width + 1)
  names.insert(place, "notes")
  if sim.one_of([true, false]) { cells.insert(place, sim.one_of(["", "cone 6"])) }
  expect read("{names.join(",")}\n{cells.join(",")}\n", [], _ => true) fails Mistake { line: 2, .. }
}

test "a note is refused exactly when it's digits with at most one point" (place: Place) {
  note = List.filled_by(Sim.below(5), _ => sim.one_of(["0", "7", ".", ".", " ", "-", "e"])).join("")
  digits = note.trim().replace(".", "")
  text = file_of(["cone 6", note], place)
  if digits.parse_digits(10) is not none and note.count(".") <= 1 {
    expect read(text, ["key", "value"], _ => false) fails Mistake { line: 3, .. }
  } else {
    expect_every_row(read(text, ["key", "value"], _ => false), 2)
  }
}
