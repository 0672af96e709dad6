// Reads the teacher's CSV files, and words what is wrong with them.
import csv
import unicode

// These are far beyond any classroom's needs, and small enough for exact arithmetic.
pub type Milligrams = Decimal(3)
pub type Grams = Milligrams where 0 <= it <= 1_000_000, "has to be from 0 to 1000000"
pub type FourPlaces = Decimal(4)
pub type Number = FourPlaces where 0 <= it <= 1_000_000

pub data Mistake { line: Int?, message: Text }

pub type Row { line: Int, cells: Map<Text, Text> }

// A column with this name is always allowed, and is ignored unless a note is only a number.
pub const notes = "notes"

// Returns the rows of a file whose columns are right. A mistake in those is reported with no line.
pub fn read(text: Str, required: [Text], is_optional: fn(Str) -> Bool) -> List<Row> {
  sheet = parse(text, heading => heading)
  if sheet.column_problem(required, is_optional) is some(message) {
    fail Mistake { line: none, message }
  }

  sheet.checked_rows()
}

// A file that has been split into rows. Its columns' names are in lower case.
pub type Sheet { pub readonly header_line: Int, columns: List<Text>, rows: List<Row> }

// `column_for` gives the column that a heading stands for. Case and outer spaces don't matter.
pub fn parse(text: Str, column_for: fn(Str) -> Text) -> Sheet {
  split(up_to_quoted_break(text), column_for) catch csv.ParseError(e) {
    if e.kind is :unclosed_quote {
      fail Mistake {
        line: e.line,
        message: "a quote isn't closed on this line, and no cell may hold a line break",
      }
    }

    fail Mistake { line: e.line, message: "{e.kind.message()}" }
  }
}

// A column that isn't known is refused, since it may be a misspelled one that matters.
pub fn Sheet.column_problem(self, required: [Text], is_optional: fn(Str) -> Bool) -> Text? {
  for name in required {
    if not @columns.has(name.lower_ascii()) { return "there is no column {name}" }
  }

  for name in @columns {
    is_required = required.any(known => known.lower_ascii() == name)
    if not (is_required or is_optional(name) or name == notes) {
      return "the column \"{name}\" isn't known"
    }
  }

  none
}

pub fn Sheet.checked_rows(take self) -> List<Row> {
  for row in @rows {
    if row.text(notes) is some(note) and is_only_a_number(note) {
      fail row.mistake("the note \"{note}\" is only a number, so it may come from a decimal comma")
    }
  }

  @rows
}

fn is_only_a_number(note: Str) -> Bool {
  points = note.count(".")
  points <= 1 and note.size > points and note.bytes.all(c => c.is_digit() or c == '.')
}

fn split(text: Str, column_for: fn(Str) -> Text) -> Sheet {
  var reader = csv.named_reader(text, ','), rows = List<Row>()

  // A doubled byte order mark alone on its line is read as a header, but looks like a blank line.
  var header_line = reader.line
  looks_blank = reader.names == ["\u{feff}"] and text.starts_with("\u{feff}\u{feff}")
  reader.rename_columns(heading => unicode.trim(column_for(heading)).lower_ascii())
  while reader.next() {
    if looks_blank and header_line == 1 { header_line = reader.line }
    var cells = Map<Text, Text>()
    for at, name in reader.names { cells[name] = unicode.trim(reader.row[at]) }
    if cells.any((_, cell) => not cell.is_empty()) { rows.push(Row { line: reader.line, cells }) }
  }

  Sheet { header_line, columns: reader.names, rows }
}

// Two stray quotes, such as ditto marks, are valid CSV for one cell with all the lines between
// them. So the text is cut at the first line break inside quotes, which leaves that quote unclosed,
// and has the row refused at its own line whatever comes after it.
fn up_to_quoted_break(text: Str) -> Str {
  var is_quoted = false
  for at, byte in text.bytes {
    if byte == '"' { is_quoted = not is_quoted }
    if is_quoted and byte is '\n' | '\r' { return text.first_bytes(at) }
  }

  text
}

pub fn Row.mistake(self, message: Str) -> Mistake { Mistake { line: @line, message } }

// Returns none if the cell is blank, or the sheet has no such column.
pub fn Row.text(self, column: Str) -> Str? {
  cell = try @cells.get(column.lower_ascii())
  if cell.is_empty() { none } else { cell }
}

pub fn Row.number(self, column: Str) -> Number? {
  // Only a blank cell gives none, and any other gives just the number that's written in it.
  claim if succeeds {
    if @text(column) is some(cell) {
      result is some(number) and FourPlaces.read(cell) == number
    } else {
      result is none
    }
  }

  cell = try @text(column)
  if FourPlaces.read(cell) is some(value) and Number.of(value) is some(number) { return number }
  fail @mistake("{column} has to be a number from 0 to 1000000, with at most 4 decimal places")
}

pub fn Row.grams(self, column: Str) -> Grams? {
  claim if succeeds {
    if @text(column) is some(cell) {
      result is some(grams) and Milligrams.read(cell) == grams
    } else {
      result is none
    }
  }

  cell = try @text(column)
  if Milligrams.read(cell) is some(value) and Grams.of(value) is some(grams) { return grams }
  fail @mistake("{column} has to be a number from 0 to 1000000, with at most 3 decimal places")
}
