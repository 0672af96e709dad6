// The record of a firing: a CSV file with a row for each tile, whose result the teacher fills in.
import unicode
import ./cards { figure, is_figure_of }
import ./chemistry { Blend }
import ./fired { Tile, TileNumber, Verdict }
import ./materials { Materials }
import ./sheet { Grams, Mistake, Row, Sheet }
import ./tray { Numbered, Order, Tray, milligrams }

// A record is printed with a column for each material between these.
const leading_columns: List<Text> = ["tile", "batch_g"]
const trailing_columns: List<Text> = ["result", sheet.notes]
pub const own_columns: List<Text> = leading_columns + trailing_columns

pub fn text(tray: Tray, powders: Materials) -> Text {
  headings = leading_columns + powders.map(powder => quoted(powder.name)) + trailing_columns
  var page = "{headings.join(",")}\n"
  for Numbered { number, card } in tray.numbered() {
    page.add("{number},{weight_cells(tray.order, card).join(",")},,\n")
  }

  page
}

// A name has no line breaks.
fn quoted(name: Str) -> Text {
  if name.has(',') or name.has('"') { "\"{name.replace("\"", "\"\"")}\"" } else { name }
}

fn weight_cells(order: Order, card: Blend) -> List<Text> {
  // The batch comes first and then each material, all written exactly.
  claim result.size == 5 and is_figure_of(result[0], order.batch.weight.units)
  claim every slot in 0..4 {
    is_figure_of(result[slot + 1], milligrams(order, card[slot]))
  }

  batch = order.batch
  List.filled_by(
    5,
    at => figure(if at == 0 { batch.weight } else { batch.grams(card[at - 1]) }, batch),
  )
}

// `earlier` has the tiles of the other records, whose numbers can't be used again.
pub fn read(text: Str, powders: Materials, earlier: [Tile]) -> List<Tile> {
  // No row is left out, and no bad number is passed over.
  claim if succeeds {
    any Sheet.checked_rows(_) returned rows {
      result.size == rows.size and every at, row in rows { is_tile_of(result[at], row, powders) }
    }
  }

  rows = read_rows(text, powders)
  var tiles = List<Tile>(), numbers = Set.of(earlier.map(tile => tile.number))
  for done, row in rows {
    invariant tiles.size == done and every at, tile in tiles { is_tile_of(tile, rows[at], powders) }

    tile = read_tile(row, powders)
    if not numbers.add(tile.number) { fail row.mistake("tile {tile.number} is listed twice") }
    tiles.push(tile)
  }

  tiles
}

fn read_rows(text: Str, powders: Materials) -> List<Row> {
  claim if succeeds {
    any Sheet.checked_rows(_) returned rows { identical(rows, result) }
  }

  names = powders.map(powder => powder.name)
  page = sheet.parse(text, heading => column_for(heading, names))
  required = own_columns.filter(column => column != sheet.notes) + names
  if page.column_problem(required, _ => false) is some(message) {
    fail Mistake { line: page.header_line, message }
  }

  page.checked_rows()
}

// A heading matches a material as one name matches another, in any script.
fn column_for(heading: Str, names: [Text]) -> Text {
  names.first_where(name => unicode.name_key(name) == unicode.name_key(heading)) else heading
}

// The tile has the row's batch, and the weight that is under each material's name.
spec fn is_tile_of(tile: Tile, row: Row, powders: Materials) -> Bool {
  (row.grams("batch_g") returns batch and batch == tile.batch) and every slot in 0..4 {
    row.grams(powders[slot].name) returns weight and weight == tile.weights[slot]
  }
}

fn read_tile(row: Row, powders: Materials) -> Tile {
  claim if succeeds { is_tile_of(result, row, powders) }

  number = tile_number(row)
    else fail row.mistake("tile has to be a whole number from 1 to {fired.highest_number}")
  batch = read_weight(row, "batch_g")
  if batch == 0 { fail row.mistake("batch_g has to be above 0") }

  var weights: [Grams; 4] = [0; 4]
  for slot in 0..4 { weights[slot] = read_weight(row, powders[slot].name) }
  Tile.of(number, batch, weights, read_verdict(row))
    else fail row.mistake("the weights don't total batch_g")
}

fn tile_number(row: Row) -> TileNumber? {
  number = try sheet.FourPlaces.read(try row.text("tile"))
  if number.units % 10_000 == 0 { TileNumber.of(number.units / 10_000) } else { none }
}

fn read_weight(row: Row, column: Str) -> Grams {
  row.grams(column) else fail row.mistake("{column} is blank")
}

fn read_verdict(row: Row) -> Verdict {
  if row.text("result") is some(word) {
    return verdict_named(word) else fail row.mistake("result has to be good, bad or blank")
  }

  // A printed row ends with its notes, so that is where a word lands if it's typed at the end.
  if row.text(sheet.notes) is some(note) and verdict_named(note) is not none {
    fail row.mistake("\"{note}\" is in the notes, but belongs under result")
  }

  :unsure
}

fn verdict_named(word: Str) -> Verdict? {
  match word.lower_ascii() {
    "good" => :good
    "bad" => :bad
    else => none
  }
}
