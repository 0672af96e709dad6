// The four powders: what is in them, what they cost and how much is on the shelf.
import unicode
import ./oxides { Oxide }
import ./sheet { FourPlaces, Grams, Mistake, Number, Row }

// The position of a material in the teacher's file.
pub type Slot = Int where 0 <= it < 4

// Makes one value for each material.
pub fn by_slot<T: Plain>(make: fn(Slot) -> T) -> [T; 4] { [make(0), make(1), make(2), make(3)] }

pub data Material {
  name: Text,
  shelf: Grams,
  price_per_kg: Number,
  analysis: Map<Oxide, Number>,  // percent of the unfired weight
}

pub type Materials = [Material; 4]

// Published analyses seldom total exactly 100, but one that is further out than this has a slip.
const lowest_total: FourPlaces = 95
const highest_total: FourPlaces = 105

// The oxides that the cards are worked out from, and the row's LOI if any, total from 95% to 105%.
spec fn totals_about_100(analysis: Map<Oxide, Number>, row: Row) -> Bool {
  oxide_units = analysis.entry_list().sum(entry => entry.value.units)
  row.number("LOI") returns loss and 950_000 <= oxide_units + (loss else 0).units <= 1_050_000
}

// No material may be named like one of `record_columns`.
pub fn read(text: Str, record_columns: [Text] = []) -> Materials {
  claim if succeeds {
    any sheet.read(_, _, _) returned rows {
      rows.size == 4 and every at, row in rows { totals_about_100(result[at].analysis, row) }
    }
  }

  // No bad number is passed over.
  claim if succeeds { Row.number never failed and Row.grams never failed }

  rows = sheet.read(
    text,
    ["name", "shelf_g", "price_per_kg"],
    column => column == "loi" or oxides.by_formula(column) is not none,
  )

  var found = List<Material>(), names = Set<Text>()
  for done, row in rows {
    invariant found.size == done
      and every at, powder in found { totals_about_100(powder.analysis, rows[at]) }

    material = read_material(row)
    if not names.add(unicode.name_key(material.name)) {
      fail row.mistake("{material.name} is listed twice")
    }

    if record_columns.has(unicode.name_key(material.name)) {
      fail row.mistake("{material.name} is the name of one of the record's own columns")
    }

    found.push(material)
  }

  [a, b, c, d] = found
    else fail Mistake { line: none, message: "there have to be 4 materials, not {found.size}" }

  [a, b, c, d]
}

fn read_material(row: Row) -> Material {
  claim if succeeds { totals_about_100(result.analysis, row) }

  name = row.text("name") else fail row.mistake("name is blank")
  if name.chars.any(c => c.is_unsafe_to_print() or c == '\t') {
    fail row.mistake("name has a line break or another control character")
  }

  Material {
    name,
    shelf: row.grams("shelf_g") else fail row.mistake("shelf_g is blank"),
    price_per_kg: row.number("price_per_kg") else fail row.mistake("price_per_kg is blank"),
    analysis: read_analysis(row),
  }
}

fn read_analysis(row: Row) -> Map<Oxide, Number> {
  claim if succeeds { totals_about_100(result, row) }

  loss_on_ignition = row.number("LOI")
  var analysis = Map<Oxide, Number>()
  for oxide in Oxide.all {
    if row.number(oxide.formula) is some(percent) { analysis[oxide] = percent }
  }

  var total: FourPlaces = loss_on_ignition else 0
  for _, percent in analysis { total += percent }
  if total < lowest_total or total > highest_total {
    message = "the analysis totals {total.text().without_trailing_zeros()}%, not about 100%"
    may_lack_loi = total < lowest_total and loss_on_ignition is none
    fail row.mistake(if may_lack_loi { "{message}. The LOI may be missing" } else { message })
  }

  analysis
}
