// What can be measured of a blend.
//
// Every measure is one weighted sum of the blend's four parts divided by another. That one form
// serves both the vector loops, which estimate it, and the exact check of a card.
import unicode
import ./materials { Material, Materials, Slot }
import ./oxides { Oxide, Role }

// How much of each material a blend has, in any unit: divisions of the grid, or steps of the scale.
pub type Part = Int where 0 <= it <= 1_000_000_000
pub type Blend = [Part; 4]

pub type Term = Int where 0 <= it <= 1_000_000_000_000_000
pub data Ratio { above: [Term; 4], below: [Term; 4] }

pub type Measure =
  | formers  // percent of the moles of formers, stiffeners and melters
  | stiffeners
  | melters
  | expansion                  // parts per million for each °C
  | cost                       // for a kilogram of powder
  | unity(Oxide)               // moles for each mole of melters, as in a unity formula
  | oxide_ratio(Oxide, Oxide)  // moles of the first for each mole of the second
  | share(Slot)                // percent of the batch

// These are worked out for every blend, whether or not they have a target.
pub const standard: List<Measure> = [:formers, :stiffeners, :melters, :expansion, :cost]

pub fn Measure.label(self, powders: Materials) -> Text {
  match self {
    :formers => "formers"
    :stiffeners => "stiffeners"
    :melters => "melters"
    :expansion => "expansion"
    :cost => "cost"
    :unity(oxide) => oxide.formula
    :oxide_ratio(first, second) => "{first.formula}:{second.formula}"
    :share(slot) => "{powders[slot].name} %"
  }
}

pub fn Measure.unit(self) -> Str {
  match self {
    :formers | :stiffeners | :melters => "mol %"
    :expansion => "ppm/°C"
    :cost => "per kg"
    :unity(_) => "unity"
    :oxide_ratio(_, _) | :share(_) => ""
  }
}

pub fn by_label(label: Str, powders: Materials) -> Measure? {
  if label.strip_suffix("%") is some(name) {
    slot = try powders.find_where(p => unicode.name_key(p.name) == unicode.name_key(name))
    return :share(slot)
  }

  if label.cut(':') is (first, some(second)) {
    return :oxide_ratio(try oxides.by_formula(first.trim()), try oxides.by_formula(second.trim()))
  }

  if oxides.by_formula(label) is some(oxide) { return :unity(oxide) }
  standard.first_where(measure => measure.label(powders).equals_no_case_ascii(label))
}

pub fn Measure.ratio(self, powders: Materials) -> Ratio {
  var ratio = Ratio { above: [0; 4], below: [0; 4] }
  for slot, powder in powders {
    (above, below) = @terms(slot, powder)
    ratio.above[slot] = above
    ratio.below[slot] = below
  }

  ratio
}

// What a gram of one material adds to the top and to the bottom of the measure's ratio.
fn Measure.terms(self, slot: Slot, powder: Material) -> (Int, Int) {
  glass = picomoles(powder, oxide => oxide.role != :other)
  match self {
    :formers => (100 * picomoles_in_role(powder, :former), glass)
    :stiffeners => (100 * picomoles_in_role(powder, :stiffener), glass)
    :melters => (100 * picomoles_in_role(powder, :melter), glass)
    :expansion => (weighted(powder, oxide => oxide.expansion), weighted(powder, _ => 10))
    :cost => (powder.price_per_kg.units, one)
    :unity(oxide) => (picomoles_of(powder, oxide), picomoles_in_role(powder, :melter))
    :oxide_ratio(first, second) => (picomoles_of(powder, first), picomoles_of(powder, second))
    :share(chosen) => (if chosen == slot { 100 } else { 0 }, 1)
  }
}

// The number 1, in the units of a number with four decimal places.
pub const one = 10_000

// The picomoles of these oxides in a gram of the powder. This is the only inexact step: each
// oxide's count is rounded down to a whole picomole.
fn picomoles(powder: Material, is_counted: fn(Oxide) -> Bool) -> Int {
  var total = 0
  for oxide, percent in powder.analysis {
    if is_counted(oxide) { total += percent.units * 1_000_000_000 / oxide.molar_mass }
  }

  total
}

fn picomoles_of(powder: Material, oxide: Oxide) -> Int { picomoles(powder, o => o == oxide) }
fn picomoles_in_role(powder: Material, role: Role) -> Int { picomoles(powder, o => o.role == role) }

fn weighted(powder: Material, factor: fn(Oxide) -> Int) -> Int {
  var total = 0
  for oxide, percent in powder.analysis { total += percent.units * factor(oxide) }
  total
}

pub fn dot(terms: [Term; 4], blend: Blend) -> i128 {
  claim result == range_list(0, 4).sum(slot => terms[slot] * blend[slot])

  i128(terms[0]) * blend[0]
    + i128(terms[1]) * blend[1]
    + i128(terms[2]) * blend[2]
    + i128(terms[3]) * blend[3]
}

// Returns none if the measure has no meaning for this blend, as for a unity formula with no melter.
pub fn Ratio.text(self, blend: Blend, places: Int) -> Text? {
  require 1 <= places <= 4

  scale = 10.pow(places)
  units = try (dot(@above, blend) * scale).div_round(dot(@below, blend), :half_up)
  "{units / scale}.{Int(units % scale).zero_pad(places)}"
}
