// What can be measured of a blend.
//
// Every measure is one weighted sum of the blend's four parts divided by another. That one form
// serves both the vector loops, which estimate it, and the exact check of a card.
import unicode
import ./materials { Material, Materials, Slot, by_slot }
import ./oxides { Oxide, Role }

// How much of each material a blend has, in any unit: divisions of the grid, or steps of the scale.
pub type Part = Int where 0 <= it <= 1_000_000_000
pub type Blend = [Part; 4]

pub type Term = Int where 0 <= it <= 1_000_000_000_000_000
pub data Ratio { above: [Term; 4], below: [Term; 4] }

pub type Measure =
  | formers  // percent of the moles of formers, stiffeners and melters
  | stiffeners
  | melters
  | expansion                  // parts per million for each °C
  | cost                       // for a kilogram of powder
  | unity(Oxide)               // moles for each mole of melters, as in a unity formula
  | oxide_ratio(Oxide, Oxide)  // moles of the first for each mole of the second
  | share(Slot)                // percent of the batch

// These are worked out for every blend, whether or not they have a target.
pub const standard: List<Measure> = [:formers, :stiffeners, :melters, :expansion, :cost]

pub fn Measure.label(self, powders: Materials) -> Text {
  match self {
    :formers => "formers"
    :stiffeners => "stiffeners"
    :melters => "melters"
    :expansion => "expansion"
    :cost => "cost"
    :unity(oxide) => oxide.formula
    :oxide_ratio(first, second) => "{first.formula}:{second.formula}"
    :share(slot) => "{powders[slot].name} %"
  }
}

pub fn Measure.unit(self) -> Str {
  match self {
    :formers | :stiffeners | :melters => "mol %"
    :expansion => "ppm/°C"
    :cost => "per kg"
    :unity(_) => "unity"
    :oxide_ratio(_, _) | :share(_) => ""
  }
}

pub fn by_label(label: Str, powders: Materials) -> Measure? {
  if label.strip_suffix("%") is some(name) {
    slot = try powders.find_where(p => unicode.name_key(p.name) == unicode.name_key(name))
    return :share(slot)
  }

  if label.cut(':') is (first, some(second)) {
    return :oxide_ratio(try oxides.by_formula(first.trim()), try oxides.by_formula(second.trim()))
  }

  if oxides.by_formula(label) is some(oxide) { return :unity(oxide) }
  standard.first_where(measure => measure.label(powders).equals_no_case_ascii(label))
}

// What README.md says that a measure is for a blend, as a numerator and a denominator. The groups
// are listed again here, so that a slip in the table of oxides breaks a proof.
pub spec fn definition(measure: Measure, powders: Materials, blend: Blend) -> (Int, Int) {
  formers = mixed(blend, slot => formers_in(powders[slot]))
  stiffeners = mixed(blend, slot => moles(powders[slot], :alumina))
  melters = mixed(blend, slot => melters_in(powders[slot]))
  match measure {
    :formers => (100 * formers, formers + stiffeners + melters)
    :stiffeners => (100 * stiffeners, formers + stiffeners + melters)
    :melters => (100 * melters, formers + stiffeners + melters)
    :expansion => (
      mixed(blend, slot => expansion_of(powders[slot])),
      10 * mixed(blend, slot => fired_weight(powders[slot])),
    )
    :cost => (mixed(blend, slot => powders[slot].price_per_kg.units), 10_000 * mixed(blend, _ => 1))
    :unity(oxide) => (mixed(blend, slot => moles(powders[slot], oxide)), melters)
    :oxide_ratio(first, second) => (
      mixed(blend, slot => moles(powders[slot], first)),
      mixed(blend, slot => moles(powders[slot], second)),
    )
    :share(slot) => (100 * blend[slot], mixed(blend, _ => 1))
  }
}

spec fn mixed(blend: Blend, per_part: fn(Slot) -> Int) -> Int {
  per_part(0) * blend[0] + per_part(1) * blend[1] + per_part(2) * blend[2] + per_part(3) * blend[3]
}

// The picomoles in a gram, rounded down. A unit of the analysis is a microgram in each gram.
spec fn moles(powder: Material, oxide: Oxide) -> Int {
  (powder.analysis.get(oxide) else 0).units * 1_000_000_000 / oxide.molar_mass
}

spec fn formers_in(powder: Material) -> Int {
  moles(powder, :silica) + moles(powder, :boron) + moles(powder, :phosphorus)
}

spec fn melters_in(powder: Material) -> Int {
  alkalis = moles(powder, :lithium) + moles(powder, :sodium) + moles(powder, :potassium)
  earths = moles(powder, :magnesium)
    + moles(powder, :calcium)
    + moles(powder, :strontium)
    + moles(powder, :barium)
  alkalis + earths + moles(powder, :zinc) + moles(powder, :lead)
}

spec fn fired_weight(powder: Material) -> Int {
  powder.analysis.entry_list().sum(entry => entry.value.units)
}

spec fn expansion_of(powder: Material) -> Int {
  powder.analysis.entry_list().sum(entry => entry.value.units * entry.key.expansion)
}

pub spec fn weighted_sum(terms: [Term; 4], blend: Blend) -> Int {
  terms[0] * blend[0] + terms[1] * blend[1] + terms[2] * blend[2] + terms[3] * blend[3]
}

pub spec fn Ratio.computes(self, measure: Measure, powders: Materials) -> Bool {
  every blend: Blend {
    (weighted_sum(@above, blend), weighted_sum(@below, blend))
      == definition(measure, powders, blend)
  }
}

pub fn Measure.ratio(self, powders: Materials) -> Ratio {
  claim result.computes(self, powders)

  terms = by_slot(slot => @terms(slot, powders[slot]))
  Ratio { above: by_slot(slot => terms[slot].0), below: by_slot(slot => terms[slot].1) }
}

// What a gram of one material adds to the top and to the bottom of the measure's ratio.
fn Measure.terms(self, slot: Slot, powder: Material) -> (Term, Term) {
  formers = picomoles_in_role(powder, :former)
  stiffeners = picomoles_in_role(powder, :stiffener)
  melters = picomoles_in_role(powder, :melter)
  glass = formers + stiffeners + melters
  match self {
    :formers => (100 * formers, glass)
    :stiffeners => (100 * stiffeners, glass)
    :melters => (100 * melters, glass)
    :expansion => expansion_terms(powder)
    :cost => (powder.price_per_kg.units, one)
    :unity(oxide) => (picomoles(powder, oxide), melters)
    :oxide_ratio(first, second) => (picomoles(powder, first), picomoles(powder, second))
    :share(chosen) => (if chosen == slot { 100 } else { 0 }, 1)
  }
}

// The number 1, in the units of a number with four decimal places.
pub const one = 10_000

// The picomoles of the oxide in a gram of the powder. This is the only inexact step: the count is
// rounded down to a whole picomole.
fn picomoles(powder: Material, oxide: Oxide) -> Int {
  claim result == moles(powder, oxide)

  percent = powder.analysis.get(oxide) else return 0
  percent.units * 1_000_000_000 / oxide.molar_mass
}

fn picomoles_in_role(powder: Material, role: Role) -> Int {
  claim if role == :former { result == formers_in(powder) }
  claim if role == :stiffener { result == moles(powder, :alumina) }
  claim if role == :melter { result == melters_in(powder) }

  Oxide.all.sum(oxide => if oxide.role == role { picomoles(powder, oxide) } else { 0 })
}

fn expansion_terms(powder: Material) -> (Term, Term) {
  claim result.0 == expansion_of(powder) and result.1 == 10 * fired_weight(powder)

  var expansion = 0, weight = 0
  for oxide, percent in powder.analysis {
    expansion += percent.units * oxide.expansion
    weight += percent.units
  }

  (expansion, 10 * weight)
}

pub fn dot(terms: [Term; 4], blend: Blend) -> i128 {
  claim result == range_list(0, 4).sum(slot => terms[slot] * blend[slot])

  i128(terms[0]) * blend[0]
    + i128(terms[1]) * blend[1]
    + i128(terms[2]) * blend[2]
    + i128(terms[3]) * blend[3]
}

// Returns none if the measure has no meaning for this blend, as for a unity formula with no melter.
pub fn Ratio.text(self, blend: Blend, places: Int) -> Text? {
  require 1 <= places <= 4

  scale = 10.pow(places)
  units = try (dot(@above, blend) * scale).div_round(dot(@below, blend), :half_up)
  "{units / scale}.{Int(units % scale).zero_pad(places)}"
}
