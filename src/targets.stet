// The teacher's target ranges, and the exact test of whether a blend meets them.
import ./chemistry { Blend, Measure, Ratio, dot, one, weighted_sum }
import ./materials { Materials }
import ./sheet { Number, Row }

// Both ends of the range are inside it.
pub data Target { measure: Measure, ratio: Ratio, low: Number?, high: Number? }

// Each target's terms are the right ones for its measure and for these powders.
pub spec fn are_about(targets: [Target], powders: Materials) -> Bool {
  every target in targets { target.ratio.computes(target.measure, powders) }
}

pub spec fn are_distinct(targets: [Target]) -> Bool {
  every at in 0..targets.size {
    every earlier in 0..at { targets[earlier].measure != targets[at].measure }
  }
}

pub fn read(text: Str, powders: Materials) -> List<Target> {
  claim if succeeds { are_about(result, powders) and are_distinct(result) }

  // No row is left out, and no bad number is passed over.
  claim if succeeds {
    any sheet.read(_, _, _) returned rows {
      result.size == rows.size and every at, row in rows { has_ends_of(result[at], row) }
    }
  }

  claim if succeeds { Row.number never failed }

  var found = List<Target>()
  for row in sheet.read(text, ["measure", "min", "max"], _ => false) {
    target = read_target(row, powders)
    if found.any(earlier => earlier.measure == target.measure) {
      fail row.mistake("{target.measure.label(powders)} is listed twice")
    }

    found.push(target)
  }

  found
}

// The target has the row's min and max, and they make a range.
spec fn has_ends_of(target: Target, row: Row) -> Bool {
  (row.number("min") returns low and low == target.low)
    and (row.number("max") returns high and high == target.high)
    and match (target.low, target.high) {
      (some(from), some(to)) => from <= to
      (none, none) => false
      else => true
    }
}

fn read_target(row: Row, powders: Materials) -> Target {
  claim if succeeds {
    result.ratio.computes(result.measure, powders) and has_ends_of(result, row)
  }

  label = row.text("measure") else fail row.mistake("measure is blank")
  measure = chemistry.by_label(label, powders) else fail row.mistake(
    "\"{label}\" isn't a measure. Use formers, stiffeners, melters, expansion, cost, "
      + "or one like SiO2, SiO2:Al2O3 or {powders[0].name} %"
  )

  low = row.number("min")
  high = row.number("max")
  if low is none and high is none { fail row.mistake("min and max are both blank") }
  if low is some(from) and high is some(to) and from > to { fail row.mistake("min is above max") }
  Target { measure, ratio: measure.ratio(powders), low, high }
}

// The measure has a value, and that value is in the range. Cut to four places, it mustn't be under
// the minimum when it's rounded down, nor over the maximum when it's rounded up.
pub spec fn is_in_range(target: Target, blend: Blend) -> Bool {
  above = 10_000 * weighted_sum(target.ratio.above, blend)
  below = weighted_sum(target.ratio.below, blend)
  below > 0
    and (target.low is not some(low) or low.units <= above / below)
    and (target.high is not some(high) or above.ceil_div(below) <= high.units)
}

pub proof fn without_dividing(target: Target, blend: Blend) {
  claim is_in_range(target, blend) == is_between(
    target,
    weighted_sum(target.ratio.above, blend),
    weighted_sum(target.ratio.below, blend),
  )
}

pub proof fn size_of_batch_is_ignored(target: Target, blend: Blend, larger: Blend, scale: Int) {
  require scale >= 1, every slot in 0..4 { larger[slot] == blend[slot] * scale }
  claim is_in_range(target, larger) == is_in_range(target, blend)

  spec above = weighted_sum(target.ratio.above, blend)
  spec below = weighted_sum(target.ratio.below, blend)
  prove is_between(target, above * scale, below * scale) == is_between(target, above, below)
  without_dividing(target, blend)
}

// The fraction has a value, and that value is in the target's range.
pub spec fn is_between(target: Target, above: Int, below: Int) -> Bool {
  below > 0
    and (target.low is not some(low) or low.units * below <= 10_000 * above)
    and (target.high is not some(high) or 10_000 * above <= high.units * below)
}

// Whether the blend meets the target, from the analyses alone, with none of the target's terms.
pub spec fn has_chemistry(target: Target, powders: Materials, blend: Blend) -> Bool {
  (above, below) = chemistry.definition(target.measure, powders, blend)
  is_between(target, above, below)
}

pub proof fn range_is_chemistry(target: Target, powders: Materials, blend: Blend) {
  require target.ratio.computes(target.measure, powders)
  claim is_in_range(target, blend) == has_chemistry(target, powders, blend)
}

pub fn Target.is_met_by(self, blend: Blend) -> Bool {
  claim result == is_in_range(self, blend)
  claim never panics

  above = dot(@ratio.above, blend) * one
  below = dot(@ratio.below, blend)
  if @low is some(low) and above < below * low.units { return false }
  if @high is some(high) and above > below * high.units { return false }
  below > 0
}

pub fn are_met(targets: [Target], blend: Blend) -> Bool {
  claim result == every target in targets { is_in_range(target, blend) }

  targets.all(target => target.is_met_by(blend))
}
