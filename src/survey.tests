import ./chemistry { Blend, dot }
import ./fixtures { all_blends, any_powders, any_targets, blends_of, example_targets, powders }
import ./plain { plain_estimate }
import ./ranges

fn expect_span(span: Span, ratio: Ratio, blends: [Blend]) {
  var low = F64.infinity(), high = -F64.infinity()
  for blend in blends {
    below = F64(dot(ratio.below, blend))
    if below == 0.0 { continue }
    value = F64(dot(ratio.above, blend)) / below
    (low, high) = (min(low, value), max(high, value))
  }

  expect span.is_empty() == (low > high)
  if span.is_empty() { return }
  estimates = blends.filter_map(blend => plain_estimate(ratio, blend))
  expect span.low == estimates.min() and span.high == estimates.max()
  expect (F64(span.low) - low).abs() <= low / 1e6
  expect (F64(span.high) - high).abs() <= high / 1e6
}

// The plain version takes one blend at a time, and tests each in exact arithmetic.
fn expect_plain_survey(mixed: Materials, wanted: [Target], divisions: Divisions) {
  found = run(mixed, wanted, divisions)
  overall = ranges.overall(mixed, found.columns, divisions)
  blends = all_blends(divisions)
  promising = blends.filter(blend => targets.are_met(wanted, blend))
  expect grid.blend_count(divisions) == blends.size
  expect blends_of(found.promising) == promising
  expect found.promising.size == promising.size

  for at, column in found.columns {
    expect_span(overall[at], column.ratio, blends)
    expect_span(found.findings[at].promising, column.ratio, promising)
    if column.target is some(target) {
      expect found.findings[at].on_target == blends.count(blend => target.is_met_by(blend))
    }
  }
}

test "the example agrees with the plain version, in rows of up to three vectors" {
  expect_plain_survey(powders(), example_targets(), each(1, 15, 16, 33))
}

type SmallGrid = Int where 1 <= it <= 18

test "any powders and targets agree with the plain version" (divisions: SmallGrid) {
  mixed = any_powders()
  expect_plain_survey(mixed, any_targets(mixed, all_blends(divisions)), divisions)
}

test "a blend that misses by less than the margin isn't promising" {
  wanted = fixtures.targets_of(each("Whiting %,50.0001,", "Kaolin %,,49.9999", "Kaolin %,30,30"))
  expect_plain_survey(powders(), wanted, 10)
}

test "a measure that is the same for all blends still spans the noise of its estimates" {
  var mixed = powders()
  for edit powder in mixed { powder.price_per_kg = 999_999.9999 }
  expect_plain_survey(mixed, fixtures.targets_of("Silica %,20,70"), 33)
}

fn places_for(range: Str) -> Int {
  columns_for(powders(), fixtures.targets_of("formers,{range}"))[0].places()
}

test "a value is shown to as many places as its target has, and at least two" {
  expect places_for(each("1,2", "1.25,", ",0.1")) == 2
  expect places_for(each("1.125,2", "1,2.001")) == 3
  expect places_for(each("1.0001,2.125", ",2.9999")) == 4
}
