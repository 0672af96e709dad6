import ./chemistry { Blend, Ratio, dot }
import ./fixtures { any_powders, powders }

fn exact_value(ratio: Ratio, blend: Blend) -> F64? {
  below = dot(ratio.below, blend)
  if below == 0 { none } else { F64(dot(ratio.above, blend)) / F64(below) }
}

// Follows the sweep's order, and compares each of its values with exact arithmetic.
fn expect_every_blend_converted(mixed: Materials, divisions: Divisions, slab: Int) {
  ratios = chemistry.standard.map(measure => measure.ratio(mixed))
  var rest = 0, third = 0
  Sweep(mixed, divisions).convert(slab * lanes, values => {
    for lane in 0..lanes {
      first = slab * lanes + lane
      second = divisions - first - rest
      for m, ratio in ratios {
        value = F64(values[m][lane])
        if second >= 0 and exact_value(ratio, [first, second, third, rest - third]) is some(exact) {
          from = exact_value(ratio, [first, second, 0, rest]) else 0.0
          to = exact_value(ratio, [first, second, rest, 0]) else 0.0
          expect (value - exact).abs() <= max(from, to) * F64(error) / 2.0
        } else {
          expect value.is_nan()
        }
      }
    }

    (rest, third) = if third == rest { (rest + 1, 0) } else { (rest, third + 1) }
  })

  expect (rest, third) == (divisions - slab * lanes + 1, 0)
}

test "converts every blend of the example" {
  expect_every_blend_converted(powders(), 33, each(0..3))
}

test "converts every blend of any powders, on any grid" (divisions: Divisions, back: Bool) {
  last = grid.slab_count(divisions) - 1
  expect_every_blend_converted(any_powders(), divisions, max(last - Int(back), 0))
}
