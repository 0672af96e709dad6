import sim
import ./chemistry { Blend, Measure }
import ./fixtures { all_blends, any_powders, any_targets, blends_of, powders }
import ./gauge { Gauge, Span }
import ./materials { Materials }
import ./plain { plain_estimate }
import ./survey

// The plain version places one blend at a time.
fn expect_plain_marks(blends: Region, across: Axis, up: Axis) {
  var expected: Marks = [false; off_chart + 1]
  for blend in blends_of(blends) {
    x = across.cell(plain_estimate(across.ratio, blend) else continue) else continue
    y = up.cell(plain_estimate(up.ratio, blend) else continue) else continue
    expected[y * width + x] = true
  }

  expect marked(blends, across, up)[..off_chart] == expected[..off_chart]
}

fn axis_of(measure: Measure, mixed: Materials, low: F32, high: F32, cells: Int) -> Axis {
  ratio = measure.ratio(mixed)
  Axis { ratio, gauge: Gauge.of(ratio), span: Span { low, high }, cells }
}

test "a grid that's dense on the chart agrees with the plain version" {
  expect_plain_marks(
    survey.run(
      powders(),
      fixtures.targets_of(each("", "formers,60,80\nKaolin %,8,")),
      70,
    ).promising,
    axis_of(:melters, powders(), each(F32(0), 20), 100, width),
    axis_of(:stiffeners, powders(), 0, 100, height),
  )
}

// A frame of any size, which often has the blend right on the edge of a cell.
fn any_axis(measure: Measure, mixed: Materials, blend: Blend, cells: Int) -> Axis {
  size = sim.one_of([F32(0.1), 3, 30, 100])
  place = F32(Sim.below(2 * cells)) / 2.0 - 0.5
  low = (plain_estimate(measure.ratio(mixed), blend) else 0) - place * size / F32(cells - 1)
  axis_of(measure, mixed, low, low + size, cells)
}

type SmallGrid = Int where 1 <= it <= 24

test "any region in any frame agrees with the plain version" (divisions: SmallGrid) {
  mixed = any_powders()
  blends = all_blends(divisions)
  blend = blends[Sim.below(blends.size)]
  expect_plain_marks(
    survey.run(mixed, any_targets(mixed, blends), divisions).promising,
    any_axis(:melters, mixed, blend, width),
    any_axis(:stiffeners, mixed, blend, height),
  )
}
