// Takes the 168 million blends of the default grid one at a time, and compares what it finds with
// the survey, and with the summary and the chart that the built program prints.
import exec
import io
import parallel
import /src/axis { Axis }
import /src/chemistry { Blend }
import /src/gauge { Gauge, Span }
import /src/materials { by_slot }
import /src/picking
import /src/ranges
import /src/shading { height, width }
import /src/sifting { Finding }
import /src/summary
import /src/survey { Column }
import /src/targets
import /src/tray { Order }
import /src/weighing { Batch }

const divisions = 1000

const example_materials: [u8] = embed "../examples/materials.csv"
const example_targets: [u8] = embed "../examples/targets.csv"

// The first powder is at a corner of the chart, so even the last layers have cells of their own.
const wide_materials = """
  name,shelf_g,price_per_kg,SiO2,Al2O3,Na2O,K2O,CaO,LOI
  Whiting,9000,2.10,,,,,56,44
  Feldspar,9000,4.20,68.5,17.0,3.0,10.0,0.3,0.3
  Silica,9000,2.60,100,,,,,
  Kaolin,9000,3.40,45.7,37.4,0.1,0.3,0.2,14.9
  """

// These planes cross the rows at all angles, and the last two run right through many blends.
const wide_targets = """
  measure,min,max
  stiffeners,0.2,21.5
  expansion,4.5,
  SiO2:Al2O3,2.5,40
  Feldspar %,1,60
  cost,,3.40
  """

// What some layers hold. `cells` has what the chart should show, from the bottom row up.
data Tally { findings: List<Finding>, overall: List<Span>, promising: Int, cells: List<Char> }

fn Tally.new(columns: Size) -> Tally {
  Tally {
    findings: List.filled(columns, Finding {}),
    overall: List.filled(columns, Span {}),
    promising: 0,
    cells: List.filled(width * height, Char(' ')),
  }
}

fn Tally.include(edit self, other: Tally) {
  @promising += other.promising
  for at, finding in other.findings {
    @findings[at].on_target += finding.on_target
    @findings[at].promising.include(finding.promising)
    @overall[at].include(other.overall[at])
  }

  for at, cell in other.cells {
    if cell == '░' or @cells[at] == ' ' { @cells[at] = cell }
  }
}

// This is NaN if the blend has no value.
inline fn estimate(meter: Gauge, parts: [F32; 4]) -> F32 {
  above = meter.above[0] * parts[0]
    + meter.above[1] * parts[1]
    + meter.above[2] * parts[2]
    + meter.above[3] * parts[3]
  below = meter.below[0] * parts[0]
    + meter.below[1] * parts[1]
    + meter.below[2] * parts[2]
    + meter.below[3] * parts[3]
  if below > 0.0 { above / below } else { F32.nan() }
}

inline fn widen(edit span: Span, value: F32) {
  if value < span.low { span.low = value }
  if value > span.high { span.high = value }
}

fn tally_layer(columns: [Column], across: Axis, up: Axis, first: Int) -> Tally {
  meters = columns.map(column => Gauge.of(column.ratio))
  var tally = Tally(columns.size)
  for second in 0..=divisions - first {
    for third in 0..=divisions - first - second {
      blend: Blend = [first, second, third, divisions - first - second - third]
      var is_promising = true
      for at, column in columns {
        is_met = column.target is not some(target) or target.is_met_by(blend)
        if is_met { tally.findings[at].on_target += 1 } else { is_promising = false }
      }

      if is_promising { tally.promising += 1 }
      parts = [F32(blend[0]), F32(blend[1]), F32(blend[2]), F32(blend[3])]
      for at, meter in meters {
        value = estimate(meter, parts)
        widen(edit tally.overall[at], value)
        if is_promising { widen(edit tally.findings[at].promising, value) }
      }

      x = across.cell(estimate(across.gauge, parts)) else continue
      y = up.cell(estimate(up.gauge, parts)) else continue
      edit cell = tally.cells[y * width + x]
      if cell != '░' {
        cell = if is_promising { '░' } else { '·' }
      }
    }
  }

  tally
}

fn expect_chart(report: Str, cells: [Char]) {
  lines = report.lines()
  top = lines.find("Stiffeners") else panic("there is no chart")
  for row in 0..height {
    shown = lines[top + height - row].char_list()[9..]
    for column in 0..width {
      cell = shown.get(column) else ' '
      if cell != cells[row * width + column] and not cell.is_digit() {
        panic("the chart is wrong in row {row}, column {column}:\n{report}")
      }
    }
  }
}

// The printed counts are checked with none of the code that prints them.
fn expect_counts(report: Str, columns: [Column], plain: Tally) {
  lines = report.lines()
  if not lines[0].starts_with("Promising: {plain.promising.with_commas()} of 167,668,501 blends") {
    panic("{plain.promising} blends are promising:\n{report}")
  }

  for at, column in columns {
    percent = (F64(plain.findings[at].on_target) / 1_676_685.01).to_fixed(1)
    if column.target is not none and not lines[3 + at].contains(" {percent}% ") {
      panic("{percent}% of the blends meet target {at}:\n{report}")
    }
  }
}

fn expect_plain_report(materials_csv: Str, targets_csv: Str) {
  io.save("m.csv", materials_csv)
  io.save("t.csv", targets_csv)
  program = Env.get("PROGRAM") else panic("PROGRAM isn't set")
  report = exec.output("{program} m.csv t.csv --tiles 1")

  // The chart is framed by the survey's spans, which are checked below, and by the one card.
  powders = materials.read(materials_csv)
  wanted = targets.read(targets_csv, powders)
  found = survey.run(powders, wanted, divisions)
  batch = Batch.of(100, 0.1) else panic("it's the default")
  order = Order { tiles: 1, batch, targets: wanted, shelf: by_slot(slot => powders[slot].shelf) }
  cards = picking.choose(order, found.promising).tray.cards
  frames = found.promising_spans()
  across = Axis.of(found.columns, frames, :melters, cards, width) else panic("there is glass")
  up = Axis.of(found.columns, frames, :stiffeners, cards, height) else panic("there is glass")

  var plain = Tally(found.columns.size)
  for layer in parallel.filled_by(
    divisions + 1,
    first => tally_layer(found.columns, across, up, first),
  ) {
    plain.include(layer)
  }

  if found.promising.size != plain.promising or found.findings != plain.findings {
    panic(
      "the survey found {found.promising.size} and {found.findings}, not {plain.promising} and {plain.findings}"
    )
  }

  overall = ranges.overall(powders, found.columns, divisions)
  if overall != plain.overall { panic("all the blends span {plain.overall}, not {overall}") }
  if not report.starts_with(summary.text(found, overall, powders)) {
    panic("the summary is wrong:\n{report}")
  }

  expect_counts(report, found.columns, plain)
  expect_chart(report, plain.cells)
}

fn main() {
  expect_plain_report(example_materials.utf8_lossy(), example_targets.utf8_lossy())
  expect_plain_report(wide_materials, wide_targets)
}
