// Charts the blends in the terminal, with melters across and stiffeners up. Formers are the rest.
import parallel
import ./chemistry { Blend, Measure, Ratio, dot }
import ./gauge { Gauge, Span }
import ./grid { Divisions, Run }
import ./region { Region }
import ./survey { Survey }
import ./vector { lanes }

const width = 70
const height = 22
const margin = 9  // the columns that the left axis takes

// Whether any blend falls in each cell, from the bottom row up. The extra cell at the end takes
// the blends that are off the chart.
const off_chart = width * height
type Marks = [Bool; off_chart + 1]

// One measure, spread evenly over some cells. The span's ends are in the middles of the end cells.
type Axis { ratio: Ratio, gauge: Gauge, span: Span, cells: Int }

// Frames the promising blends and the cards, or all the blends if none is promising. Returns none
// if no blend has any formers, stiffeners or melters.
fn Axis.of(found: Survey, measure: Measure, cards: [Blend], cells: Int) -> Axis? {
  at = found.columns.find_where(column => column.measure == measure)
    else panic("it's a standard measure")
  ratio = found.columns[at].ratio
  finding = found.findings[at]
  var span = if finding.promising.is_empty() { finding.overall } else { finding.promising }
  if span.is_empty() { return none }
  for card in cards {
    span.include(Span { low: value(ratio, card), high: value(ratio, card) })
  }

  border = max((span.high - span.low) / 10.0, 0.1)
  span = Span { low: max(span.low - border, 0.0), high: min(span.high + border, 100.0) }
  Axis { ratio, gauge: Gauge.of(ratio), span, cells }
}

// This is NaN for a card that has no formers, stiffeners or melters.
fn value(ratio: Ratio, card: Blend) -> F32 {
  F32(dot(ratio.above, card)) / F32(dot(ratio.below, card))
}

// Counts in cells, so that the whole part is the cell that has the value.
inline fn Axis.position(self, value: F32) -> F32 {
  (value - @span.low) * (F32(@cells - 1) / (@span.high - @span.low)) + 0.5
}

fn Axis.cell(self, value: F32) -> Int? { @position(value).floor().to_int(0, @cells - 1) }

// Round numbers along the axis, by cell.
fn Axis.ticks(self) -> Map<Int, Text> {
  spacings = [2, 5, 10, 20, 50, 100, 200, 500, 1000, 2000]  // in hundredths
  spacing = spacings.first_where(n => F32(n) * 7.0 >= (@span.high - @span.low) * 100.0)
    else panic("an axis spans 100 at most")
  var ticks = Map<Int, Text>()
  for hundredths in 0..=10_000 by spacing {
    tick = F32(hundredths) / 100.0
    if @span.low <= tick <= @span.high and @cell(tick) is some(cell) {
      ticks[cell] = "{tick.to_fixed(2).without_trailing_zeros()}%"
    }
  }

  ticks
}

simd fn mark_run(edit marks: Marks, across: Axis, up: Axis, divisions: Divisions, run: Run) {
  for at in i32(run.start)..i32(run.end) by lanes {
    xs = across.gauge.read(divisions, run, at)
    ys = up.gauge.read(divisions, run, at)
    var cells = [u32(0); lanes], on_chart: u32 = 0
    for k in 0..lanes {
      x = across.position(xs[k]).floor()
      y = up.position(ys[k]).floor()
      is_on_chart = (x >= 0.0) & (x < F32(width)) & (y >= 0.0) & (y < F32(height))
      cell = if is_on_chart { y * F32(width) + x } else { F32(off_chart) }
      cells[k] = u32(cell.to_int_clamped(0, off_chart))
      on_chart |= u32(is_on_chart)
    }

    if on_chart != 0 {
      for cell in cells { marks[cell] = true }
    }
  }
}

fn marked(blends: Region, across: Axis, up: Axis) -> Marks {
  parallel.fold(
    blends.divisions + 1,
    64,
    [false; off_chart + 1],
    (edit marks, first) => {
      blends.with_layer(first, bundles => {
        for bundle in bundles {
          for lane in 0..lanes {
            mark_run(edit marks, across, up, blends.divisions, bundle.run(lane))
          }
        }
      })
    },
    (edit marks, take more) => {
      for at, is_marked in more { marks[at] = marks[at] or is_marked }
    },
  )
}

pub fn text(found: Survey, cards: [Blend]) -> Text? {
  across = try Axis.of(found, :melters, cards, width)
  up = try Axis.of(found, :stiffeners, cards, height)
  promising = marked(found.promising, across, up)
  possible = marked(Region.whole(found.promising.divisions), across, up)

  var canvas = List.filled_by(off_chart, at => if promising[at] {
    '░'
  } else if possible[at] {
    '·'
  } else {
    ' '
  })

  var unlabeled = List<Text>()
  for at, card in cards {
    number = "{at + 1}"
    is_labeled = across.cell(value(across.ratio, card)) is some(x)
      and up.cell(value(up.ratio, card)) is some(y)
      and label(edit canvas, x, y, number)
    if not is_labeled { unlabeled.push(number) }
  }

  var page = framed(canvas, across, up)
  page.add("░ promising   · off target   Numbers are tiles, moved a little where they crowd.\n")
  if not unlabeled.is_empty() { page.add("Not shown: {unlabeled.join(", ")}\n") }
  page
}

const nudges = [
  (0, 0),
  (-1, 0),
  (1, 0),
  (0, 1),
  (0, -1),
  (-2, 0),
  (2, 0),
  (-1, 1),
  (1, 1),
  (-1, -1),
  (1, -1),
]

// Writes the number at or next to the cell, unless it would run into another wherever it went.
fn label(edit canvas: [Char], x: Int, y: Int, number: Str) -> Bool {
  for (right, above) in nudges {
    (start, row) = (x + right - number.size / 2, y + above)
    end = start + number.size
    if start < 0 or end > width or row < 0 or row >= height { continue }

    edit line = canvas[row * width..(row + 1) * width]
    if line[max(start - 1, 0)..min(end + 1, width)].any(c => c.is_digit()) { continue }
    for at, digit in number.bytes { line[start + at] = Char(digit) }
    return true
  }

  false
}

fn framed(canvas: [Char], across: Axis, up: Axis) -> Text {
  var page = "Stiffeners\n"
  row_ticks = up.ticks()
  for row in reverse 0..height {
    var line = if row_ticks.get(row) is some(tick) {
      "{tick.pad_start(margin - 2)} ┤"
    } else {
      "{" ".repeat(margin - 1)}│"
    }

    for c in canvas[row * width..(row + 1) * width] { line.push_char(c) }
    page.add("{line.trim_end()}\n")
  }

  column_ticks = across.ticks()
  var rule = "{" ".repeat(margin - 1)}└", numbers = ""
  for column in 0..width {
    rule.add(if column_ticks.has(column) { "┬" } else { "─" })
  }

  for column, tick in column_ticks {
    start = min(column - tick.size / 2, width + 1 - tick.size)  // This keeps it within 80 columns.
    numbers = numbers.pad_end(margin + start) + tick
  }

  page.add("{rule}\n{numbers}\n{"Melters".pad_start(margin + width)}\n")
  page
}
