// The chart's two scales.
import ./chemistry { Blend, Measure, Ratio, dot }
import ./gauge { Gauge, Span }
import ./survey { Column }

// One measure, spread evenly over some cells. The span's ends are in the middles of the end cells.
pub data Axis { ratio: Ratio, gauge: Gauge, span: Span, cells: Int }

// Frames the cards, and the measure's span in `spans`, which has one for each column. Returns none
// if that is empty.
pub fn Axis.of(
  columns: [Column],
  spans: [Span],
  measure: Measure,
  cards: [Blend],
  cells: Int,
) -> Axis? {
  at = columns.find_where(column => column.measure == measure) else panic("it's a standard measure")
  ratio = columns[at].ratio
  var span = copy spans[at]
  if span.is_empty() { return none }
  for card in cards {
    span.include(Span { low: value(ratio, card), high: value(ratio, card) })
  }

  border = max((span.high - span.low) / 10.0, 0.1)
  span = Span { low: max(span.low - border, 0.0), high: min(span.high + border, 100.0) }
  Axis { ratio, gauge: Gauge.of(ratio), span, cells }
}

// This is NaN for a card that has no formers, stiffeners or melters.
pub fn value(ratio: Ratio, card: Blend) -> F32 {
  F32(dot(ratio.above, card)) / F32(dot(ratio.below, card))
}

// Counts in cells, so that the whole part is the cell that has the value.
pub inline fn Axis.position(self, value: F32) -> F32 {
  (value - @span.low) * @cells_per_unit() + 0.5
}

pub inline fn Axis.cells_per_unit(self) -> F32 { F32(@cells - 1) / (@span.high - @span.low) }

pub fn Axis.cell(self, value: F32) -> Int? { @position(value).floor().to_int(0, @cells - 1) }

// Round numbers along the axis, by cell.
pub fn Axis.ticks(self) -> Map<Int, Text> {
  spacings = [2, 5, 10, 20, 50, 100, 200, 500, 1000, 2000]  // in hundredths
  spacing = spacings.first_where(n => F32(n) * 7.0 >= (@span.high - @span.low) * 100.0)
    else panic("an axis spans 100 at most")
  var ticks = Map<Int, Text>()
  for hundredths in 0..=10_000 by spacing {
    tick = F32(hundredths) / 100.0
    if @span.low <= tick <= @span.high and @cell(tick) is some(cell) {
      ticks[cell] = "{tick.to_fixed(2).without_trailing_zeros()}%"
    }
  }

  ticks
}
