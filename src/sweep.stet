// The vector loop that converts every blend of the grid into its proportions of formers, stiffeners
// and melters, and estimates its expansion and cost.
//
// A row of the grid is a line blend between its two ends. So by the lever rule, a blend's measure
// is the first end's, plus the difference between the ends times the share that the other end
// supplies: of the moles, of the fired weight or of the powder. One division then serves all three
// proportions, and the cost needs none.
import ./chemistry
import ./gauge { Ends, Gauge, Span, Spans }
import ./grid { Divisions }
import ./materials { Materials }
import ./vector { Lanes, lane_numbers, lanes, lesser }

// The positions of the measures in `chemistry.standard`. The three proportions come first.
pub const measures = 5
const expansion = 3
const cost = 4

// The most that a value is out by, as a part of the greater of its row's ends.
pub const error: F32 = 1e-5

pub type Sweep {
  divisions: Divisions,
  gauges: [Gauge; measures],
  thirds: List<F32>,  // 0, 1, 2 and so on
  moles: Ramp,
  fired: Ramp,
}

pub fn Sweep.new(powders: Materials, divisions: Divisions) -> Sweep {
  var gauges = [Gauge { above: [0; 4], below: [0; 4] }; measures]
  for at, measure in chemistry.standard { gauges[at] = Gauge.of(measure.ratio(powders)) }
  Sweep {
    divisions,
    gauges,
    thirds: List.filled_by(divisions + 1, third => F32(third)),
    moles: Ramp.new(gauges[0].below, divisions),
    fired: Ramp.new(gauges[expansion].below, divisions),
  }
}

// How far a weighted sum is above its lowest along a row. Counting from the low end of the row
// means that nothing is subtracted, which would lose precision.
type Ramp { is_rising: Bool, heights: List<F32> }

fn Ramp.new(terms: [F32; 4], divisions: Divisions) -> Ramp {
  is_rising = terms[2] >= terms[3]
  step = (terms[2] - terms[3]).abs()
  Ramp {
    is_rising,
    heights: List.filled_by(
      divisions + 1,
      at => step * F32(if is_rising { at } else { divisions - at }),
    ),
  }
}

inline fn Ramp.along(self, size: Int) -> [F32] {
  start = if @is_rising { 0 } else { @heights.size - size }
  @heights[start..start + size]
}

// Visits every blend of `lanes` layers from `first` on, with the values of its standard measures.
// Each lane has one of the layers, and a row that is as long as the other lanes' rows. A value is
// NaN if the blend has none, or the lane has no such row.
inline fn Sweep.convert(self, first: Int, visit: fn([Lanes; measures])) {
  per_powder = 1.0 / (@gauges[cost].below[0] * F32(@divisions))
  for rest in 0..=@divisions - first {
    (both, length) = (F32(@divisions - rest), F32(rest))
    var firsts = [F32(0); lanes], seconds = [F32(0); lanes]
    for k in 0..lanes {
      firsts[k] = F32(first) + lane_numbers[k]
      seconds[k] = if firsts[k] <= both { both - firsts[k] } else { F32.nan() }
    }

    glass = row_sums(@gauges[0].below, firsts, seconds, length)
    weight = row_sums(@gauges[expansion].below, firsts, seconds, length)
    powder = row_sums(@gauges[cost].below, firsts, seconds, length)
    per_division = 1.0 / max(length, 1.0)
    var starts = [[F32(0); lanes]; measures], levers = [[F32(0); lanes]; measures]
    for m in 0..measures {
      above = row_sums(@gauges[m].above, firsts, seconds, length)
      below = if m == cost { powder } else if m == expansion { weight } else { glass }
      for k in 0..lanes {
        // If the first end has no value, it adds nothing, and the row has the other end's.
        has_value = below.from[k] > 0.0
        starts[m][k] = (if has_value { above.from[k] } else { above.to[k] })
          * (1.0 / (if has_value { below.from[k] } else { below.to[k] }))
        lever = (above.to[k] - starts[m][k] * below.to[k]) * per_division
        levers[m][k] = if m == cost { lever * per_powder } else { lever }
      }
    }

    (moles, fired) = (@moles.along(rest + 1), @fired.along(rest + 1))
    for at, third in @thirds[..rest + 1] {
      var by_moles = [F32(0); lanes], by_fired = [F32(0); lanes]
      for k in 0..lanes {
        by_moles[k] = third / (lesser(glass.from[k], glass.to[k]) + moles[at])
        by_fired[k] = third / (lesser(weight.from[k], weight.to[k]) + fired[at])
      }

      var values = [[F32(0); lanes]; measures]
      for m in 0..measures {
        for k in 0..lanes {
          share = if m == cost { third } else if m == expansion { by_fired[k] } else { by_moles[k] }
          values[m][k] = levers[m][k].mul_add(share, starts[m][k])
        }
      }

      visit(values)
    }
  }
}

// A weighted sum at the two ends of each row.
inline fn row_sums(terms: [F32; 4], firsts: Lanes, seconds: Lanes, length: F32) -> Ends {
  var from = [F32(0); lanes], to = [F32(0); lanes]
  for k in 0..lanes {
    shared = terms[0].mul_add(firsts[k], terms[1] * seconds[k])
    (from[k], to[k]) = (terms[3].mul_add(length, shared), terms[2].mul_add(length, shared))
  }

  Ends { from, to }
}

// The span of each standard measure over `lanes` layers from `first` on. It's widened by the error,
// so that it covers a Gauge's estimates too.
pub simd fn Sweep.spans(self, first: Int) -> [Span; measures] {
  var seen = [Spans {}; measures]
  @convert(first, values => {
    for m in 0..measures { seen[m].include(values[m]) }
  })

  var spans = [Span {}; measures]
  for m in 0..measures { spans[m] = seen[m].joined() }
  for edit span in spans {
    if span.is_empty() { continue }
    slack = span.high * error
    span = Span { low: max(span.low - slack, 0.0), high: span.high + slack }
  }

  spans
}
