// The vector loops that estimate a measure for every blend of a run, one blend in each lane.
import ./chemistry { Ratio }
import ./grid { Divisions, Run }
import ./materials { by_slot }
import ./vector { greater, lane_numbers, lanes, lesser }

// A Ratio in floats. No term is negative, so nothing cancels, and an estimate is right to within
// one part in a million.
pub data Gauge { above: [F32; 4], below: [F32; 4] }

pub fn Gauge.of(ratio: Ratio) -> Gauge {
  Gauge {
    above: by_slot(slot => F32(ratio.above[slot])),
    below: by_slot(slot => F32(ratio.below[slot])),
  }
}

// Estimates the measure for `lanes` blends, starting with the one that has `at` divisions of the
// third material. Lanes past the run's end repeat its last blend. A blend with no value gives NaN.
pub inline fn Gauge.read(self, divisions: Divisions, run: Run, at: i32) -> [F32; lanes] {
  above_base = @above[0] * F32(run.first) + @above[1] * F32(run.second)
  below_base = @below[0] * F32(run.first) + @below[1] * F32(run.second)
  rest = F32(run.rest(divisions))
  last = F32(run.end) - 1.0

  var values = [F32(0); lanes]
  for k in 0..lanes {
    third = lesser(F32(at) + lane_numbers[k], last)
    fourth = rest - third
    above = above_base + @above[2] * third + @above[3] * fourth
    below = below_base + @below[2] * third + @below[3] * fourth
    value = above / below
    values[k] = if below > 0.0 { value } else { F32.nan() }
  }

  values
}

// The lowest and the highest of some values. It starts out empty.
pub data Span { low: F32 = F32.infinity(), high: F32 = -F32.infinity() }

pub fn Span.is_empty(self) -> Bool { @low > @high }

pub fn Span.include(edit self, other: Span) {
  @low = lesser(other.low, @low)
  @high = greater(other.high, @high)
}

inline fn span_of_lanes(lows: [F32; lanes], highs: [F32; lanes]) -> Span {
  var low = lows, high = highs
  for k in 0..8 {
    (low[k], high[k]) = (lesser(low[k + 8], low[k]), greater(high[k + 8], high[k]))
  }

  for k in 0..4 {
    (low[k], high[k]) = (lesser(low[k + 4], low[k]), greater(high[k + 4], high[k]))
  }

  Span {
    low: lesser(lesser(low[0], low[1]), lesser(low[2], low[3])),
    high: greater(greater(high[0], high[1]), greater(high[2], high[3])),
  }
}

// Returns the span of the measure over the run.
pub simd fn span(gauge: Gauge, divisions: Divisions, run: Run) -> Span {
  var lows = [F32.infinity(); lanes], highs = [-F32.infinity(); lanes]
  for at in i32(run.start)..i32(run.end) by lanes {
    values = gauge.read(divisions, run, at)
    for k in 0..lanes {
      lows[k] = lesser(values[k], lows[k])
      highs[k] = greater(values[k], highs[k])
    }
  }

  span_of_lanes(lows, highs)
}
