// Estimates a measure in floats, and finds the lowest and highest estimates over many runs.
import ./chemistry { Ratio }
import ./grid { Bundle, Divisions, Run }
import ./materials { by_slot }
import ./vector { Lanes, greater, lane_numbers, lanes, lanes_where, lesser }

// A Ratio in floats. No term is negative, so nothing cancels, and an estimate is right to within
// one part in a million.
pub data Gauge { above: [F32; 4], below: [F32; 4] }

// Estimates can only be in the wrong order if they're closer than this, as a part of their size.
pub const noise: F32 = 4e-6

pub fn Gauge.of(ratio: Ratio) -> Gauge {
  Gauge {
    above: by_slot(slot => F32(ratio.above[slot])),
    below: by_slot(slot => F32(ratio.below[slot])),
  }
}

inline fn weighted(terms: [F32; 4], first: F32, second: F32, third: F32, fourth: F32) -> F32 {
  terms[0] * first + terms[1] * second + terms[2] * third + terms[3] * fourth
}

// A blend with no value gives NaN.
inline fn Gauge.estimate(self, first: F32, second: F32, third: F32, fourth: F32) -> F32 {
  below = weighted(@below, first, second, third, fourth)
  value = weighted(@above, first, second, third, fourth) / below
  if below > 0.0 { value } else { F32.nan() }
}

// Estimates `lanes` blends, starting with the one that has `at` divisions of the third material.
// Lanes past the run's end repeat its last blend.
pub inline fn Gauge.read(self, divisions: Divisions, run: Run, at: i32) -> Lanes {
  rest = F32(run.rest(divisions))
  last = F32(run.end) - 1.0
  var values = [F32(0); lanes]
  for k in 0..lanes {
    third = lesser(F32(at) + lane_numbers[k], last)
    values[k] = @estimate(F32(run.first), F32(run.second), third, rest - third)
  }

  values
}

// A number for each end of each lane's run.
pub data Ends { from: Lanes, to: Lanes }

// The estimates for the first and the last blend of each run that have a value, or NaN if none has.
// A measure can't both rise and fall along a row, so the rest lie between them, but for noise.
pub inline fn Gauge.ends(self, divisions: Divisions, bundle: Bundle) -> Ends {
  var ends = @inset_ends(divisions, bundle, 0)
  is_missing = lanes_where(
    k => (bundle.starts[k] < bundle.ends[k]) & (ends.from[k].is_nan() | ends.to[k].is_nan())
  )
  if is_missing == 0 { return ends }

  // Only a row's two ends can lack a value, unless all of it does.
  inner = @inset_ends(divisions, bundle, 1)
  for k in 0..lanes {
    ends.from[k] = if ends.from[k].is_nan() { inner.from[k] } else { ends.from[k] }
    ends.to[k] = if ends.to[k].is_nan() { inner.to[k] } else { ends.to[k] }
  }

  ends
}

inline fn Gauge.inset_ends(self, divisions: Divisions, bundle: Bundle, inset: F32) -> Ends {
  var from = [F32(0); lanes], to = [F32(0); lanes]
  first = F32(bundle.first)
  for k in 0..lanes {
    (start, last) = (F32(bundle.starts[k]) + inset, F32(bundle.ends[k]) - 1.0 - inset)
    is_there = start <= last + inset
    second = if is_there { F32(bundle.second) + lane_numbers[k] } else { F32.nan() }
    rest = F32(divisions) - first - second
    from[k] = @estimate(first, second, start, rest - start)
    to[k] = @estimate(first, second, last, rest - last)
  }

  Ends { from, to }
}

// The lowest and the highest of some values. It starts out empty.
pub data Span { low: F32 = F32.infinity(), high: F32 = -F32.infinity() }

pub fn Span.is_empty(self) -> Bool { @low > @high }

pub fn Span.covers(self, other: Span) -> Bool { @low <= other.low and other.high <= @high }

pub fn Span.include(edit self, other: Span) {
  @low = lesser(other.low, @low)
  @high = greater(other.high, @high)
}

// A span for each lane.
pub data Spans { lows: Lanes = [F32.infinity(); lanes], highs: Lanes = [-F32.infinity(); lanes] }

pub inline fn Spans.include(edit self, values: Lanes) {
  for k in 0..lanes {
    @lows[k] = lesser(values[k], @lows[k])
    @highs[k] = greater(values[k], @highs[k])
  }
}

pub inline fn Spans.joined(self) -> Span {
  Span { low: vector.least(@lows), high: vector.greatest(@highs) }
}

// The span of the estimates at the ends of these runs.
pub simd fn Gauge.span_of_ends(self, divisions: Divisions, bundles: [Bundle]) -> Span {
  var spans = Spans {}
  for bundle in bundles {
    ends = @ends(divisions, bundle)
    spans.include(ends.from)
    spans.include(ends.to)
  }

  spans.joined()
}

// Widens the span to take in the estimate of every blend of these runs.
pub fn Gauge.widen(self, edit span: Span, divisions: Divisions, bundles: [Bundle]) {
  batches = bundles.chunks(16).list()
  end_spans = batches.map(batch => @span_of_ends(divisions, batch))
  for ends in end_spans { span.include(ends) }

  // If a run ends within noise of the span's end, a blend inside the run may go past it.
  clear = Span { low: span.low * (1.0 + noise), high: span.high * (1.0 - noise) }
  for at, batch in batches {
    if not clear.covers(end_spans[at]) { span.include(@span_beyond(clear, divisions, batch)) }
  }
}

// The span of all the blends of those runs that end outside `clear`.
simd fn Gauge.span_beyond(self, clear: Span, divisions: Divisions, bundles: [Bundle]) -> Span {
  var spans = Spans {}
  for bundle in bundles {
    Ends { from, to } = @ends(divisions, bundle)
    var near = lanes_where(
      k => (lesser(from[k], to[k]) < clear.low) | (greater(from[k], to[k]) > clear.high)
    )

    while near != 0 {
      run = bundle.run(near.trailing_zeros())
      for at in i32(run.start)..i32(run.end) by lanes { spans.include(@read(divisions, run, at)) }
      near &= near - 1
    }
  }

  spans.joined()
}
