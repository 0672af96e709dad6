// A target cuts the grid with flat planes. This finds exactly where they cross each row.
import ./chemistry { one }
import ./grid { Bundle, Divisions }
import ./materials { by_slot }
import ./targets { Target }
import ./vector { Lanes, greater, lane_numbers, lanes, lanes_where, lesser, whole }

// The blends on one side of a plane. A blend is inside if `constant`, plus each of its first three
// amounts times that material's factor, isn't negative.
pub type Bound { constant: i128, factors: [i128; 3], is_floor: Bool, guess: Guess }

// Where the plane crosses a row, in floats, and the most that this can be out by.
data Guess { origin: F64, per_first: F64, per_second: F64, per_lane: F32, error: F32 }

// A blend of the grid meets the target exactly when it's inside all of these.
pub fn of_target(target: Target, divisions: Divisions) -> List<Bound> {
  above = by_slot(slot => i128(target.ratio.above[slot]) * one)
  below = by_slot(slot => i128(target.ratio.below[slot]))
  has_value = by_slot(slot => min(below[slot], 1))
  var sums: List<([i128; 4], Int)> = [(has_value, 1)]
  if target.low is some(low) {
    sums.push((by_slot(slot => above[slot] - below[slot] * low.units), 0))
  }

  if target.high is some(high) {
    sums.push((by_slot(slot => below[slot] * high.units - above[slot]), 0))
  }

  sums
    .filter(((terms, least)) => terms.any(term => term < least))
    .map(((terms, least)) => Bound.of(terms, least, divisions))
}

// The blends whose amounts, weighted by these terms, add up to `least` or more.
fn Bound.of(terms: [i128; 4], least: Int, divisions: Divisions) -> Bound {
  // In lowest terms, a plane that runs right through many blends has small factors.
  common = max(gcd(gcd(terms[0] - terms[3], terms[1] - terms[3]), terms[2] - terms[3]), 1)
  constant = (terms[3] * divisions - least).floor_div(common)
  factors = [
    (terms[0] - terms[3]) / common,
    (terms[1] - terms[3]) / common,
    (terms[2] - terms[3]) / common,
  ]

  Bound {
    constant,
    factors,
    is_floor: factors[2] >= 0,
    guess: Guess.of(constant, factors, divisions),
  }
}

fn gcd(a: i128, b: i128) -> i128 {
  if b == 0 { a.abs() } else { gcd(b, a % b) }
}

fn Guess.of(constant: i128, factors: [i128; 3], divisions: Divisions) -> Guess {
  // The sums are whole numbers, so adding a half moves the plane clear of the blends that are on
  // it. A plane that runs along the rows is tilted, by too little to pass any blend.
  size = F64(divisions)
  slope = if factors[2] == 0 { 0.25 / size } else { F64(factors[2]) }
  origin = 1.0 - (F64(constant) + 0.5) / slope
  per_first = -F64(factors[0]) / slope
  per_second = -F64(factors[1]) / slope

  // The first lane is worked out in F64, and the rest from it in F32.
  f64_error = 1e-15 * (origin.abs() + size * (per_first.abs() + per_second.abs()))
  f32_error = 2.4e-7 * (size + 2.0 + F64(lanes) * per_second.abs())
  Guess {
    origin,
    per_first,
    per_second,
    per_lane: F32(per_second),
    error: F32(f64_error + f32_error),
  }
}

// The runs of a bundle while they're being cut down. One that starts past its end is empty.
pub data Cut { starts: Lanes, ends: Lanes }

// Cuts down the rows from `second` on, which have these sizes, to what is inside all the bounds.
pub inline fn cut(bounds: [Bound], first: Int, second: Int, sizes: Lanes) -> Cut {
  var starts = [F32(0); lanes], ends = sizes
  for bound in bounds {
    edges = bound.edges(first, second, sizes)
    if bound.is_floor {
      for k in 0..lanes { starts[k] = greater(edges[k], starts[k]) }
    } else {
      for k in 0..lanes { ends[k] = lesser(edges[k], ends[k]) }
    }
  }

  Cut { starts, ends }
}

// How many blends of each row come before the plane.
inline fn Bound.edges(self, first: Int, second: Int, sizes: Lanes) -> Lanes {
  base = F32(@guess.origin + @guess.per_first * F64(first) + @guess.per_second * F64(second))
  var least = [F32(0); lanes], most = [F32(0); lanes]
  for k in 0..lanes {
    crossing = base + @guess.per_lane * lane_numbers[k]
    least[k] = lesser(greater((crossing - @guess.error).floor(), 0.0), sizes[k])
    most[k] = lesser(greater((crossing + @guess.error).floor(), 0.0), sizes[k])
  }

  if lanes_where(k => least[k] < most[k]) == 0 { return least }
  @exact_edges(first, second, least, most)
}

// Decides the edges that the floats left between `least` and `most`.
fn Bound.exact_edges(self, first: Int, second: Int, least: Lanes, most: Lanes) -> Lanes {
  var edges = least
  for k in 0..lanes {
    if least[k] == most[k] { continue }
    sum = @constant + @factors[0] * first + @factors[1] * (second + k)
    edge = if @factors[2] == 0 {
      if sum >= 0 { least[k] } else { most[k] }
    } else if @is_floor {
      F32(-sum.floor_div(@factors[2]))
    } else {
      F32(sum.floor_div(-@factors[2]) + 1)
    }

    edges[k] = edge.clamp(least[k], most[k])
  }

  edges
}

pub inline fn Cut.overlap(self, other: Cut) -> Cut {
  var starts = @starts, ends = @ends
  for k in 0..lanes {
    starts[k] = greater(other.starts[k], starts[k])
    ends[k] = lesser(other.ends[k], ends[k])
  }

  Cut { starts, ends }
}

// Returns none if every run is empty.
pub inline fn Cut.bundle(self, first: Int, second: Int) -> Bundle? {
  if lanes_where(k => @starts[k] < @ends[k]) == 0 { return none }

  var ends = @ends
  for k in 0..lanes { ends[k] = greater(@starts[k], ends[k]) }
  Bundle { first: u16(first), second: u16(second), starts: whole(@starts), ends: whole(ends) }
}
