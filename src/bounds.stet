// A target cuts the grid with flat planes. This finds exactly where they cross each row.
import ./chemistry { Blend, Ratio, one, weighted_sum }
import ./grid { Bundle, Divisions, is_on_grid }
import ./materials { by_slot }
import ./sheet { Number }
import ./targets { Target, is_in_range }
import ./vector { Lanes, greater, lane_numbers, lanes, lanes_where, lesser, whole }

// The blends on one side of a plane. A blend is inside if `constant`, plus each of its first three
// amounts times that material's factor, isn't negative.
pub type Bound { constant: i128, factors: [i128; 3], is_floor: Bool, guess: Guess }

// Where the plane crosses a row, in floats, and the most that this can be out by.
data Guess { origin: F64, per_first: F64, per_second: F64, per_lane: F32, error: F32 }

pub spec fn Bound.has(self, first: Int, second: Int, third: Int) -> Bool {
  @constant + @factors[0] * first + @factors[1] * second + @factors[2] * third >= 0
}

pub spec fn is_inside(bounds: [Bound], first: Int, second: Int, third: Int) -> Bool {
  every bound in bounds { bound.has(first, second, third) }
}

spec fn weighed(terms: [i128; 4], blend: Blend) -> Int {
  terms[0] * blend[0] + terms[1] * blend[1] + terms[2] * blend[2] + terms[3] * blend[3]
}

pub fn of_target(target: Target, divisions: Divisions) -> List<Bound> {
  // A blend of the grid meets the target exactly when it's inside all of these.
  claim every blend: Blend {
    if is_on_grid(blend, divisions) {
      is_inside(result, blend[0], blend[1], blend[2]) == is_in_range(target, blend)
    }
  }

  ratio = target.ratio
  has_value = at_least(by_slot(slot => i128(min(ratio.below[slot], 1))), 1, divisions)
  over_low = if target.low is some(low) { at_least(excess(ratio, low), 0, divisions) } else { [] }
  under_high = if target.high is some(high) {
    terms = excess(ratio, high)
    at_least(by_slot(slot => -terms[slot]), 0, divisions)
  } else {
    []
  }

  prove every blend: Blend {
    if is_on_grid(blend, divisions) {
      is_inside(has_value, blend[0], blend[1], blend[2]) == (weighted_sum(ratio.below, blend) > 0)
    }
  }

  found = has_value + over_low + under_high
  prove every blend: Blend {
    if is_on_grid(blend, divisions) {
      is_inside(found, blend[0], blend[1], blend[2]) == is_in_range(target, blend)
    }
  } by {
    targets.without_dividing(target, blend)
  }

  found
}

// Terms that add up to more than 0 for a blend whose measure is over the limit.
fn excess(ratio: Ratio, limit: Number) -> [i128; 4] {
  claim every blend: Blend {
    weighed(result, blend)
      == one * weighted_sum(ratio.above, blend) - limit.units * weighted_sum(ratio.below, blend)
  }

  by_slot(slot => i128(ratio.above[slot]) * one - i128(ratio.below[slot]) * limit.units)
}

// Returns no bound if every blend would be inside it.
fn at_least(terms: [i128; 4], least: Size, divisions: Divisions) -> List<Bound> {
  claim every blend: Blend {
    if is_on_grid(blend, divisions) {
      is_inside(result, blend[0], blend[1], blend[2]) == (weighed(terms, blend) >= least)
    }
  }

  if terms.all(term => term >= least) { [] } else { [Bound.of(terms, least, divisions)] }
}

// The blends whose amounts, weighted by these terms, add up to `least` or more.
fn Bound.of(terms: [i128; 4], least: Int, divisions: Divisions) -> Bound {
  claim every blend: Blend {
    if is_on_grid(blend, divisions) {
      result.has(blend[0], blend[1], blend[2]) == (weighed(terms, blend) >= least)
    }
  }

  // In lowest terms, a plane that runs right through many blends has small factors.
  common = max(gcd(gcd(terms[0] - terms[3], terms[1] - terms[3]), terms[2] - terms[3]), 1)
  constant = (terms[3] * divisions - least).floor_div(common)
  factors = [
    (terms[0] - terms[3]) / common,
    (terms[1] - terms[3]) / common,
    (terms[2] - terms[3]) / common,
  ]

  prove factors[0] * common == terms[0] - terms[3]
  prove factors[1] * common == terms[1] - terms[3]
  prove factors[2] * common == terms[2] - terms[3]
  prove every blend: Blend {
    if is_on_grid(blend, divisions) {
      (constant + factors[0] * blend[0] + factors[1] * blend[1] + factors[2] * blend[2] >= 0)
        == (weighed(terms, blend) >= least)
    }
  } by {
    spec sum = factors[0] * blend[0] + factors[1] * blend[1] + factors[2] * blend[2]
    prove if is_on_grid(blend, divisions) {
      weighed(terms, blend) == terms[3] * divisions + sum * common
    }

    floor_keeps_sign(terms[3] * divisions - least, common, constant, sum)
  }

  Bound {
    constant,
    factors,
    is_floor: factors[2] >= 0,
    guess: Guess.of(constant, factors, divisions),
  }
}

proof fn floor_keeps_sign(whole: Int, common: Int, floor: Int, sum: Int) {
  require common > 0, floor * common <= whole < (floor + 1) * common
  claim (floor + sum >= 0) == (whole + sum * common >= 0)
}

fn gcd(a: i128, b: i128) -> i128 {
  claim if result == 0 {
    a == 0 and b == 0
  } else {
    result > 0 and a % result == 0 and b % result == 0
  }

  if b == 0 { a.abs() } else { gcd(b, a % b) }
}

fn Guess.of(constant: i128, factors: [i128; 3], divisions: Divisions) -> Guess {
  // The sums are whole numbers, so adding a half moves the plane clear of the blends that are on
  // it. A plane that runs along the rows is tilted, by too little to pass any blend.
  size = F64(divisions)
  slope = if factors[2] == 0 { 0.25 / size } else { F64(factors[2]) }
  origin = 1.0 - (F64(constant) + 0.5) / slope
  per_first = -F64(factors[0]) / slope
  per_second = -F64(factors[1]) / slope

  // The first lane is worked out in F64, and the rest from it in F32.
  f64_error = 1e-15 * (origin.abs() + size * (per_first.abs() + per_second.abs()))
  f32_error = 2.4e-7 * (size + 2.0 + F64(lanes) * per_second.abs())
  Guess {
    origin,
    per_first,
    per_second,
    per_lane: F32(per_second),
    error: F32(f64_error + f32_error),
  }
}

// The runs of a bundle while they're being cut down. One that starts past its end is empty.
pub data Cut { starts: Lanes, ends: Lanes }

// Cuts down the rows from `second` on, which have these sizes, to what is inside all the bounds.
pub inline fn cut(bounds: [Bound], first: Int, second: Int, sizes: Lanes) -> Cut {
  var starts = [F32(0); lanes], ends = sizes
  for bound in bounds {
    edges = bound.edges(first, second, sizes)
    if bound.is_floor {
      for k in 0..lanes { starts[k] = greater(edges[k], starts[k]) }
    } else {
      for k in 0..lanes { ends[k] = lesser(edges[k], ends[k]) }
    }
  }

  Cut { starts, ends }
}

// How many blends of each row come before the plane.
inline fn Bound.edges(self, first: Int, second: Int, sizes: Lanes) -> Lanes {
  base = F32(@guess.origin + @guess.per_first * F64(first) + @guess.per_second * F64(second))
  var least = [F32(0); lanes], most = [F32(0); lanes]
  for k in 0..lanes {
    crossing = base + @guess.per_lane * lane_numbers[k]
    least[k] = lesser(greater((crossing - @guess.error).floor(), 0.0), sizes[k])
    most[k] = lesser(greater((crossing + @guess.error).floor(), 0.0), sizes[k])
  }

  if lanes_where(k => least[k] < most[k]) == 0 { return least }
  @exact_edges(first, second, least, most)
}

// Decides the edges that the floats left between `least` and `most`.
fn Bound.exact_edges(self, first: Int, second: Int, least: Lanes, most: Lanes) -> Lanes {
  var edges = least
  for k in 0..lanes {
    if least[k] == most[k] { continue }
    sum = @constant + @factors[0] * first + @factors[1] * (second + k)
    edge = if @factors[2] == 0 {
      if sum >= 0 { least[k] } else { most[k] }
    } else if @is_floor {
      F32(-sum.floor_div(@factors[2]))
    } else {
      F32(sum.floor_div(-@factors[2]) + 1)
    }

    edges[k] = edge.clamp(least[k], most[k])
  }

  edges
}

pub inline fn Cut.overlap(self, other: Cut) -> Cut {
  var starts = @starts, ends = @ends
  for k in 0..lanes {
    starts[k] = greater(other.starts[k], starts[k])
    ends[k] = lesser(other.ends[k], ends[k])
  }

  Cut { starts, ends }
}

// Returns none if every run is empty.
pub inline fn Cut.bundle(self, first: Int, second: Int) -> Bundle? {
  if lanes_where(k => @starts[k] < @ends[k]) == 0 { return none }

  var ends = @ends
  for k in 0..lanes { ends[k] = greater(@starts[k], ends[k]) }
  Bundle { first: u16(first), second: u16(second), starts: whole(@starts), ends: whole(ends) }
}
