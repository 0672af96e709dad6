// A target cuts the grid with flat planes. This finds exactly where they cross each row.
import ./chemistry { Blend, Ratio, one, weighted_sum }
import ./grid { Amount, Bundle, Divisions, is_on_grid, row_size }
import ./materials { Slot, by_slot }
import ./plane { Plane, Slopes }
import ./sheet { Number }
import ./targets { Target, is_in_range }
import ./vector { Amounts, highest, lanes, lanes_where, lowest, narrowed }
import ./zone { Zone }

// The blends on one side of a plane: those past it if it's a floor, and otherwise those before it.
// They're the ones whose amounts, weighted by `terms`, add up to `least` or more. For a target's
// bounds, that goes for cards too, since neither of those depends on the grid.
pub type Bound {
  plane: Plane,
  is_floor: Bool,
  terms: [i128; 4],
  least: Int,
  by_term: [Slot; 4],  // the material with the lowest term comes first
}

pub spec fn Bound.has(self, first: Int, second: Int, third: Int) -> Bool {
  @plane.slopes.is_before(first, second, third) != @is_floor
}

pub spec fn is_inside(bounds: [Bound], first: Int, second: Int, third: Int) -> Bool {
  every bound in bounds { bound.has(first, second, third) }
}

spec fn weighed(terms: [i128; 4], blend: Blend) -> Int {
  terms[0] * blend[0] + terms[1] * blend[1] + terms[2] * blend[2] + terms[3] * blend[3]
}

pub inline fn Bound.admits(self, blend: Blend) -> Bool {
  @terms[0] * blend[0] + @terms[1] * blend[1] + @terms[2] * blend[2] + @terms[3] * blend[3]
    >= @least
}

// Whether it admits any of the zone's blends or cards that have this total. There have to be some.
pub inline fn Bound.admits_any<Unit>(self, zone: Zone<Unit>, total: Int) -> Bool {
  @admits(zone.filled(total, by_slot(at => @by_term[3 - at])))
}

pub inline fn Bound.admits_all<Unit>(self, zone: Zone<Unit>, total: Int) -> Bool {
  @admits(zone.filled(total, @by_term))
}

// The material whose share is all that the bound goes by, if there is one.
pub fn Bound.only_slot(self) -> Slot? {
  [lowest_slot, second, third, highest_slot] = @by_term
  if @terms[second] != @terms[third] { return none }
  if @terms[lowest_slot] == @terms[second] { return highest_slot }
  if @terms[highest_slot] == @terms[third] { lowest_slot } else { none }
}

pub fn of_target(target: Target, divisions: Divisions) -> List<Bound> {
  // A blend of the grid meets the target exactly when it's inside all of these.
  claim every blend: Blend {
    if is_on_grid(blend, divisions) {
      is_inside(result, blend[0], blend[1], blend[2]) == is_in_range(target, blend)
    }
  }

  ratio = target.ratio
  has_value = at_least(by_slot(slot => i128(min(ratio.below[slot], 1))), 1, divisions)
  over_low = if target.low is some(low) { at_least(excess(ratio, low), 0, divisions) } else { [] }
  under_high = if target.high is some(high) {
    terms = excess(ratio, high)
    at_least(by_slot(slot => -terms[slot]), 0, divisions)
  } else {
    []
  }

  prove every blend: Blend {
    if is_on_grid(blend, divisions) {
      is_inside(has_value, blend[0], blend[1], blend[2]) == (weighted_sum(ratio.below, blend) > 0)
    }
  }

  found = has_value + over_low + under_high
  prove every blend: Blend {
    if is_on_grid(blend, divisions) {
      is_inside(found, blend[0], blend[1], blend[2]) == is_in_range(target, blend)
    }
  } by {
    targets.without_dividing(target, blend)
  }

  found
}

// Terms that add up to more than 0 for a blend whose measure is over the limit.
fn excess(ratio: Ratio, limit: Number) -> [i128; 4] {
  claim every blend: Blend {
    weighed(result, blend)
      == one * weighted_sum(ratio.above, blend) - limit.units * weighted_sum(ratio.below, blend)
  }

  by_slot(slot => i128(ratio.above[slot]) * one - i128(ratio.below[slot]) * limit.units)
}

// Returns no bound if every blend would be inside it.
fn at_least(terms: [i128; 4], least: Size, divisions: Divisions) -> List<Bound> {
  claim every blend: Blend {
    if is_on_grid(blend, divisions) {
      is_inside(result, blend[0], blend[1], blend[2]) == (weighed(terms, blend) >= least)
    }
  }

  if terms.all(term => term >= least) { [] } else { [Bound.of(terms, least, divisions)] }
}

// The blends whose amounts, weighted by these terms, add up to `least` or more.
fn Bound.of(terms: [i128; 4], least: Int, divisions: Divisions) -> Bound {
  claim every blend: Blend {
    if is_on_grid(blend, divisions) {
      result.has(blend[0], blend[1], blend[2]) == (weighed(terms, blend) >= least)
    }
  }

  // In lowest terms, a plane that runs right through many blends has small factors.
  common = max(gcd(gcd(terms[0] - terms[3], terms[1] - terms[3]), terms[2] - terms[3]), 1)
  constant = (terms[3] * divisions - least).floor_div(common)
  factors = [
    (terms[0] - terms[3]) / common,
    (terms[1] - terms[3]) / common,
    (terms[2] - terms[3]) / common,
  ]

  prove factors[0] * common == terms[0] - terms[3]
  prove factors[1] * common == terms[1] - terms[3]
  prove factors[2] * common == terms[2] - terms[3]
  prove every blend: Blend {
    if is_on_grid(blend, divisions) {
      (constant + factors[0] * blend[0] + factors[1] * blend[1] + factors[2] * blend[2] >= 0)
        == (weighed(terms, blend) >= least)
    }
  } by {
    spec sum = factors[0] * blend[0] + factors[1] * blend[1] + factors[2] * blend[2]
    prove if is_on_grid(blend, divisions) {
      weighed(terms, blend) == terms[3] * divisions + sum * common
    }

    floor_keeps_sign(terms[3] * divisions - least, common, constant, sum)
  }

  is_floor = factors[2] >= 0
  slopes = if is_floor {
    Slopes {
      origin: -constant,
      per_first: -factors[0],
      per_second: -factors[1],
      per_third: factors[2],
    }
  } else {
    Slopes {
      origin: constant + 1,
      per_first: factors[0],
      per_second: factors[1],
      per_third: -factors[2],
    }
  }

  var by_term: [Slot; 4] = [0, 1, 2, 3]
  by_term.sort_by(slot => terms[slot])
  Bound { plane: Plane(slopes), is_floor, terms, least, by_term }
}

proof fn floor_keeps_sign(whole: Int, common: Int, floor: Int, sum: Int) {
  require common > 0, floor * common <= whole < (floor + 1) * common
  claim (floor + sum >= 0) == (whole + sum * common >= 0)
}

fn gcd(a: i128, b: i128) -> i128 {
  claim if result == 0 {
    a == 0 and b == 0
  } else {
    result > 0 and a % result == 0 and b % result == 0
  }

  if b == 0 { a.abs() } else { gcd(b, a % b) }
}

// The runs of a bundle while they're being cut down. One that starts past its end is empty.
pub data Cut { starts: Amounts, ends: Amounts }

// Each lane's run has just those blends of its row that are inside the bounds.
pub spec fn Cut.is_of(
  self,
  bounds: [Bound],
  divisions: Divisions,
  first: Int,
  second: Int,
) -> Bool {
  every k in 0..lanes {
    is_run_of(bounds, divisions, first, second + k, @starts[k], @ends[k])
  }
}

pub spec fn is_run_of(
  bounds: [Bound],
  divisions: Divisions,
  first: Int,
  second: Int,
  start: Int,
  end: Int,
) -> Bool {
  size = row_size(divisions, first, second)
  0 <= start <= size and 0 <= end <= size and every third in 0..size {
    (start <= third < end) == is_inside(bounds, first, second, third)
  }
}

// Cuts down the rows from `second` on to what is inside all the bounds.
pub inline fn cut(bounds: [Bound], divisions: Divisions, first: Amount, second: Amount) -> Cut {
  claim result.is_of(bounds, divisions, first, second)

  sizes = grid.row_sizes(divisions, first, second)
  var runs = Cut { starts: [0; lanes], ends: sizes }
  for at, bound in bounds {
    invariant every k in 0..lanes {
      runs.starts[k] >= 0 and runs.ends[k] <= sizes[k] and every third in 0..Int(sizes[k]) {
        (runs.starts[k] <= third < runs.ends[k])
          == is_inside(bounds[..at], first, second + k, third)
      }
    }

    edges = bound.plane.edges(first, second)
    if bound.is_floor {
      runs.starts = highest(edges, runs.starts)
    } else {
      runs.ends = lowest(edges, runs.ends)
    }
  }

  Cut { starts: lowest(runs.starts, sizes), ends: highest(runs.ends, [0; lanes]) }
}

pub spec fn Cut.size(self) -> Int { range_list(0, lanes).sum(k => max(@ends[k] - @starts[k], 0)) }

// Adds the size of each run to its lane's count.
pub inline fn Cut.count_into(self, edit counts: Amounts) {
  claim counts.sum() == (old counts).sum() + @size()

  for k in 0..lanes { counts[k] += max(@ends[k] - @starts[k], 0) }
}

pub inline fn Cut.overlap(self, other: Cut) -> Cut {
  Cut { starts: highest(@starts, other.starts), ends: lowest(@ends, other.ends) }
}

// Returns none if every run is empty.
pub inline fn Cut.bundle(self, first: Amount, second: Amount) -> Bundle? {
  proved require every k in 0..lanes { 0 <= @starts[k] <= 10_001 and 0 <= @ends[k] <= 10_001 }
  claim (result is none) == every k in 0..lanes { @starts[k] >= @ends[k] }
  claim if result is some(bundle) {
    bundle.first == first and bundle.second == second and every k in 0..lanes {
      bundle.starts[k] == @starts[k] and bundle.ends[k] == max(@starts[k], @ends[k])
    }
  }

  if lanes_where(k => @starts[k] < @ends[k]) == 0 { return none }
  Bundle {
    first: u16(first),
    second: u16(second),
    starts: narrowed(@starts),
    ends: narrowed(highest(@starts, @ends)),
  }
}
