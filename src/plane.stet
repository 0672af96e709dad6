// Finds exactly where a flat plane crosses the rows of the grid.
//
// A guess in fixed point settles sixteen rows at once. It's never too high, and is low by only a
// trace, so the slow way is left with the rows whose crossing is just short of a whole number.
import ./grid { Amount }
import ./vector { Amounts, lanes, lanes_where }

// The most blends that a row can have.
const longest_row = 10_001

pub data Slopes { origin: i128, per_first: i128, per_second: i128, per_third: i128 }
  where per_third >= 0

// Whether the blend comes before the plane, along its row.
pub spec fn Slopes.is_before(self, first: Int, second: Int, third: Int) -> Bool {
  @per_third * third < @origin + @per_first * first + @per_second * second
}

// A plane that's nearly parallel to the rows has no guess. It crosses few of them.
pub type Plane { pub readonly slopes: Slopes, guess: Guess? }
  claim if @guess is some(guess) { guess.is_rounded_from(@slopes) }

pub fn Plane.new(slopes: Slopes) -> Plane {
  claim result.slopes == slopes

  Plane { slopes, guess: Guess.of(slopes) }
}

// A row's edge parts the blends that come before the plane from the rest. It may be off either end.
spec fn Slopes.has_edge(self, first: Int, second: Int, edge: Int) -> Bool {
  every third in 0..longest_row { (third < edge) == @is_before(first, second, third) }
}

// The edges of the rows from `second` on.
pub inline fn Plane.edges(self, first: Amount, second: Amount) -> Amounts {
  claim every k in 0..lanes { @slopes.has_edge(first, second + k, result[k]) }

  if @guess is some(guess) and guess.edges(first, second) is some(edges) {
    prove every k in 0..lanes { @slopes.has_edge(first, second + k, edges[k]) } by {
      guess_is_edge(@slopes, guess, first, second + k, edges[k])
    }

    return edges
  }

  @slopes.exact_edges(first, second)
}

fn Slopes.exact_edges(self, first: Amount, second: Amount) -> Amounts {
  claim every k in 0..lanes { @has_edge(first, second + k, result[k]) }

  nearest = @origin + @per_first * first + @per_second * second
  farthest = nearest + @per_second * (lanes - 1)
  whole_row = @per_third * longest_row
  if nearest <= 0 and farthest <= 0 { return [0; lanes] }
  if nearest > whole_row and farthest > whole_row { return [longest_row; lanes] }

  var edges = [i32(0); lanes]
  for k in 0..lanes { edges[k] = exact_edge(nearest + @per_second * k, @per_third) }

  edges
}

inline fn exact_edge(reach: i128, per_third: i128) -> i32 {
  require per_third >= 0
  claim every third in 0..longest_row { (third < result) == (per_third * third < reach) }

  if reach <= 0 { return 0 }
  if reach > per_third * longest_row { return longest_row }
  i32((reach - 1) / per_third + 1)
}

// A guess counts in these parts of a division.
const fraction_bits = 28
const unit = 1 << fraction_bits

// Each of a guess's numbers is rounded down by less than 1, so a crossing is low by less than this.
const error = 1 << 15

// These keep the whole part of a crossing within an i32.
type Origin = Int where -(unit << 29) <= it <= unit << 29
type Slope = Int where -(unit << 15) <= it <= unit << 15

// `wholes` and `fractions` are how much further each lane's crossing is than the first lane's.
type Guess {
  origin: Origin,
  per_first: Slope,
  per_second: Slope,
  wholes: Amounts,
  fractions: Amounts,
}
  claim every k in 0..lanes {
    @wholes[k] == (@per_second * k) >> fraction_bits
      and @fractions[k] == (@per_second * k) & (unit - 1)
  }

spec fn is_floor_of(rounded: Int, above: Int, below: Int) -> Bool {
  rounded * below <= above < (rounded + 1) * below
}

spec fn Guess.is_rounded_from(self, slopes: Slopes) -> Bool {
  step = slopes.per_third
  is_floor_of(@origin, (slopes.origin + step) * unit - unit / 2, step)
    and is_floor_of(@per_first, slopes.per_first * unit, step)
    and is_floor_of(@per_second, slopes.per_second * unit, step)
}

fn Guess.of(slopes: Slopes) -> Guess? {
  claim if result is some(guess) { guess.is_rounded_from(slopes) }

  step = slopes.per_third
  if step == 0 { return none }

  // The sums are whole numbers, so taking off a half moves the plane clear of the blends on it.
  origin = try Origin.of(try Int.of(((slopes.origin + step) * unit - unit / 2).floor_div(step)))
  per_first = try Slope.of(try Int.of((slopes.per_first * unit).floor_div(step)))
  per_second = try Slope.of(try Int.of((slopes.per_second * unit).floor_div(step)))
  var wholes = [i32(0); lanes], fractions = [i32(0); lanes]
  for k in 0..lanes {
    wholes[k] = i32((per_second * k) >> fraction_bits)
    fractions[k] = i32((per_second * k) & (unit - 1))
  }

  Guess { origin, per_first, per_second, wholes, fractions }
}

// The guess's crossing has this whole part, and would still have it with the error added.
spec fn Guess.is_sure_of(self, first: Int, second: Int, edge: Int) -> Bool {
  edge * unit <= @origin + @per_first * first + @per_second * second < (edge + 1) * unit - error
}

// Returns none if any row is too close to call. `+%` only spares the guards.
inline fn Guess.edges(self, first: Amount, second: Amount) -> Amounts? {
  claim if result is some(edges) {
    every k in 0..lanes { @is_sure_of(first, second + k, edges[k]) }
  }

  crossing = @origin + @per_first * first + @per_second * second
  (whole, fraction) = (i32(crossing >> fraction_bits), i32(crossing & (unit - 1)))
  var edges = [i32(0); lanes], fractions = [i32(0); lanes]
  for k in 0..lanes {
    sum = fraction +% @fractions[k]
    edges[k] = whole +% @wholes[k] +% (sum >> fraction_bits)
    fractions[k] = sum & (unit - 1)
  }

  if lanes_where(k => fractions[k] >= unit - error) == 0 { edges } else { none }
}

proof fn guess_is_edge(slopes: Slopes, guess: Guess, first: Int, second: Int, edge: Int) {
  require 0 <= first < longest_row, 0 <= second < longest_row + lanes
  require guess.is_rounded_from(slopes), guess.is_sure_of(first, second, edge)
  claim slopes.has_edge(first, second, edge)

  spec step = slopes.per_third
  spec reach = slopes.origin + slopes.per_first * first + slopes.per_second * second
  spec crossing = guess.origin + guess.per_first * first + guess.per_second * second

  // Each slope is low by less than 1, and that is multiplied by its amount.
  prove guess.per_first * first * step
    <= slopes.per_first * first * unit
    <= (guess.per_first + 1) * first * step
  prove guess.per_second * second * step
    <= slopes.per_second * second * unit
    <= (guess.per_second + 1) * second * step

  // The three roundings leave the crossing low by less than 1 + first + second, which is under
  // `error`.
  prove crossing * step <= (reach + step) * unit - unit / 2 < (crossing + 1 + first + second) * step

  // So the true crossing has the same whole part.
  prove (edge - 1) * step < reach <= edge * step
}
