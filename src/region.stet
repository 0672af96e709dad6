// A set of blends that is cut from the grid by flat planes, so that each row has one run at most.
import parallel
import random
import ./bounds { Bound, is_inside }
import ./census { count_in_layers }
import ./chemistry { Blend }
import ./grid { Amount, Bundle, Divisions, Run }
import ./targets { Target }
import ./vector { Amounts, lanes, lanes_where }
import ./zone { BlendZone, Zone }

// The amounts of the second material that a layer's blends may have, from `start` up to `end`.
pub data Extent { start: u16, end: u16 }

// In a layer's first `rows`, no blend that's inside the bounds is left out.
pub spec fn Extent.covers(
  self,
  limits: [Bound],
  divisions: Divisions,
  first: Int,
  rows: Int,
) -> Bool {
  every second in 0..rows {
    every third in 0..grid.row_size(divisions, first, second) {
      if is_inside(limits, first, second, third) { @start <= second < @end }
    }
  }
}

// Each of the bundle's runs has just those blends of its row that are inside the bounds.
spec fn is_cut_from(bundle: Bundle, limits: [Bound], divisions: Divisions) -> Bool {
  every k in 0..lanes {
    bounds.is_run_of(
      limits,
      divisions,
      bundle.first,
      bundle.second + k,
      bundle.starts[k],
      bundle.ends[k],
    )
  }
}

// The bundles have all of the layer's blends that are inside the bounds, and no others.
spec fn is_layer(bundles: [Bundle], limits: [Bound], divisions: Divisions, first: Int) -> Bool {
  (every bundle in bundles {
    bundle.first == first and is_cut_from(bundle, limits, divisions)
  }) and has_rows(bundles, limits, divisions, first, divisions - first + 1)
}

spec fn has_rows(
  bundles: [Bundle],
  limits: [Bound],
  divisions: Divisions,
  first: Int,
  rows: Int,
) -> Bool {
  every second in 0..rows {
    every third in 0..grid.row_size(divisions, first, second) {
      if is_inside(limits, first, second, third) {
        any bundle in bundles { bundle.second <= second < bundle.second + lanes }
      }
    }
  }
}

pub spec fn cover_grid(extents: [Extent], limits: [Bound], divisions: Divisions) -> Bool {
  extents.size == divisions + 1 and every first, extent in extents {
    extent.covers(limits, divisions, first, divisions - first + 1)
  }
}

// A fine grid has millions of runs, so a layer's are cut afresh when they're wanted.
pub type Region {
  pub readonly divisions: Divisions,
  pub readonly size: Int,
  pub readonly bounds: List<Bound>,
  extents: List<Extent>,            // one for each layer
  stored: List<List<Bundle>> = [],  // each layer's runs, if `store` was called
}
  claim @size == count_in_layers(@bounds, @divisions, 0, @divisions + 1)
  claim cover_grid(@extents, @bounds, @divisions)
  claim every first, layer in @stored { is_layer(layer, @bounds, @divisions, first) }

pub fn Region.new(
  divisions: Divisions,
  take limits: List<Bound>,
  size: Int,
  take extents: List<Extent>,
) -> Region {
  proved require size == count_in_layers(limits, divisions, 0, divisions + 1)
  proved require cover_grid(extents, limits, divisions)
  claim result.divisions == divisions and result.size == size and result.bounds == old limits

  Region { divisions, size, bounds: limits, extents }
}

pub fn Region.whole(divisions: Divisions) -> Region {
  claim result.divisions == divisions and result.bounds.is_empty()

  extents =
    List.filled_by(divisions + 1, first => Extent { start: 0, end: u16(divisions - first + 1) })
  proof census.count_of_whole_grid(divisions)
  Region(divisions, [], grid.blend_count(divisions), extents)
}

// Returns the same region with its runs kept, for a caller who will go through them many times.
pub fn Region.store(self) -> Region {
  claim result.divisions == @divisions and result.bounds == @bounds

  Region { ..self, stored: parallel.filled_by(@extents.size, first => @cut_layer(first)) }
}

pub inline fn Region.with_layer(self, first: Int, visit: fn([Bundle])) {
  if @stored.is_empty() { visit(@cut_layer(first)) } else { visit(@stored[first]) }
}

simd fn Region.cut_layer(self, first: Amount) -> List<Bundle> {
  claim is_layer(result, @bounds, @divisions, first)

  (start, end) = (Int(@extents[first].start), Int(@extents[first].end))
  most = (end - start).ceil_div(lanes)
  var bundles = List<Bundle>()
  bundles.reserve(most)
  for done in 0..most {
    invariant every bundle in bundles {
      bundle.first == first and is_cut_from(bundle, @bounds, @divisions)
    }

    invariant has_rows(bundles, @bounds, @divisions, first, start + done * lanes)

    second = start + done * lanes
    inside = bounds.cut(@bounds, @divisions, first, second)
    if inside.bundle(first, second) is some(bundle) { bundles.push(bundle) }
  }

  bundles
}

// If this is false, none of the zone's blends or cards that have this total is inside the bounds.
pub fn Region.may_have<Unit>(self, zone: Zone<Unit>, total: Int) -> Bool {
  @bounds.all(bound => bound.admits_any(zone, total))
}

pub fn Region.has_all<Unit>(self, zone: Zone<Unit>, total: Int) -> Bool {
  @bounds.all(bound => bound.admits_all(zone, total))
}

// Visits, in order, the region's runs that are in the box. `first` is one of the box's layers.
pub inline fn Region.runs_within(self, box: BlendZone, first: Amount, visit: fn(Run)) {
  Zone { lows, highs } = box
  (extent, rest) = (@extents[first], @divisions - first)
  from = max(max(Int(extent.start), lows[1]), rest - highs[2] - highs[3])
  to = min(min(Int(extent.end) - 1, highs[1]), rest - lows[2] - lows[3])
  for row in from..=to by lanes {
    inside = bounds.cut(@bounds, @divisions, first, row)
    for k in 0..min(lanes, to + 1 - row) {
      second = row + k
      start = max(max(Int(inside.starts[k]), lows[2]), rest - second - highs[3])
      end = min(min(Int(inside.ends[k]), highs[2] + 1), rest - second - lows[3] + 1)
      if start < end {
        visit(Run { first: u16(first), second: u16(second), start: u16(start), end: u16(end) })
      }
    }
  }
}

// The region's blends that are in a box. The `where` spares the vector loop in `runs_of` its
// guards, which would make a run on a tight shelf a tenth slower.
pub type Portion { pub readonly region: read Region, box: BlendZone, pub readonly size: Int }
  where are_amounts(box.lows) and are_amounts(box.highs)

inline fn are_amounts(ends: [Int; 4]) -> Bool {
  is_amount(ends[0]) and is_amount(ends[1]) and is_amount(ends[2]) and is_amount(ends[3])
}

inline fn is_amount(end: Int) -> Bool { Amount.of(end) is not none }

pub fn Region.all(self) -> Portion {
  Portion { region: self, box: Zone.up_to([Int(@divisions); 4]), size: @size }
}

pub fn Region.within(self, box: BlendZone) -> Portion {
  from self
  claim identical(result.region, self)

  @all().within(box)
}

pub simd fn Portion.within(take self, box: BlendZone) -> Portion {
  from self
  claim identical(result.region, old @region)

  var portion = Portion { region: @region, box: @box.overlap(box), size: 0 }
  for first in portion.box.lows[0]..=portion.box.highs[0] {
    var sizes = [i32(0); lanes]
    @region.with_layer(first, bundles => {
      for bundle in bundles {
        runs = portion.runs_of(bundle)
        for k in 0..lanes { sizes[k] +%= runs.sizes[k] }
      }
    })

    for size in sizes { portion.size += size }
  }

  portion
}

// A layer has under 2²⁶ blends, so sums of these can't wrap. `+%` and `-%` only spare the guards.
data Runs { starts: Amounts, sizes: Amounts }

spec fn Runs.are_within(self, bundle: Bundle) -> Bool {
  every k in 0..lanes {
    @starts[k] >= bundle.starts[k]
      and (@sizes[k] == 0 or 0 < @sizes[k] <= bundle.ends[k] - @starts[k])
  }
}

inline fn Portion.runs_of(self, bundle: Bundle) -> Runs {
  claim result.are_within(bundle)

  var starts = [i32(0); lanes], sizes = [i32(0); lanes]
  for k in 0..lanes {
    second = i32(bundle.second) + i32(k)
    rest = i32(@region.divisions) - i32(bundle.first) - second
    starts[k] = max(i32(bundle.starts[k]), max(i32(@box.lows[2]), rest - i32(@box.highs[3])))
    end = min(i32(bundle.ends[k]), min(i32(@box.highs[2]), rest - i32(@box.lows[3])) + 1)
    is_within = (i32(@box.lows[1]) <= second) & (second <= i32(@box.highs[1]))
    sizes[k] = if is_within { max(end - starts[k], 0) } else { 0 }
  }

  Runs { starts, sizes }
}

// The region is the blends that meet these targets.
pub spec fn Region.is_promising(self, wanted: [Target]) -> Bool {
  census.stand_for(@bounds, wanted, @divisions)
}

// The blend is on the grid, and in the region.
pub spec fn Region.has(self, blend: Blend) -> Bool {
  grid.is_on_grid(blend, @divisions) and is_inside(@bounds, blend[0], blend[1], blend[2])
}

// Visits `count` different blends from all over the portion, or all of them if it has fewer.
pub inline fn Portion.sample(self, count: Size, visit: fn(Blend)) {
  var draws = Draws(@size, min(count, @size)), skipped = 0
  var position = draws.next()
  for first in @box.lows[0]..=@box.highs[0] {
    @region.with_layer(first, bundles => {
      for bundle in bundles {
        runs = @runs_of(bundle)
        totals = running_totals(runs.sizes)
        while position - skipped < totals[lanes - 1] {
          visit(@region.blend_in(bundle, runs, totals, position - skipped))
          position = draws.next()
        }

        skipped += totals[lanes - 1]
      }
    })
  }
}

// The blend that has `before` others ahead of it in these runs.
inline fn Region.blend_in(
  self,
  bundle: Bundle,
  runs: Runs,
  totals: Amounts,
  before: Size,
) -> Blend {
  proved require is_cut_from(bundle, @bounds, @divisions) and runs.are_within(bundle)
  proved require are_totals_of(totals, runs.sizes) and before < totals[lanes - 1]
  claim @has(result)

  at = i32(before)
  lane = lanes_where(k => totals[k] > at).trailing_zeros()

  // It's in the first run that takes the total past it.
  prove lane < lanes and totals[lane] > at and (lane == 0 or totals[lane - 1] <= at)
  (first, second) = (Int(bundle.first), bundle.second + lane)
  third = Int(runs.starts[lane]) + runs.sizes[lane] - totals[lane] + at
  [first, second, third, @divisions - first - second - third]
}

spec fn are_totals_of(totals: Amounts, sizes: Amounts) -> Bool {
  totals[0] == sizes[0] and every k in 1..lanes { totals[k] == totals[k - 1] + sizes[k] }
}

inline fn running_totals(sizes: Amounts) -> Amounts {
  proved require every k in 0..lanes { 0 <= sizes[k] <= 0xffff }
  claim are_totals_of(result, sizes)

  plus_earlier(plus_earlier(plus_earlier(plus_earlier(sizes, 1), 2), 4), 8)
}

inline fn plus_earlier(row: Amounts, back: Int) -> Amounts {
  proved require back > 0 and every k in 0..lanes { 0 <= row[k] <= 1 << 24 }
  claim every k in 0..lanes {
    result[k] == row[k] + (if k >= back { row[k - back] } else { 0 })
  }

  var sums = row
  for k in 0..lanes {
    sums[k] = row[k] +% (if k >= back { row[k - back] } else { 0 })
  }

  sums
}

// Cuts 0..size into equal stretches, and draws a random place in each, since a fixed stride could
// fall in step with the rows. The seed is fixed, so the same files give the same cards.
type Draws {
  size: Int,
  stretches: Int,
  length: Int,     // of the shorter stretches
  left_over: Int,  // how many stretches are one longer
  start: Int = 0,
  owed: Int = 0,
  rng: random.Rng = random.new(0),
}

fn Draws.new(size: Int, stretches: Int) -> Draws {
  if stretches == 0 { return Draws { size: 0, stretches, length: 0, left_over: 0 } }
  Draws { size, stretches, length: size / stretches, left_over: size % stretches }
}

// After the last stretch, it returns a place that's past the end of any grid.
inline fn Draws.next(edit self) -> Int {
  if @start == @size { return Int.max_value() }
  @owed += @left_over
  extra = Int(@owed >= @stretches)
  @owed -= extra * @stretches
  position = @start + @rng.below(@length + extra)
  @start += @length + extra
  position
}
