// The grid of blends: every way to share out a number of equal divisions among four materials.
import ./chemistry { Blend }
import ./vector { Amounts, lanes }

// The finest grid has 167 billion blends, and takes several seconds to sweep.
pub type Divisions = Int where 1 <= it <= 10_000

// How much of one material a blend of the grid has, in divisions.
pub type Amount = Int where 0 <= it <= 10_000

pub spec fn is_on_grid(blend: Blend, divisions: Divisions) -> Bool {
  blend[0] + blend[1] + blend[2] + blend[3] == divisions
}

// Whether the grid has a blend with these amounts of the first three materials.
pub spec fn has(divisions: Divisions, first: Int, second: Int, third: Int) -> Bool {
  first >= 0 and second >= 0 and third >= 0 and first + second + third <= divisions
}

pub spec fn blend_at(divisions: Divisions, first: Int, second: Int, third: Int) -> Blend {
  if not has(divisions, first, second, third) { return [0; 4] }
  [first, second, third, divisions - first - second - third]
}

// Neighboring blends that have the same amounts of the first two materials. They have from `start`
// up to but not including `end` divisions of the third, and the fourth makes up the rest.
pub data Run { first: u16, second: u16, start: u16, end: u16 } where start <= end

pub fn blend_count(divisions: Divisions) -> Int {
  (divisions + 1) * (divisions + 2) * (divisions + 3) / 6
}

// The divisions that are left for the last two materials.
pub fn Run.rest(self, divisions: Divisions) -> Int { divisions - Int(@first) - Int(@second) }

// The runs of neighboring rows, one in each lane. The first lane's row has `second` divisions of
// the second material, and each lane has one more than the last. A run may be empty.
pub data Bundle { first: u16, second: u16, starts: [u16; lanes], ends: [u16; lanes] }

pub fn Bundle.run(self, lane: Int) -> Run {
  Run { first: @first, second: @second + u16(lane), start: @starts[lane], end: @ends[lane] }
}

// How many blends there are in a row. One that's past the edge of the grid has none.
pub spec fn row_size(divisions: Int, first: Int, second: Int) -> Int {
  max(divisions - first - second + 1, 0)
}

// The sizes of the rows of a bundle.
pub inline fn row_sizes(divisions: Divisions, first: Amount, second: Amount) -> Amounts {
  claim every k in 0..lanes { result[k] == row_size(divisions, first, second + k) }

  longest = i32(divisions - first - second + 1)
  var sizes = [i32(0); lanes]
  for k in 0..lanes { sizes[k] = max(longest - i32(k), 0) }
  sizes
}

// The whole of `lanes` rows, from `second` on.
pub inline fn rows(divisions: Divisions, first: Int, second: Int) -> Bundle {
  sizes = row_sizes(divisions, first, second)
  Bundle {
    first: u16(first),
    second: u16(second),
    starts: [0; lanes],
    ends: vector.narrowed(sizes),
  }
}

// A layer is the blends that have the same amount of the first material.
pub simd fn layer(divisions: Divisions, first: Int) -> List<Bundle> {
  List.filled_by((divisions - first + 1).ceil_div(lanes), at => rows(divisions, first, at * lanes))
}

// A slab is `lanes` neighboring layers, which are one job for a core.
pub fn slab_count(divisions: Divisions) -> Size { (divisions + 1).ceil_div(lanes) }

pub fn layers_of(slab: Int, divisions: Divisions) -> List<Int> {
  claim result.size == min(lanes, divisions + 1 - slab * lanes)
  claim every at, first in result { first == slab * lanes + at }

  start = slab * lanes
  List.filled_by(min(lanes, divisions + 1 - start), at => start + at)
}
