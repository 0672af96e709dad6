// Finds which of the chart's cells have a blend in them.
//
// On the chart, a run's blends lie on the straight line between its ends. Most such lines only
// cross cells that are already marked, so only the few that may not are followed blend by blend.
import parallel
import ./axis { Axis }
import ./gauge { Ends, noise }
import ./grid { Bundle, Divisions, Run }
import ./region { Region }
import ./vector { Lanes, greater, lanes, lanes_where, lesser }

pub const width = 70
pub const height = 22

// Whether any blend falls in each cell, from the bottom row up. The extra cell at the end takes
// the blends that are off the chart.
pub const off_chart = width * height
pub type Marks = [Bool; off_chart + 1]

// Layers this far apart are taken first, which soon marks most cells.
const stride = 32

pub fn marked(blends: Region, across: Axis, up: Axis) -> Marks {
  var start = Shading { across, up, divisions: blends.divisions }
  start.marks[off_chart] = true
  start.add_layers(blends, 0)
  finished = parallel.fold(
    stride - 1,
    8,
    start,
    (edit shading, at) => shading.add_layers(blends, at + 1),
    (edit shading, take other) => {
      for cell, is_marked in other.marks {
        if is_marked and not shading.marks[cell] { shading.mark(cell) }
      }
    },
  )

  finished.marks
}

// Neighboring marked cells in one of the chart's rows, from `start` up to `end`.
data Stretch { start: Int = 0, end: Int = 0 }

type Shading {
  across: Axis,
  up: Axis,
  divisions: Divisions,
  marks: Marks = [false; off_chart + 1],
  unmarked: Int = off_chart,
  longest: [Stretch; height] = [Stretch {}; height],
}

simd fn Shading.add_layers(edit self, blends: Region, offset: Int) {
  for first in offset..=@divisions by stride {
    if @unmarked == 0 { return }
    blends.with_layer(first, bundles => {
      for bundle in bundles { @add(bundle) }
    })
  }
}

inline fn Shading.add(edit self, bundle: Bundle) {
  xs = positions(@across, @divisions, bundle)
  ys = positions(@up, @divisions, bundle)
  var suspects = @may_reach_unmarked(xs, ys)
  while suspects != 0 {
    before = @unmarked
    @follow(bundle.run(suspects.trailing_zeros()))
    suspects &= suspects - 1
    if @unmarked < before { suspects &= @may_reach_unmarked(xs, ys) }
  }
}

inline fn positions(axis: Axis, divisions: Divisions, bundle: Bundle) -> Ends {
  var ends = axis.gauge.ends(divisions, bundle)
  for k in 0..lanes {
    (ends.from[k], ends.to[k]) = (axis.position(ends.from[k]), axis.position(ends.to[k]))
  }

  ends
}

// How many cells an estimate may stray from its run's line. No proportion is over 100.
inline fn blur(axis: Axis) -> F32 { 100.0 * noise * axis.cells_per_unit() }

// Has a bit for each line that comes near a cell outside its row's longest stretch.
inline fn Shading.may_reach_unmarked(self, xs: Ends, ys: Ends) -> u16 {
  (blur_x, blur_y) = (blur(@across), blur(@up))
  (left_edge, right_edge) = (-blur_x, F32(width) + blur_x)

  // A line that's off to one side, or has no value, is given no rows to cross.
  var bottoms = [F32(0); lanes], tops = [F32(0); lanes]
  for k in 0..lanes {
    is_in_view =
      (greater(xs.from[k], xs.to[k]) >= left_edge) & (lesser(xs.from[k], xs.to[k]) <= right_edge)
    bottoms[k] = if is_in_view { lesser(ys.from[k], ys.to[k]) } else { F32.infinity() }
    tops[k] = if is_in_view { greater(ys.from[k], ys.to[k]) } else { -F32.infinity() }
  }

  first_row = (vector.least(bottoms) - blur_y).to_int_clamped(0, height)
  end_row = (vector.greatest(tops) + blur_y + 1.0).to_int_clamped(0, height)
  if first_row >= end_row { return 0 }

  var per_row = [F32(0); lanes]
  for k in 0..lanes { per_row[k] = 1.0 / (ys.to[k] - ys.from[k]) }

  var suspects: u16 = 0
  for row in first_row..end_row {
    Stretch { start, end } = @longest[row]
    if end - start == width { continue }
    (below, above) = (F32(row) - blur_y, F32(row + 1) + blur_y)
    safe_from = if start == 0 and end > 0 { -F32.infinity() } else { F32(start) + blur_x }
    safe_to = if end == width { F32.infinity() } else { F32(end) - blur_x }
    suspects |= lanes_where(k => {
      one = partway(xs.from[k], xs.to[k], (below - ys.from[k]) * per_row[k])
      other = partway(xs.from[k], xs.to[k], (above - ys.from[k]) * per_row[k])
      (left, right) = (lesser(one, other), greater(one, other))
      is_in_row =
        (tops[k] >= below) & (bottoms[k] <= above) & (right >= left_edge) & (left <= right_edge)
      is_in_row & ((left < safe_from) | (right > safe_to))
    })
  }

  suspects
}

// Stops at either end. A level line has an infinite share, or NaN if it's only in the row's blur.
inline fn partway(from: F32, to: F32, share: F32) -> F32 {
  from + (to - from) * lesser(greater(share, 0.0), 1.0)
}

// Marks the cell of each blend of the run.
simd fn Shading.follow(edit self, run: Run) {
  for at in i32(run.start)..i32(run.end) by lanes {
    xs = @across.gauge.read(@divisions, run, at)
    ys = @up.gauge.read(@divisions, run, at)
    var cells = [u32(0); lanes], on_chart: u32 = 0
    for k in 0..lanes {
      x = @across.position(xs[k]).floor()
      y = @up.position(ys[k]).floor()
      is_on_chart = (x >= 0.0) & (x < F32(width)) & (y >= 0.0) & (y < F32(height))
      cell = if is_on_chart { y * F32(width) + x } else { F32(off_chart) }
      cells[k] = u32(cell.to_int_clamped(0, off_chart))
      on_chart |= u32(is_on_chart)
    }

    if on_chart == 0 { continue }
    for cell in cells {
      if not @marks[cell] { @mark(cell) }
    }
  }
}

fn Shading.mark(edit self, cell: Int) {
  @marks[cell] = true
  @unmarked -= 1

  (row, column) = (cell / width, cell % width)
  line = @marks[row * width..(row + 1) * width]
  start = (line[..column].find_last_where(is_marked => not is_marked) else -1) + 1
  end = column + (line[column..].find(false) else width - column)
  if end - start > @longest[row].end - @longest[row].start {
    @longest[row] = Stretch { start, end }
  }
}
