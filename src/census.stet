// The grid's blends counted one at a time, which is what the survey's counts are proved to equal.
// None of this is built.
import ./bounds { Bound, Cut, is_inside, is_run_of }
import ./grid { Divisions, row_size }
import ./targets { Target, is_in_range }
import ./vector { lanes }

pub spec fn meets(
  wanted: [Target],
  divisions: Divisions,
  first: Int,
  second: Int,
  third: Int,
) -> Bool {
  every target in wanted {
    is_in_range(target, grid.blend_at(divisions, first, second, third))
  }
}

// How many blends of the grid meet all of these targets.
pub spec fn count_meeting(wanted: [Target], divisions: Divisions) -> Int {
  range_list(0, divisions + 1).sum(first => {
    range_list(0, divisions - first + 1).sum(second => {
      range_list(0, divisions - first - second + 1)
        .count(third => meets(wanted, divisions, first, second, third))
    })
  })
}

// The bounds keep just the blends of the grid that meet the targets.
pub spec fn stand_for(limits: [Bound], wanted: [Target], divisions: Divisions) -> Bool {
  every first in 0..=divisions {
    every second in 0..=divisions - first {
      every third in 0..=divisions - first - second {
        is_inside(limits, first, second, third) == meets(wanted, divisions, first, second, third)
      }
    }
  }
}

spec fn count_in_row(limits: [Bound], divisions: Int, first: Int, second: Int) -> Int {
  thirds = range_list(0, row_size(divisions, first, second))
  thirds.count(third => is_inside(limits, first, second, third))
}

// In a layer's first `rows`.
pub spec fn count_in_rows(limits: [Bound], divisions: Int, first: Int, rows: Int) -> Int {
  range_list(0, rows).sum(second => count_in_row(limits, divisions, first, second))
}

pub spec fn count_in_layer(limits: [Bound], divisions: Int, first: Int) -> Int {
  count_in_rows(limits, divisions, first, divisions - first + 1)
}

// In the layers from `start` up to `end`.
pub spec fn count_in_layers(limits: [Bound], divisions: Int, start: Int, end: Int) -> Int {
  range_list(start, end).sum(first => count_in_layer(limits, divisions, first))
}

pub proof fn counts_agree(limits: [Bound], wanted: [Target], divisions: Divisions) {
  require stand_for(limits, wanted, divisions)
  claim count_in_layers(limits, divisions, 0, divisions + 1) == count_meeting(wanted, divisions)
}

proof fn count_of_run(
  limits: [Bound],
  divisions: Divisions,
  first: Int,
  second: Int,
  start: Int,
  end: Int,
) {
  require is_run_of(limits, divisions, first, second, start, end)
  claim count_in_row(limits, divisions, first, second) == max(end - start, 0)

  prove every n in 0..=row_size(divisions, first, second) {
    range_list(0, n).count(third => is_inside(limits, first, second, third))
      == max(min(n, end) - start, 0)
  }
}

pub proof fn count_of_cut(
  runs: Cut,
  limits: [Bound],
  divisions: Divisions,
  first: Int,
  second: Int,
) {
  require second >= 0, runs.is_of(limits, divisions, first, second)
  claim count_in_rows(limits, divisions, first, second + lanes)
    == count_in_rows(limits, divisions, first, second) + runs.size()

  prove every k in 0..lanes {
    count_in_row(limits, divisions, first, second + k) == max(runs.ends[k] - runs.starts[k], 0)
  } by {
    count_of_run(limits, divisions, first, second + k, runs.starts[k], runs.ends[k])
  }

  prove every n in 0..=lanes {
    count_in_rows(limits, divisions, first, second + n)
      == count_in_rows(limits, divisions, first, second)
        + range_list(0, n).sum(k => max(runs.ends[k] - runs.starts[k], 0))
  }
}

pub proof fn rows_past_edge_are_empty(limits: [Bound], divisions: Int, first: Int, rows: Int) {
  require rows >= divisions - first + 1 >= 0
  claim count_in_rows(limits, divisions, first, rows) == count_in_layer(limits, divisions, first)
}

pub proof fn count_of_whole_grid(divisions: Divisions) {
  claim count_in_layers([], divisions, 0, divisions + 1) == grid.blend_count(divisions)

  prove every first in 0..=divisions {
    2 * count_in_layer([], divisions, first) == (divisions - first + 1) * (divisions - first + 2)
  } by {
    count_of_whole_layer(divisions, first)
  }

  prove every end in 0..=divisions + 1 {
    left = divisions + 1 - end
    6 * count_in_layers([], divisions, 0, end)
      == (divisions + 1) * (divisions + 2) * (divisions + 3) - left * (left + 1) * (left + 2)
  }
}

proof fn count_of_whole_layer(divisions: Divisions, first: Int) {
  require 0 <= first <= divisions
  claim 2 * count_in_layer([], divisions, first)
    == (divisions - first + 1) * (divisions - first + 2)

  spec size = divisions - first + 1
  prove every second in 0..size { count_in_row([], divisions, first, second) == size - second }
  prove every rows in 0..=size {
    2 * count_in_rows([], divisions, first, rows) == rows * (2 * size - rows + 1)
  }
}
