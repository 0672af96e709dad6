// Counts the blends that meet each target, on all cores, and finds the region that meets them all.
import parallel
import ./bounds { Bound, Cut }
import ./census { count_in_layer, count_in_rows }
import ./chemistry { Measure, Ratio }
import ./gauge { Gauge, Span }
import ./grid { Amount, Bundle, Divisions }
import ./materials { Materials }
import ./region { Extent, Region }
import ./targets { Target }
import ./vector { Amounts, lanes }

// A measure that the report shows, and its target if it has one.
pub data Column { measure: Measure, ratio: Ratio, target: Target? }

// How many decimal places to show. With fewer than the target has, a value that meets it could be
// rounded to one that doesn't.
pub fn Column.places(self) -> Int {
  ends = [@target?.low else 0, @target?.high else 0]
  if ends.any(end => end.units % 10 != 0) {
    4
  } else if ends.any(end => end.units % 100 != 0) {
    3
  } else {
    2
  }
}

// What the survey found out about one column.
pub data Finding {
  promising: Span = Span {},  // over the blends that meet every target
  on_target: Int = 0,         // how many blends meet this column's target, if it has one
}

pub data Survey { columns: List<Column>, findings: List<Finding>, promising: Region }

pub fn Survey.promising_spans(self) -> List<Span> { @findings.map(finding => finding.promising) }

pub fn run(powders: Materials, targets: [Target], divisions: Divisions) -> Survey {
  columns = columns_for(powders, targets)
  limits =
    columns.map(column => column.target.map(target => bounds.of_target(target, divisions)) else [])
  slabs = parallel.filled_by(
    grid.slab_count(divisions),
    slab => survey_slab(columns, limits, divisions, slab),
  )

  var findings = List.filled(columns.size, Finding {})
  var promising = Region { divisions, size: 0, bounds: limits.flatten(), extents: [] }
  for slab in slabs {
    promising.size += slab.size
    promising.extents.extend(slab.extents)
    for at, finding in slab.findings {
      findings[at].promising.include(finding.promising)
      findings[at].on_target += finding.on_target
    }
  }

  Survey { columns, findings, promising }
}

// The standard measures, and then any others that have a target.
pub fn columns_for(powders: Materials, targets: [Target]) -> List<Column> {
  var measures = copy chemistry.standard
  for target in targets { measures.push_unique(target.measure) }
  measures.map(measure => Column {
    measure,
    ratio: measure.ratio(powders),
    target: targets.first_where(target => target.measure == measure),
  })
}

// `size` and `extents` are about its promising blends.
data Slab { findings: List<Finding>, size: Int, extents: List<Extent> }

fn survey_slab(columns: [Column], limits: [List<Bound>], divisions: Divisions, slab: Int) -> Slab {
  var findings = List.filled(columns.size, Finding {})
  var bundles = List<Bundle>(), extents = List<Extent>(), size = 0
  for first in grid.layers_of(slab, divisions) {
    layer = sift(limits, divisions, first, edit bundles)
    for at, count in layer.on_target { findings[at].on_target += count }
    size += layer.size
    extents.push(layer.extent)
  }

  for at, column in columns {
    Gauge.of(column.ratio).widen(edit findings[at].promising, divisions, bundles)
  }

  Slab { findings, size, extents }
}

spec fn joined(limits: [List<Bound>]) -> [Bound] { limits.flat_map(limit => limit) }

// `on_target` has a count for each column, and the rest is about the layer's promising blends.
data Layer { on_target: List<Int>, size: Int, extent: Extent }

// Counts the layer's blends that are inside each column's bounds, and adds those that are inside
// all of them to `promising`.
simd fn sift(
  limits: [List<Bound>],
  divisions: Divisions,
  first: Amount,
  edit promising: List<Bundle>,
) -> Layer {
  proved require first <= divisions
  claim result.on_target.size == limits.size
  claim every at, limit in limits {
    result.on_target[at] == count_in_layer(limit, divisions, first)
  }

  claim result.size == count_in_layer(joined(limits), divisions, first)
  claim result.extent.covers(joined(limits), divisions, first, divisions - first + 1)

  var counts = List<Amounts>.filled(limits.size, [0; lanes]), sizes = [i32(0); lanes]
  var extent = Extent { start: 0, end: 0 }
  bundle_count = (divisions - first + 1).ceil_div(lanes)
  for done in 0..bundle_count {
    invariant counts.size == limits.size
    invariant every at, limit in limits {
      counts[at].sum() == count_in_rows(limit, divisions, first, done * lanes)
    }

    invariant sizes.sum() == count_in_rows(joined(limits), divisions, first, done * lanes)
    invariant extent.covers(joined(limits), divisions, first, done * lanes)
      and extent.start <= extent.end <= done * lanes

    second = done * lanes
    kept = sift_rows(limits, divisions, first, second, edit counts)
    proof census.count_of_cut(kept, joined(limits), divisions, first, second)
    kept.count_into(edit sizes)
    if kept.bundle(first, second) is some(bundle) {
      promising.push(bundle)
      extent = Extent {
        start: if extent.end == 0 { u16(second) } else { extent.start },
        end: u16(second + lanes),
      }
    }
  }

  proof census.rows_past_edge_are_empty(joined(limits), divisions, first, bundle_count * lanes)
  prove every limit in limits {
    count_in_rows(limit, divisions, first, bundle_count * lanes)
      == count_in_layer(limit, divisions, first)
  } by {
    census.rows_past_edge_are_empty(limit, divisions, first, bundle_count * lanes)
  }

  Layer { on_target: counts.map(count => total(count)), size: total(sizes), extent }
}

inline fn total(counts: Amounts) -> Int {
  claim result == counts.sum()

  counts.sum(n => Int(n))
}

// The same for the rows from `second` on. Returns what is inside all the bounds.
inline fn sift_rows(
  limits: [List<Bound>],
  divisions: Divisions,
  first: Amount,
  second: Amount,
  edit counts: [Amounts],
) -> Cut {
  proved require counts.size == limits.size
  proved require every at, limit in limits {
    counts[at].sum() == count_in_rows(limit, divisions, first, second)
  }

  claim every at, limit in limits {
    counts[at].sum() == count_in_rows(limit, divisions, first, second + lanes)
  }

  claim result.is_of(joined(limits), divisions, first, second)

  var kept = Cut { starts: [0; lanes], ends: grid.row_sizes(divisions, first, second) }
  for at, limit in limits {
    invariant kept.is_of(joined(limits[..at]), divisions, first, second)
    invariant every other in 0..limits.size {
      counts[other].sum() == count_in_rows(
        limits[other],
        divisions,
        first,
        if other < at { second + lanes } else { second },
      )
    }

    inside = bounds.cut(limit, divisions, first, second)
    proof census.count_of_cut(inside, limit, divisions, first, second)
    inside.count_into(edit counts[at])
    prove joined(limits[..at + 1]) == joined(limits[..at]) + limit
    kept = kept.overlap(inside)
  }

  kept
}
