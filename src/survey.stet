// Counts the blends that meet each target, on all cores, and finds the region that meets them all.
import parallel
import ./bounds { Bound, Cut }
import ./chemistry { Measure, Ratio }
import ./gauge { Gauge, Span }
import ./grid { Bundle, Divisions }
import ./materials { Materials }
import ./region { Extent, Region }
import ./targets { Target }
import ./vector { Amounts, lanes }

// A measure that the report shows, and its target if it has one.
pub data Column { measure: Measure, ratio: Ratio, target: Target? }

// How many decimal places to show. With fewer than the target has, a value that meets it could be
// rounded to one that doesn't.
pub fn Column.places(self) -> Int {
  ends = [@target?.low else 0, @target?.high else 0]
  if ends.any(end => end.units % 10 != 0) {
    4
  } else if ends.any(end => end.units % 100 != 0) {
    3
  } else {
    2
  }
}

// What the survey found out about one column.
pub data Finding {
  promising: Span = Span {},  // over the blends that meet every target
  on_target: Int = 0,         // how many blends meet this column's target, if it has one
}

pub data Survey { columns: List<Column>, findings: List<Finding>, promising: Region }

pub fn Survey.promising_spans(self) -> List<Span> { @findings.map(finding => finding.promising) }

pub fn run(powders: Materials, targets: [Target], divisions: Divisions) -> Survey {
  columns = columns_for(powders, targets)
  limits =
    columns.map(column => column.target.map(target => bounds.of_target(target, divisions)) else [])
  slabs = parallel.filled_by(
    grid.slab_count(divisions),
    slab => survey_slab(columns, limits, divisions, slab),
  )

  var findings = List.filled(columns.size, Finding {})
  var promising = Region { divisions, size: 0, bounds: limits.flatten(), extents: [] }
  for slab in slabs {
    promising.size += slab.size
    promising.extents.extend(slab.extents)
    for at, finding in slab.findings {
      findings[at].promising.include(finding.promising)
      findings[at].on_target += finding.on_target
    }
  }

  Survey { columns, findings, promising }
}

// The standard measures, and then any others that have a target.
pub fn columns_for(powders: Materials, targets: [Target]) -> List<Column> {
  var measures = copy chemistry.standard
  for target in targets { measures.push_unique(target.measure) }
  measures.map(measure => Column {
    measure,
    ratio: measure.ratio(powders),
    target: targets.first_where(target => target.measure == measure),
  })
}

// `size` and `extents` are about its promising blends.
data Slab { findings: List<Finding>, size: Int, extents: List<Extent> }

fn survey_slab(columns: [Column], limits: [List<Bound>], divisions: Divisions, slab: Int) -> Slab {
  var findings = List.filled(columns.size, Finding {})
  var bundles = List<Bundle>(), extents = List<Extent>()
  for first in grid.layers_of(slab, divisions) {
    before = bundles.size
    sift(limits, divisions, first, edit findings, edit bundles)
    extents.push(Extent.of(bundles[before..]))
  }

  for at, column in columns {
    Gauge.of(column.ratio).widen(edit findings[at].promising, divisions, bundles)
  }

  Slab { findings, size: grid.size_of(bundles), extents }
}

// Counts the layer's blends that are inside each column's bounds, and adds those that are inside
// all of them to `promising`.
simd fn sift(
  limits: [List<Bound>],
  divisions: Divisions,
  first: Int,
  edit findings: [Finding],
  edit promising: List<Bundle>,
) {
  var counts = List<Amounts>.filled(limits.size, [0; lanes])
  for second in 0..=divisions - first by lanes {
    sizes = grid.row_sizes(divisions, first, second)
    var kept = Cut { starts: [0; lanes], ends: sizes }
    for at, limit in limits {
      inside = bounds.cut(limit, divisions, first, second)
      edit count = counts[at]
      for k in 0..lanes { count[k] +%= max(inside.ends[k] -% inside.starts[k], 0) }
      kept = kept.overlap(inside)
    }

    if kept.bundle(first, second) is some(bundle) { promising.push(bundle) }
  }

  for at, count in counts { findings[at].on_target += count.sum(n => Int(n)) }
}
