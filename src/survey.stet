// Counts the blends that meet each target, and finds the region that meets them all.
import ./bounds { Bound }
import ./census { count_meeting, stand_for }
import ./chemistry { Measure, Ratio }
import ./gauge { Gauge, Span }
import ./grid { Divisions }
import ./materials { Materials }
import ./region { Region }
import ./sifting { Finding, joined }
import ./targets { Target }

// A measure that the report shows, and its target if it has one.
pub data Column { measure: Measure, ratio: Ratio, target: Target? }

// How many decimal places to show. With fewer than the target has, a value that meets it could be
// rounded to one that doesn't.
pub fn Column.places(self) -> Int {
  ends = [@target?.low else 0, @target?.high else 0]
  if ends.any(end => end.units % 10 != 0) {
    4
  } else if ends.any(end => end.units % 100 != 0) {
    3
  } else {
    2
  }
}

pub data Survey { columns: List<Column>, findings: List<Finding>, promising: Region }

pub fn Survey.promising_spans(self) -> List<Span> { @findings.map(finding => finding.promising) }

spec fn Column.targets(self) -> [Target] {
  if @target is some(target) { [target] } else { [] }
}

pub fn run(powders: Materials, wanted: [Target], divisions: Divisions) -> Survey {
  proved require targets.are_distinct(wanted)

  // A blend is counted as promising exactly when it meets every target.
  claim result.promising.divisions == divisions and result.promising.is_promising(wanted)
  claim result.promising.size == count_meeting(wanted, divisions)

  // Each target has a column, with the number of blends that meet it.
  claim result.findings.size == result.columns.size and has_targets(result.columns, wanted)
  claim every at, column in result.columns {
    result.findings[at].on_target == count_meeting(column.targets(), divisions)
  }

  columns = columns_for(powders, wanted)
  limits = limits_of(columns, divisions)
  proof joined_stand_for(limits, columns, wanted, divisions)
  whole = sifting.sift_grid(columns.map(column => Gauge.of(column.ratio)), limits, divisions)
  proof census.counts_agree(joined(limits), wanted, divisions)

  promising = Region(divisions, limits.flatten(), whole.size, whole.extents)
  Survey { columns, findings: whole.findings, promising }
}

// The columns have all of these targets, and no others.
spec fn has_targets(columns: [Column], wanted: [Target]) -> Bool {
  (every target in wanted {
    any column in columns { column.target == target }
  })
    and every column in columns {
      if column.target is some(target) { wanted.has(target) and target.measure == column.measure }
    }
}

// The standard measures, and then any others that have a target.
pub fn columns_for(powders: Materials, wanted: [Target]) -> List<Column> {
  claim if targets.are_distinct(wanted) { has_targets(result, wanted) }
  claim every column in result { column.ratio.computes(column.measure, powders) }

  var measures = copy chemistry.standard
  for at, target in wanted {
    invariant every earlier in wanted[..at] { measures.has(earlier.measure) }

    measures.push_unique(target.measure)
  }

  measures.map(measure => Column {
    measure,
    ratio: measure.ratio(powders),
    target: wanted.first_where(target => target.measure == measure),
  })
}

spec fn are_limits_of(limits: [List<Bound>], columns: [Column], divisions: Divisions) -> Bool {
  limits.size == columns.size
    and every at, column in columns { stand_for(limits[at], column.targets(), divisions) }
}

fn limits_of(columns: [Column], divisions: Divisions) -> List<List<Bound>> {
  claim are_limits_of(result, columns, divisions)

  columns.map(column => column.limits(divisions))
}

fn Column.limits(self, divisions: Divisions) -> List<Bound> {
  claim stand_for(result, @targets(), divisions)

  if @target is some(target) { bounds.of_target(target, divisions) } else { [] }
}

proof fn joined_stand_for(
  limits: [List<Bound>],
  columns: [Column],
  wanted: [Target],
  divisions: Divisions,
) {
  require are_limits_of(limits, columns, divisions), has_targets(columns, wanted)
  claim stand_for(joined(limits), wanted, divisions)
}
