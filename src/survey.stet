// Measures every blend of the grid, on all cores, and finds the region that meets the targets.
import parallel
import ./chemistry { Measure, Ratio }
import ./grid { Divisions, Region, Run }
import ./materials { Materials }
import ./sweep { Gauge, Span }
import ./targets { Target }

// A measure that is worked out for every blend, and its target if it has one.
pub data Column { measure: Measure, ratio: Ratio, target: Target? }

// How many decimal places to show. With fewer than the target has, a value that meets it could be
// rounded to one that doesn't.
pub fn Column.places(self) -> Int {
  ends = [@target?.low else 0, @target?.high else 0]
  if ends.any(end => end.units % 10 != 0) {
    4
  } else if ends.any(end => end.units % 100 != 0) {
    3
  } else {
    2
  }
}

// What the survey found out about one column.
pub data Finding {
  overall: Span = Span {},
  promising: Span = Span {},  // over the blends that meet every target
  on_target: Int = 0,         // how many blends meet this column's target, if it has one
}

pub data Survey { columns: List<Column>, findings: List<Finding>, promising: Region }

pub fn run(powders: Materials, targets: [Target], divisions: Divisions) -> Survey {
  columns = columns_for(powders, targets)
  layers = parallel.filled_by(divisions + 1, first => survey_layer(columns, divisions, first))

  var findings = List.filled(columns.size, Finding {}), runs = List<Run>()
  for layer in take layers {
    runs.extend(layer.runs)
    for at, finding in layer.findings {
      findings[at].overall.include(finding.overall)
      findings[at].promising.include(finding.promising)
      findings[at].on_target += finding.on_target
    }
  }

  Survey { columns, findings, promising: Region { divisions, runs } }
}

// The standard measures, and then any others that have a target.
fn columns_for(powders: Materials, targets: [Target]) -> List<Column> {
  var measures = copy chemistry.standard
  for target in targets { measures.push_unique(target.measure) }
  measures.map(measure => Column {
    measure,
    ratio: measure.ratio(powders),
    target: targets.first_where(target => target.measure == measure),
  })
}

// The blends that have the same amount of the first material.
data Layer { findings: List<Finding>, runs: List<Run> }

fn survey_layer(columns: [Column], divisions: Divisions, first: Int) -> Layer {
  gauges = columns.map(column => Gauge.of(column.ratio))
  var findings = List.filled(columns.size, Finding {}), runs = List<Run>()
  for second in 0..=divisions - first {
    row = grid.row(divisions, first, second)
    var kept = row
    for at, column in columns {
      if column.target is some(target) {
        (span, likely) = sweep.sift(gauges[at], with_margin(target), divisions, row)
        on_target = trimmed(likely, target, divisions)
        findings[at].overall.include(span)
        findings[at].on_target += on_target.size()
        kept = kept.overlap(on_target.start, on_target.end)
      } else {
        findings[at].overall.include(sweep.span(gauges[at], divisions, row))
      }
    }

    if kept.size() == 0 { continue }
    runs.push(kept)
    for at, gauge in gauges {
      findings[at].promising.include(sweep.span(gauge, divisions, kept))
    }
  }

  Layer { findings, runs }
}

// Widens the range by ten times an estimate's error, so that no blend inside it is missed.
fn with_margin(target: Target) -> Span {
  Span {
    low: if target.low is some(low) { F32(low) * 0.99999 } else { 0 },
    high: if target.high is some(high) { F32(high) * 1.00001 } else { F32.infinity() },
  }
}

// Drops the blends that only the margin let in. A measure can't both rise and fall along a row, so
// once both ends meet the target exactly, so does every blend between them.
fn trimmed(likely: Run, target: Target, divisions: Divisions) -> Run {
  var start = Int(likely.start), end = Int(likely.end)
  while start < end and not target.is_met_by(likely.blend(divisions, start)) { start += 1 }
  while start < end and not target.is_met_by(likely.blend(divisions, end - 1)) { end -= 1 }
  likely.overlap(start, end)
}
