// Sums up the survey, so that the teacher can see which target is the tight one.
import unicode
import ./fired { Tile }
import ./gauge { Span }
import ./grid
import ./materials { Materials }
import ./survey { Survey }
import ./targets { Target }

// `overall` has each column's span over all the blends.
pub fn text(found: Survey, overall: [Span], powders: Materials) -> Text {
  blends = grid.blend_count(found.promising.divisions)
  var rows: List<List<Text>> = [["Measure", "", "Target", "Met by", "All blends", "Promising"]]
  for at, column in found.columns {
    finding = found.findings[at]
    rows.push([
      column.measure.label(powders),
      column.measure.unit(),
      column.target.map(target => range_text(target)) else "",
      if column.target is none { "" } else { percent(finding.on_target, blends) },
      span_text(overall[at], column.places()),
      span_text(finding.promising, column.places()),
    ])
  }

  promising = found.promising.size
  "Promising: {promising.with_commas()} of {blends.with_commas()} blends ({percent(promising, blends)})\n\n"
    + unicode.format_table(rows, [:left, :left, :left, :right, :right, :right])
}

pub fn fired_text(tiles: [Tile]) -> Text {
  good = tiles.count(tile => tile.verdict == :good)
  bad = tiles.count(tile => tile.verdict == :bad)
  "Fired: {tiles.size.with_noun("tile", "tiles")}, {good} good, {bad} bad\n"
}

fn range_text(target: Target) -> Text {
  low = target.low.map(end => end.text().without_trailing_zeros())
  high = target.high.map(end => end.text().without_trailing_zeros())
  match (low, high) {
    (some(from), some(to)) => "{from} to {to}"
    (some(from), none) => "{from} or more"
    (none, some(to)) => "{to} or less"
    (none, none) => "any"
  }
}

fn span_text(span: Span, places: Int) -> Text {
  if span.is_empty() {
    "-"
  } else {
    "{span.low.to_fixed(places)} to {span.high.to_fixed(places)}"
  }
}

// "0.0%" and "100.0%" are kept for none and for all.
fn percent(part: Int, whole: Int) -> Text {
  if 0 < part and part * 1000 < whole { return "<0.1%" }
  if part < whole and part * 1000 > whole * 999 { return ">99.9%" }
  "{(100.0 * F64(part) / F64(whole)).to_fixed(1)}%"
}
