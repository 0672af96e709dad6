// Finds how low and how high each measure goes over the whole grid.
import parallel
import ./chemistry
import ./gauge { Gauge, Span, noise }
import ./grid { Divisions }
import ./materials { Materials }
import ./survey { Column }
import ./sweep { Sweep }
import ./vector { lanes }

// Returns each column's lowest and highest estimates. The sweep converts every blend, as SPEC.md
// asks, though the grid's corners would give these.
pub fn overall(powders: Materials, columns: [Column], divisions: Divisions) -> List<Span> {
  converter = Sweep(powders, divisions)
  swept = parallel.filled_by(grid.slab_count(divisions), slab => converter.spans(slab * lanes))
  parallel.map(columns, column => {
    meter = Gauge.of(column.ratio)
    rough = if chemistry.standard.find(column.measure) is some(at) {
      swept.map(spans => spans[at])
    } else {
      List.filled_by(swept.size, slab => around_corners(meter, divisions, slab))
    }

    settled(meter, divisions, rough)
  })
}

// A span that covers the slab's estimates. A measure is most extreme at a corner of a layer, or
// next to one if the corner has no value.
fn around_corners(meter: Gauge, divisions: Divisions, slab: Int) -> Span {
  var span = Span {}
  for first in grid.layers_of(slab, divisions) {
    last_two = max(divisions - first - 1, 0)
    corners = [grid.rows(divisions, first, 0), grid.rows(divisions, first, last_two)]
    span.include(meter.span_of_ends(divisions, corners))
  }

  Span { low: span.low * (1.0 - noise), high: span.high * (1.0 + noise) }
}

// `rough` covers each slab's estimates. Starting with the most extreme slabs leaves few others that
// need a closer look.
fn settled(meter: Gauge, divisions: Divisions, rough: [Span]) -> Span {
  lowest = rough.find_min_by(span => span.low) else panic("a grid has a slab")
  highest = rough.find_max_by(span => span.high) else panic("a grid has a slab")
  var slabs: List<Int> = [highest], span = Span {}
  slabs.push_unique(lowest)
  for slab in 0..rough.size {
    if slab != lowest and slab != highest { slabs.push(slab) }
  }

  for slab in slabs {
    if span.covers(rough[slab]) { continue }
    for first in grid.layers_of(slab, divisions) {
      meter.widen(edit span, divisions, grid.layer(divisions, first))
    }
  }

  span
}
