// Counts the blends that are inside each column's bounds, on all cores, and finds those that are
// inside all of them.
import parallel
import ./bounds { Bound, Cut }
import ./census { count_in_layer, count_in_layers, count_in_rows }
import ./gauge { Gauge, Span }
import ./grid { Amount, Bundle, Divisions }
import ./region { Extent }
import ./vector { Amounts, lanes }

// What the survey found out about one column.
pub data Finding {
  promising: Span = Span {},  // over the blends that meet every target
  on_target: Int = 0,         // how many blends meet this column's target, or all if it has none
}

pub spec fn joined(limits: [List<Bound>]) -> [Bound] { limits.flat_map(limit => limit) }

// What some neighboring layers hold. `size` and `extents` are about their promising blends.
pub data Layers { findings: List<Finding>, size: Int, extents: List<Extent> }

pub spec fn Layers.are_of(
  self,
  limits: [List<Bound>],
  divisions: Divisions,
  start: Int,
  end: Int,
) -> Bool {
  @findings.size == limits.size
    and (every at, limit in limits {
      @findings[at].on_target == count_in_layers(limit, divisions, start, end)
    })
    and @size == count_in_layers(joined(limits), divisions, start, end)
    and @extents.size == end - start
    and every at, extent in @extents {
      extent.covers(joined(limits), divisions, start + at, divisions - start - at + 1)
    }
}

// `gauges` and `limits` have an entry for each column.
pub fn sift_grid(gauges: [Gauge], limits: [List<Bound>], divisions: Divisions) -> Layers {
  proved require limits.size == gauges.size
  claim result.are_of(limits, divisions, 0, divisions + 1)

  slabs = parallel.filled_by(
    grid.slab_count(divisions),
    slab => sift_slab(gauges, limits, divisions, slab),
  )
  var whole = Layers { findings: List.filled(gauges.size, Finding {}), size: 0, extents: [] }
  for done, slab in slabs {
    invariant whole.are_of(limits, divisions, 0, min(done * lanes, divisions + 1))

    whole.add(slab)
  }

  whole
}

fn Layers.add(edit self, next: Layers) {
  require next.findings.size == @findings.size
  claim @findings.size == next.findings.size and every at, finding in next.findings {
    @findings[at].on_target == (old @findings)[at].on_target + finding.on_target
  }

  claim @size == old @size + next.size and @extents == old @extents + next.extents

  @size += next.size
  @extents.extend(next.extents)
  for at, finding in next.findings {
    @findings[at].promising.include(finding.promising)
    @findings[at].on_target += finding.on_target
  }
}

fn sift_slab(gauges: [Gauge], limits: [List<Bound>], divisions: Divisions, slab: Int) -> Layers {
  proved require limits.size == gauges.size and 0 <= slab * lanes <= divisions
  claim result.are_of(limits, divisions, slab * lanes, min((slab + 1) * lanes, divisions + 1))

  var found = Layers { findings: List.filled(gauges.size, Finding {}), size: 0, extents: [] }
  var bundles = List<Bundle>()
  for done, first in grid.layers_of(slab, divisions) {
    invariant found.are_of(limits, divisions, slab * lanes, slab * lanes + done)

    found.add(sift_layer(limits, divisions, first, edit bundles))
  }

  for at, meter in gauges {
    meter.widen(edit found.findings[at].promising, divisions, bundles)
  }

  found
}

// Counts the layer's blends that are inside each column's bounds, and adds those that are inside
// all of them to `promising`.
simd fn sift_layer(
  limits: [List<Bound>],
  divisions: Divisions,
  first: Amount,
  edit promising: List<Bundle>,
) -> Layers {
  proved require first <= divisions
  claim result.are_of(limits, divisions, first, first + 1)

  var counts = List<Amounts>.filled(limits.size, [0; lanes]), sizes = [i32(0); lanes]
  var extent = Extent { start: 0, end: 0 }
  bundle_count = (divisions - first + 1).ceil_div(lanes)
  for done in 0..bundle_count {
    invariant every at, limit in limits {
      counts[at].sum() == count_in_rows(limit, divisions, first, done * lanes)
    }

    invariant sizes.sum() == count_in_rows(joined(limits), divisions, first, done * lanes)
    invariant extent.covers(joined(limits), divisions, first, done * lanes)
      and extent.start <= extent.end <= done * lanes

    second = done * lanes
    kept = sift_rows(limits, divisions, first, second, edit counts)
    proof census.count_of_cut(kept, joined(limits), divisions, first, second)
    kept.count_into(edit sizes)
    if kept.bundle(first, second) is some(bundle) {
      promising.push(bundle)
      extent = Extent {
        start: if extent.end == 0 { u16(second) } else { extent.start },
        end: u16(second + lanes),
      }
    }
  }

  proof census.rows_past_edge_are_empty(joined(limits), divisions, first, bundle_count * lanes)

  Layers {
    findings: counts.map(count => Finding { on_target: total(count) }),
    size: total(sizes),
    extents: [extent],
  }
}

inline fn total(counts: Amounts) -> Int {
  claim result == counts.sum()

  counts.sum(n => Int(n))
}

// The same for the rows from `second` on. Returns what is inside all the bounds.
inline fn sift_rows(
  limits: [List<Bound>],
  divisions: Divisions,
  first: Amount,
  second: Amount,
  edit counts: [Amounts],
) -> Cut {
  proved require counts.size == limits.size
  proved require every at, limit in limits {
    counts[at].sum() == count_in_rows(limit, divisions, first, second)
  }

  claim every at, limit in limits {
    counts[at].sum() == count_in_rows(limit, divisions, first, second + lanes)
  }

  claim result.is_of(joined(limits), divisions, first, second)

  var kept = Cut { starts: [0; lanes], ends: grid.row_sizes(divisions, first, second) }
  for at, limit in limits {
    invariant kept.is_of(joined(limits[..at]), divisions, first, second)

    inside = bounds.cut(limit, divisions, first, second)
    proof census.count_of_cut(inside, limit, divisions, first, second)
    inside.count_into(edit counts[at])
    prove joined(limits[..at + 1]) == joined(limits[..at]) + limit
    kept = kept.overlap(inside)
  }

  kept
}
