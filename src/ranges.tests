import ./fixtures { all_blends, any_powders }
import ./plain { plain_estimate }

// Over sixteen rows, so that a layer's first bundle doesn't have all three corners.
type SmallGrid = Int where 17 <= it <= 22

test "the corners cover a slab, even where the measure has no value" (divisions: SmallGrid) {
  ratio = chemistry.Measure.oxide_ratio(:silica, :alumina).ratio(any_powders())
  span = around_corners(Gauge.of(ratio), divisions, 0)
  slab = all_blends(divisions).filter(blend => blend[0] < lanes)
  for estimate in slab.filter_map(blend => plain_estimate(ratio, blend)) {
    expect span.low <= estimate <= span.high
  }
}
