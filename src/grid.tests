import ./fixtures { all_blends, blends_of }
import ./materials

type Cap = Int where 0 <= it <= 7

fn whole_grid(divisions: Divisions) -> Region {
  var runs = List<Run>()
  for first in 0..=divisions {
    for second in 0..=divisions - first { runs.push(row(divisions, first, second)) }
  }

  Region { divisions, runs }
}

test "at_most keeps just the blends that are within the caps" (caps: [Cap; 4]) {
  expect blends_of(whole_grid(6).at_most([caps[0], caps[1], caps[2], caps[3]]))
    == all_blends(6).filter(blend => every_slot(slot => blend[slot] <= caps[slot]))
}

fn every_slot(holds: fn(materials.Slot) -> Bool) -> Bool {
  holds(0) and holds(1) and holds(2) and holds(3)
}

test "a sample takes one blend from each stretch" (count: u8) {
  blends = all_blends(6)
  var sampled = List<Blend>()
  whole_grid(6).sample(count, blend => sampled.push(blend))
  expect sampled.size == min(Int(count), blends.size)
  for at, blend in sampled {
    expect blends[blends.size * at / sampled.size..blends.size * (at + 1) / sampled.size].has(blend)
  }
}
