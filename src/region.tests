import sim
import ./fixtures { all_blends, blends_of, example_targets, powders }
import ./materials
import ./plain { plain_sample }
import ./survey

type High = Int where 0 <= it <= 7

fn sampled(portion: Portion, count: Size) -> List<Blend> {
  var blends = List<Blend>()
  portion.sample(count, blend => blends.push(blend))
  blends
}

fn is_within(blend: Blend, highs: [Int; 4]) -> Bool {
  blend[0] <= highs[0] and blend[1] <= highs[1] and blend[2] <= highs[2] and blend[3] <= highs[3]
}

test "a portion has just the blends that are within its box" (drawn: [High; 4]) {
  highs: [Int; 4] = [drawn[0], drawn[1], drawn[2], drawn[3]]
  expect sampled(Region.whole(6).within(Zone.up_to(highs)), 999)
    == all_blends(6).filter(blend => is_within(blend, highs))
}

test "a sample takes one blend from each stretch" (count: u8) {
  blends = all_blends(6)
  sample = sampled(Region.whole(6).all(), count)
  expect sample.size == min(Int(count), blends.size)
  for at, blend in sample {
    expect blends[blends.size * at / sample.size..blends.size * (at + 1) / sample.size].has(blend)
  }
}

test "a sample agrees with the plain version, whether or not the runs are stored" {
  promising = survey.run(powders(), example_targets(), 60).promising
  highs = each([60, 60, 60, 60], [30, 19, 12, 11])
  count = each(0, 1, 97, 5000)
  expected = plain_sample(blends_of(promising).filter(blend => is_within(blend, highs)), count)
  expect sampled(promising.within(Zone.up_to(highs)), count) == expected
  expect sampled(promising.store().within(Zone.up_to(highs)), count) == expected
}

test "a portion of a portion has just the blends that are in both boxes" (seed: u8) {
  divisions = 1 + Int(seed) % 20
  (outer, highs) = (any_amounts(2 * divisions), any_amounts(2 * divisions))
  lows = any_amounts(divisions / 3)
  whole = Region.whole(divisions)
  portion = whole.within(Zone.up_to(outer)).within(Zone { lows, highs })
  visited = sampled(portion, 9999)
  expect portion.size == visited.size
    and visited == all_blends(divisions).filter(
      blend => [0, 1, 2, 3].all(slot => lows[slot] <= blend[slot] <= min(outer[slot], highs[slot]))
    )
}

fn any_amounts(most: Int) -> [Int; 4] { materials.by_slot(_ => Sim.below(most + 1)) }
