import sim
import ./fixtures { all_blends, closest_pair }
import ./plain { plain_push_apart, plain_scatter }
import ./materials

type Count = Int where 0 <= it <= 9
type Slack = Int where 0 <= it <= 8

fn some_cards(picks: [u8]) -> List<Blend> {
  blends = all_blends(8)
  picks.first_items(40).map(pick => blends[Int(pick) % blends.size])
}

fn pool_of(cards: [Blend]) -> Pool { Pool.of(cards.map(weights_of)) }

test "four cards go to the four corners" {
  expect scatter(pool_of(all_blends(6)), 4).sorted()
    == [[0, 0, 0, 6], [0, 0, 6, 0], [0, 6, 0, 0], [6, 0, 0, 0]]
}

test "scatter agrees with the plain version" (picks: List<u8>, count: Count) {
  offered = some_cards(picks)
  expect scatter(pool_of(offered), count) == plain_scatter(offered, count)
}

test "push_apart agrees with the plain version" (picks: List<u8>, count: Count, slack: [Slack; 4]) {
  start = all_blends(8)[..count]
  var stock = [0; 4]
  for slot in 0..4 {
    stock[slot] = start.sum(card => card[slot]) + slack[slot] * 2
  }

  var fast = copy start, plain = copy start
  offered = pool_of(some_cards(picks))
  push_apart([offered], edit fast, stock)
  plain_push_apart(some_cards(picks), edit plain, stock)
  expect fast == plain
  expect closest_pair(fast) >= closest_pair(start)
}

test "pools of many cells agree with the plain version" (count: Count, slack: [Slack; 4]) {
  blends = all_blends(12)
  (some_blends, others) =
    (blends.filter(_ => Sim.below(3) > 0), blends.filter(_ => Sim.below(3) > 0))
  (first, second) = (pool_of(some_blends), pool_of(others))
  expect scatter(first, count + 10) == plain_scatter(some_blends, count + 10)

  var fast = List.filled_by(count, _ => blends[Sim.below(blends.size)]), plain = copy fast
  stock = materials.by_slot(slot => fast.sum(card => card[slot]) + slack[slot])
  apart = i32(sim.one_of([1, 2 + Sim.below(6)]))
  push_apart([first, second], edit fast, stock, apart)
  plain_push_apart(some_blends + others, edit plain, stock, apart)
  expect fast == plain
  expect fast.size < 2 or smallest_gap(fast) == F32(closest_pair(fast))
}

test "a card doesn't move to a wider gap where every weight is too close" {
  var cards: List<Blend> = [[8, 8, 8, 8], [11, 7, 7, 7]]
  push_apart([pool_of([[13, 9, 5, 5]])], edit cards, [99; 4], 3)
  expect cards == [[8, 8, 8, 8], [13, 9, 5, 5]]
}

test "cards keep away from fixed recipes as the plain version's do" (
  count: Count,
  slack: [Slack; 4],
) {
  blends = all_blends(12)
  offered = blends.filter(_ => Sim.below(3) > 0)
  fixed = List.filled_by(1 + Sim.below(20), _ => sim.one_of(blends))
  var fast = scatter(pool_of(offered), count, fixed), plain = plain_scatter(offered, count, fixed)
  expect fast == plain

  stock = materials.by_slot(slot => fast.sum(card => card[slot]) + slack[slot])
  apart = i32(1 + Sim.below(3))
  push_apart([pool_of(offered)], edit fast, stock, apart, fixed)
  plain_push_apart(offered, edit plain, stock, apart, fixed)
  expect fast == plain
}

test "the gap between two fixed recipes doesn't count" {
  expect smallest_gap([[3, 0, 0, 0]], [[0, 3, 0, 0], [0, 3, 0, 0]]) == 18.0
}
