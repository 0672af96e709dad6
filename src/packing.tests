import sim
import ./fixtures { all_blends, any_powders, any_targets, batch_of, largest_difference, powders }
import ./plain { plain_follows_results, plain_has_trace, plain_is_new }
import ./sheet { Milligrams }
import ./survey
import ./targets { Target }
import ./weighing { Batch }

// A packer is given its count and its stock separately.
fn order_of(batch: Batch, wanted: [Target]) -> Order {
  Order { tiles: 1, batch, targets: wanted, shelf: [0; 4] }
}

test "cards that differ by exactly enough are taken, the lowest penalty first" {
  wanted = fixtures.targets_of("Whiting %,0,0\nKaolin %,0,0")
  promising = survey.run(powders(), wanted, 10).promising
  order = order_of(batch_of(10, 1), wanted)
  packer = Packer { promising, order, steps_apart: 4 }
  var cards = List<Blend>()
  packer.fill(edit cards, 9, [99; 4], [0, 1, 0, 0])
  expect cards == [[10, 0, 0, 0], [6, 4, 0, 0], [2, 8, 0, 0]]
}

type Count = Int where 0 <= it <= 30
type Steps = Int where 1 <= it <= 50
type Grid = Int where 1 <= it <= 20

test "fill agrees with trying every blend in order of penalty" (
  count: Count,
  steps: Steps,
  grid: Grid,
) {
  set_time_limit(120s)
  (mixed, batch) = (any_powders(), batch_of(Milligrams(steps), 1))
  divisions = batch.useful_divisions(grid)
  wanted = any_targets(mixed, all_blends(divisions))
  promising = survey.run(mixed, wanted, divisions).promising
  order = Order {
    ..order_of(batch, wanted),
    apart: fixtures.any_percent(200_000),
    fired: each([], fixtures.any_fired(steps)),
    near: fixtures.any_percent(1_000_000),
    trace: each(fixtures.grams_of(0), fixtures.any_trace(batch)),
  }

  packer = Packer { promising, order, steps_apart: 1 + Sim.below(1 + steps / 3) }
  penalties: Penalties = by_slot(_ => Penalty(Sim.below(4)))

  start = List.filled_by(Sim.below(3), _ => sim.one_of(all_blends(min(steps, 8))))
  stock = by_slot(slot => start.sum(card => card[slot]) + Sim.below(count * steps + 1))
  var fast = copy start, plain = copy start
  packer.fill(edit fast, count, stock, penalties)

  by_penalty = fixtures.blends_of(promising)
    .sorted_by(blend => [0, 1, 2, 3].sum(slot => blend[slot] * penalties[slot]))
  for card in by_penalty.filter_map(blend => batch.card_for(blend, divisions, wanted)) {
    if plain.size < count
        and plain.all(other => largest_difference(card, other) >= packer.steps_apart)
        and not plain_has_trace(order, card)
        and plain_is_new(order, card)
        and plain_follows_results(order, card)
        and spread.left_after(stock, plain + [card]).all(left => left >= 0) {
      plain.push(card)
    }
  }

  expect fast == plain
}

test "several scarce materials are spared together" {
  wanted = fixtures.example_targets()
  promising = survey.run(powders(), wanted, 100).promising
  order = order_of(batch_of(100, 1), wanted)
  packer = Packer { promising, order, steps_apart: 2 }

  // Sparing any one of them makes 20 at most.
  expect packer.pack(30, [1500, 600, 500, 300]).size >= 25
}

test "stock that won't make another card goes to widening the differences" {
  wanted = fixtures.targets_of("Whiting %,0,0\nKaolin %,0,0")
  promising = survey.run(powders(), wanted, 20).promising
  order = order_of(batch_of(20, 1), wanted)
  packer = Packer { promising, order, steps_apart: 2 }
  expect packer.pack(9, [999, 11, 0, 0]).map(card => card[1]).sorted() == [0, 3, 6]
}

test "a card that's packed beside others is as far from them as it can be with no trace" {
  wanted = fixtures.targets_of("Whiting %,0,0\nKaolin %,0,0")
  promising = survey.run(powders(), wanted, 20).promising
  order = Order { ..order_of(batch_of(20, 1), wanted), trace: 5 }
  kept: List<Blend> = [[0, 20, 0, 0], [7, 13, 0, 0]]

  // All feldspar would be farther, but there isn't enough of it.
  expect Packer { promising, order, steps_apart: 2 }.pack(3, [26, 99, 0, 0], kept)
    == kept + [[15, 5, 0, 0]]
}
