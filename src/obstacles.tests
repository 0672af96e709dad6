import sim
import ./fixtures { all_blends, any_blend, any_fired, any_percent, batch_of, grams_of }
import ./plain { plain_follows_results, plain_has_trace, plain_is_new }

type Steps = Int where 1 <= it <= 12

fn any_order(steps: Int) -> Order {
  batch = batch_of(grams_of(steps), 0.001)
  Order {
    tiles: 1,
    batch,
    apart: sim.one_of([0, any_percent(200_000)]),
    targets: [],
    shelf: [0; 4],
    fired: any_fired(steps),
    near: any_percent(1_000_000),
    trace: each(fixtures.grams_of(0), fixtures.any_trace(batch)),
  }
}

fn is_allowed(order: Order, card: Blend) -> Bool {
  plain_is_new(order, card)
    and plain_follows_results(order, card)
    and not plain_has_trace(order, card)
}

test "each card that is ruled out has an obstacle, with no allowed card in it" (steps: Steps) {
  set_time_limit(120s)
  order = any_order(steps)
  allowed = all_blends(steps).filter(card => is_allowed(order, card))
  for card in all_blends(steps) {
    if around(order, card) is some(zone) {
      expect zone.has(card) and not allowed.any(other => zone.has(other))
    } else {
      expect allowed.has(card)
    }
  }
}

test "the largest batches don't overflow" (spare: u8) {
  steps = 1_000_000_000 - Int(spare)
  order = any_order(steps)
  card = any_blend(steps)
  expect (around(order, card).map(zone => zone.has(card)) else false) != is_allowed(order, card)
}
