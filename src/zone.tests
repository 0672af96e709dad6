import ./fixtures { all_blends, batch_of, grams_of }

fn alone<Unit>(amounts: Blend) -> Zone<Unit> {
  ends = by_slot(slot => Int(amounts[slot]))
  Zone { lows: ends, highs: ends }
}

// These have every kind of tie between remainders.
test "a blend is among those of its closest card, and that card among those of the blend" {
  set_time_limit(120s)
  (divisions, batch) = (each(1..=12), batch_of(grams_of(each(1..=25)), 0.001))
  for blend in all_blends(divisions) {
    card = batch.card_for(blend, divisions, []) else panic("there are no targets to miss")
    expect closest_on_grid(alone(card), batch, divisions).has(blend)
    expect rounded(alone(blend), batch, divisions).has(card)
  }
}

// A search would round every blend of such a layer, and find nothing.
test "a layer is left out if none of its blends is closest to a card in the zone" {
  set_time_limit(120s)
  batch = batch_of(grams_of(each(24, 27, 28, 30, 32, 36, 42)), 0.001)
  (slot, amount) = (each(0..4), each(1..=6))
  weights = all_blends(24)
    .filter(blend => blend[slot] == amount)
    .filter_map(blend => batch.card_for(blend, 24, []))
    .map(card => Int(card[slot]))

  for weight in 0..=12 {
    var zone = all_cards(batch)
    (zone.lows[slot], zone.highs[slot]) = (weight, weight)
    blends = closest_on_grid(zone, batch, 24)
    expect (blends.lows[slot] <= amount <= blends.highs[slot]) == weights.has(weight)
  }
}
