import ./fixtures { all_blends, any_powders, any_targets, batch_of, targets_of }

test "a batch has to be a whole number of steps" {
  expect batch_of(100, 0.1).steps == 1000 and batch_of(0.3, 0.1).steps == 3
  expect Batch.of(100, each(Milligrams(0), 0.3, 101)) is none
  expect Batch.of(0, 1) is none
}

test "thirds still total the batch, and a material that's left out stays out" {
  expect batch_of(100, 1).card_for([1, 1, 0, 1], 3, []) == [34, 33, 0, 33]
  expect batch_of(1_000_000, 0.001).card_for([0, 0, 0, 10_000], 10_000, [])
    == [0, 0, 0, 1_000_000_000]
}

test "rounds the other way when the closest card would miss a target" {
  batch = batch_of(100, 1)
  expect batch.card_for([1, 2, 0, 0], 3, []) == [33, 67, 0, 0]
  expect batch.card_for([1, 2, 0, 0], 3, targets_of("Feldspar %,33.3,")) == [34, 66, 0, 0]
  expect batch.card_for([1, 2, 0, 0], 3, targets_of("Feldspar %,33.3,33.4")) is none
}

type Few = Int where 1 <= it <= 9

test "gives the closest of all the cards that would do" (steps: Few, divisions: Few, which: u8) {
  blends = all_blends(divisions)
  blend = blends[Int(which) % blends.size]
  cards = all_blends(steps)
  wanted = any_targets(any_powders(), cards)

  var errors = Map<Blend, Int>()
  for card in cards {
    gaps = List.filled_by(4, slot => (card[slot] * divisions - blend[slot] * steps).abs())
    if gaps.all(gap => gap < divisions) and targets.are_met(wanted, card) {
      errors[card] = gaps.sum()
    }
  }

  found = batch_of(Milligrams(steps), 1).card_for(blend, divisions, wanted)
  expect (found is none) == errors.is_empty()
  if found is some(card) { expect errors.get(card) == errors.values().min() }
}
