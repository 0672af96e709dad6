import sim
import ./fixtures { any_blend, any_powders, any_targets, batch_of, grams_of }
import ./materials { by_slot }
import ./survey

// The finer of these have boxes that are halved a few times before they're scanned.
type Grid = Int where 1 <= it <= 40

test "agrees with trying every blend, on any scale" (divisions: Grid) {
  set_time_limit(120s)
  steps = sim.one_of([1 + Sim.below(4 * divisions), divisions * sim.one_of([4, 5, 6]) / 4, 999_999])
  mixed = any_powders()
  wanted = any_targets(mixed, List.filled_by(4, _ => any_blend(sim.one_of([divisions, steps]))))
  order = Order {
    tiles: 1,
    batch: batch_of(grams_of(steps), 0.001),
    targets: wanted,
    shelf: [0; 4],
  }

  promising = survey.run(mixed, wanted, divisions).promising
  rounded = fixtures.blends_of(promising)
    .filter_map(blend => order.batch.card_for(blend, divisions, wanted).map(card => (blend, card)))

  for _ in 0..8 {
    zone = fixtures.any_zone(steps)
    penalties: Penalties = by_slot(_ => Penalty(Sim.below(4)))
    plain = rounded
      .filter(((_, card)) => zone.has(card))
      .min_by(((blend, _)) => [0, 1, 2, 3].sum(slot => blend[slot] * penalties[slot]))
    expect best_in(zone, promising, order, penalties)
        .map(candidate => (candidate.blend, candidate.card))
      == plain
  }
}
