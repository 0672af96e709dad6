import ./fixtures { batch_of, powders, targets_of }
import ./sheet { Milligrams }
import ./survey

test "no card is sampled twice, whether or not the grid is as coarse as the scale" {
  order = Order {
    tiles: 1,
    batch: batch_of(Milligrams(each(8..=17)), 1),
    targets: targets_of("cost,,3"),
    shelf: [9999; 4],
  }

  promising = survey.run(powders(), order.targets, 8).promising
  sampler = Sampler { order, size: 999 }
  rounded =
    fixtures.blends_of(promising).filter_map(blend => order.batch.card_for(blend, 8, order.targets))
  expect sampler.sample(promising.all(), 1).cards.map(blend_of) == Set.of(rounded).keys()
}
