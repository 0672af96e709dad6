import sim
import ./fixtures {
  all_blends, any_powders, any_targets, batch_of, closest_pair, powders, targets_of,
}
import ./fired { Tile, Verdict }
import ./grid { Divisions }
import ./materials { by_slot }
import ./plain {
  PlainSearch, plain_follows_results, plain_has_trace, plain_is_new, plain_without_traces,
}
import ./sheet { FourPlaces, Grams, Milligrams }
import ./spread
import ./survey

const plenty: [Grams; 4] = [9999, 9999, 9999, 9999]

// Batches of 20 g on a scale that shows whole grams, so the grid has every card.
fn chosen(tiles: tray.Tiles, rows: Str, shelf: [Grams; 4]) -> Choice {
  order = Order { tiles, batch: batch_of(20, 1), targets: targets_of(rows), shelf }
  choose(order, survey.run(powders(), order.targets, 20).promising, sample_size: 100)
}

type Few = Int where 1 <= it <= 8
type Steps = Int where 1 <= it <= 30
type Many = Int where 1 <= it <= 40

// An order for made-up powders on a shelf that is often short, and its promising blends.
fn any_short_order(tiles: Many, steps: Int, grid: Divisions) -> (Order, Region) {
  mixed = any_powders()
  batch = batch_of(Milligrams(steps), 1)
  divisions = batch.useful_divisions(grid)
  order = Order {
    tiles,
    batch,
    targets: any_targets(mixed, all_blends(divisions)),
    shelf: by_slot(_ => any_shelf(steps * sim.one_of([1, tiles]))),
  }

  promising = survey.run(mixed, order.targets, divisions).promising
  (order, promising)
}

fn any_shelf(most: Int) -> Grams {
  Grams.of(Milligrams(Sim.below(most + 1))) else panic("in range")
}

// The order has a least difference, and a shelf that is as likely to be ample as short.
fn any_spaced_order(tiles: Many, steps: Steps, grid: Few) -> (Order, Region) {
  (order, promising) = any_short_order(tiles, steps, grid)
  units = sim.one_of([Sim.below(1_000_001), Sim.below(400_000), 50_000 * Sim.below(21)])
  apart = tray.Percent.of(FourPlaces.units(units)) else panic("in range")
  (Order { ..order, apart, shelf: sim.one_of([order.shelf, plenty]) }, promising)
}

// The order comes after a firing, and half the time has no least difference.
fn any_next_order(tiles: Many, steps: Steps, grid: Few) -> (Order, Region) {
  var (order, promising) = any_spaced_order(tiles, steps, grid)
  order.apart = sim.one_of([0, order.apart])
  order.near = fixtures.any_percent(1_000_000)
  order.fired = fixtures.any_fired(steps)
  (order, promising)
}

// The order has a `trace`, and half the time no fired tiles.
fn any_trace_order(tiles: Many, steps: Steps, grid: Few) -> (Order, Region) {
  var (order, promising) = any_next_order(tiles, steps, grid)
  order.fired = sim.one_of([[], order.fired])
  order.trace = fixtures.any_trace(order.batch)
  (order, promising)
}

// The example's targets on a grid with far more blends than the sample, rounded or not.
fn large_order(apart: tray.Percent, shelf: [Grams; 4]) -> (Order, Region) {
  batch = batch_of(100, each(Milligrams(1), 0.4))
  order = Order { tiles: 99, batch, apart, targets: fixtures.example_targets(), shelf }
  promising = survey.run(powders(), order.targets, 100).promising
  (order, promising)
}

fn has_room_for(filled: Tray, card: Blend) -> Bool {
  var trial = copy filled
  trial.add(card)
}

fn is_far_from(cards: [Blend], card: Blend, order: Order) -> Bool {
  cards.all(other => {
    grams = order.batch.grams(fixtures.largest_difference(card, other))
    grams > 0 and 100 * 10_000 * grams.units >= order.apart.units * order.batch.weight.units
  })
}

fn are_all_far(cards: [Blend], order: Order) -> Bool {
  List.filled_by(cards.size, at => at).all(at => is_far_from(cards[..at], cards[at], order))
}

// This tries the card of every promising blend, and knows nothing of how the search works.
fn expect_right_choice(order: Order, promising: Region, sample_size: Size) {
  choice = choose(order, promising, sample_size)
  cards = choice.tray.cards
  expect are_all_far(cards, order)
  expect cards.all(card => plain_is_new(order, card) and plain_follows_results(order, card))
  expect not cards.any(card => plain_has_trace(order, card))
  why = choice.shortfall else return

  others = fixtures.blends_of(promising)
    .filter_map(blend => order.batch.card_for(blend, promising.divisions, order.targets))
    .filter(card => not cards.has(card) and plain_is_new(Order { ..order, apart: 0 }, card))
  far = others.filter(card => is_far_from(cards, card, order) and plain_is_new(order, card))
  on_course = far.filter(card => plain_follows_results(order, card))
  allowed = on_course.filter(card => not plain_has_trace(order, card))
  stock = by_slot(slot => order.shelf[slot].units / order.batch.step.units)
  expect allowed.all(card => spread.left_after(stock, cards + [card]).any(left => left < 0))

  is_in_stock = allowed.any(card => [0, 1, 2, 3].all(slot => card[slot] == 0 or stock[slot] > 0))
  expect match why {
    :no_blends => promising.size == 0
    :few_cards => promising.size > 0 and others.is_empty()
    :too_close => not others.is_empty() and far.is_empty()
    :off_course => not far.is_empty() and on_course.is_empty()
    :needs_trace => not on_course.is_empty() and allowed.is_empty()
    :low_shelf => is_in_stock
    :out_of_stock => not allowed.is_empty() and not is_in_stock
  }
}

test "with plenty of powder, the tiles are far apart" {
  choice = chosen(10, "", plenty)
  expect choice.shortfall is none and choice.tray.cards.size == 10

  // The best there is, the corners and the middles of the edges, would be 200.
  expect closest_pair(choice.tray.cards) >= 70
}

test "a scarce material is shared out, and isn't used up by the first tiles" {
  choice = chosen(10, "Whiting %,10,", [9999, 9999, 25, 9999])
  expect choice.shortfall is none
  expect closest_pair(choice.tray.cards) >= 25
}

test "a shelf with just enough makes every tile" {
  expect chosen(10, "Whiting %,10,", [9999, 9999, 20, 9999]).shortfall is none
  expect chosen(6, "", [30, 30, 30, 30]).shortfall is none
  expect chosen(10, "", [9999, 0, 0, 9999]).shortfall is none
}

test "says why there are fewer cards than tiles" {
  short = chosen(10, "Whiting %,10,", [9999, 9999, 15.9, 9999])
  expect short.shortfall == :low_shelf and short.tray.cards.size == 7
  bare = chosen(10, "", [0, 0, 0, 19])
  expect bare.shortfall == :low_shelf and bare.tray.cards.is_empty()
  narrow = chosen(Int.max_value(), "Whiting %,95,", plenty)
  expect narrow.shortfall == :few_cards and narrow.tray.cards.size == 4
  expect chosen(10, "cost,,1", plenty).shortfall == :no_blends
}

test "a card that is rounded down to the last of a powder is made" {
  // A thirtieth of the batch is 3⅓ g, which is weighed as 3 g.
  wanted = targets_of("Kaolin %,3,")
  order = Order { tiles: 1, batch: batch_of(100, 1), targets: wanted, shelf: [99, 99, 99, 3] }
  choice = choose(order, survey.run(powders(), wanted, 30).promising)
  expect choice.tray.cards.map(card => card[3]) == [3]
}

test "the search doesn't stop while there is powder left for another card" {
  order = Order { tiles: 50, batch: batch_of(5, 1), targets: [], shelf: [23, 61, 23, 9999] }
  filled = choose(order, survey.run(powders(), [], 5).promising).tray
  expect all_blends(5).filter(card => has_room_for(filled, card)) == []
}

test "a huge number of tiles is no more work than the shelf can fill" {
  choice = chosen(Int.max_value(), "", [20, 20, 20, 30])
  expect choice.shortfall == :low_shelf and choice.tray.cards.size == 4
}

test "looks past the first sample when few blends survive rounding" {
  // These blends round to only 28 different cards, which all have 40% feldspar.
  wanted = targets_of("Feldspar %,31,40")
  order = Order { tiles: 28, batch: batch_of(10, 1), targets: wanted, shelf: plenty }
  choice = choose(order, survey.run(powders(), wanted, 30).promising, sample_size: 1)
  expect choice.tray.cards == all_blends(10).filter(card => card[0] == 4)
}

// A Tray refuses a card that breaks a rule, and `choose` then panics.
test "any order is filled within the rules, as the plain version would" (
  tiles: Few,
  steps: Steps,
  grid: Few,
  shelf: [u8; 4],
) {
  set_time_limit(120s)
  mixed = any_powders()
  order = Order {
    tiles,
    batch: batch_of(Milligrams(steps), 1),
    targets: any_targets(mixed, all_blends(grid)),
    shelf: by_slot(
      slot => Grams.of(Milligrams.units(500 * Int(shelf[slot]))) else panic("in range")
    ),
  }

  promising = survey.run(mixed, order.targets, grid).promising
  choice = choose(order, promising, sample_size: 20)
  plain = PlainSearch {
    order,
    promising: fixtures.blends_of(promising),
    divisions: grid,
    sample_size: 20,
  }

  expect choice.tray.cards == plain.cards()
  expect (choice.shortfall is none) == (choice.tray.cards.size == tiles)
  expect choice.tray.cards.is_sorted()
}

// This knows nothing of how the search works, so it holds for any other.
test "if a tile has no card, the shelf has no room for that of any promising blend" (
  tiles: Many,
  steps: Steps,
  grid: Few,
) {
  set_time_limit(120s)
  (order, promising) = any_short_order(tiles, steps, grid)
  filled = choose(order, promising, sample_size: sim.one_of([1, 20])).tray
  for blend in fixtures.blends_of(promising) {
    card = order.batch.card_for(blend, promising.divisions, order.targets) else continue
    expect not has_room_for(filled, card)
  }
}

test "the shelf is blamed exactly when more of its powders would give more tiles" (
  tiles: Many,
  steps: Steps,
  grid: Few,
) {
  set_time_limit(120s)
  (order, promising) = any_short_order(tiles, steps, grid)
  choice = choose(order, promising, sample_size: 20)

  // This has plenty of each powder that there is any of.
  shelf = by_slot(slot => if order.shelf[slot] == 0 { order.shelf[slot] } else { plenty[slot] })
  most = choose(Order { ..order, shelf }, promising, sample_size: 20).tray.cards.size
  expect (choice.shortfall == :low_shelf) == (most > choice.tray.cards.size)
}

test "the cards are far enough apart, and are only too few for the reason that is given" (
  tiles: Many,
  steps: Steps,
  grid: Few,
) {
  set_time_limit(120s)
  (order, promising) = any_spaced_order(tiles, steps, grid)
  expect_right_choice(order, promising, sim.one_of([1, 20]))
}

test "on a large grid, the cards are far enough apart, and only too few for the reason given" {
  set_time_limit(120s)
  (order, promising) = large_order(6.1, each(plenty, [1500, 500, 800, 600], [0, 9999, 9999, 9999]))
  expect_right_choice(order, promising, 20)
}

test "a least difference changes no cards that already have it" (
  tiles: Many,
  steps: Steps,
  grid: Few,
) {
  set_time_limit(120s)
  (order, promising) = any_spaced_order(tiles, steps, grid)
  usual = choose(Order { ..order, apart: 0 }, promising, sample_size: 20).tray.cards
  if are_all_far(usual, order) {
    expect choose(order, promising, sample_size: 20).tray.cards == usual
  }
}

test "cards that had to be chosen again are still spread out, with room to spare" {
  wanted = fixtures.example_targets()
  promising = survey.run(powders(), wanted, 100).promising
  order = Order { tiles: 12, batch: batch_of(100, 1), targets: wanted, shelf: plenty }
  usual = choose(order, promising).tray.cards
  apart = tray.Percent.of(FourPlaces(fixtures.least_difference(usual) + 1)) else panic("in range")
  cards = choose(Order { ..order, apart }, promising).tray.cards
  expect cards.size == 12 and 10 * closest_pair(cards) >= 8 * closest_pair(usual)
}

test "after a firing, the cards keep every rule, and are only too few for the reason that is given" (
  tiles: Many,
  steps: Steps,
  grid: Few,
) {
  set_time_limit(120s)
  var (order, promising) = any_next_order(tiles, steps, grid)

  // Some of the tiles are often the very cards that would be chosen again.
  for card in choose(order, promising, sample_size: 20).tray.cards
      .first_items(sim.one_of([0, 2, 40])) {
    order.fired.push(fixtures.tile_of(order.fired.size + 1, card, sim.one_of(Verdict.all)))
  }

  expect_right_choice(order, promising, sim.one_of([1, 20]))
}

test "on a large grid, the cards after a firing keep every rule, and any shortfall is explained" {
  set_time_limit(120s)
  var (order, promising) = large_order(3.1, each(plenty, [1500, 200, 800, 600]))
  order.near = 8.5
  order.fired = [
    fixtures.tile_of(1, [251, 340, 219, 190], :good),
    fixtures.tile_of(2, [25, 34, 21, 20], :bad),
    fixtures.tile_of(3, [4, 3, 2, 1], :good),
    fixtures.tile_of(4, [12, 9, 7, 5], :bad),
  ]

  expect_right_choice(order, promising, 20)
}

// The example's thirty cards as fired tiles, and the twelve cards that follow them.
fn second_firing(verdict_of: fn(Int) -> Verdict) -> (List<Blend>, List<Blend>) {
  order = Order {
    tiles: 30,
    batch: batch_of(100, 0.1),
    apart: 2,
    targets: fixtures.example_targets(),
    shelf: by_slot(slot => powders()[slot].shelf),
  }

  promising = survey.run(powders(), order.targets, 1000).promising
  first = choose(order, promising).tray.cards
  tiles = List.filled_by(30, at => fixtures.tile_of(at + 1, first[at], verdict_of(at + 1)))
  (first, choose(Order { ..order, tiles: 12, fired: tiles }, promising).tray.cards)
}

test "twelve more cards of the example are each 4% from any other tile" {
  set_time_limit(120s)
  (first, second) = second_firing(_ => :unsure)
  expect second.size == 12 and fixtures.least_difference(second) >= 40
  expect second.all(card => first.all(tile => fixtures.largest_difference(card, tile) >= 40))
}

test "each of three good tiles of the example is nearest to at least two of twelve cards" {
  set_time_limit(120s)
  goods = [10, 16, 26]
  (first, second) = second_firing(number => if goods.has(number) { :good } else { :bad })
  nearest = second.filter_map(
    card => goods.min_by(number => fixtures.largest_difference(card, first[number - 1]))
  )
  expect second.size == 12 and goods.all(good => nearest.count(number => number == good) >= 2)
}

test "with traces left off, the cards keep every rule, and are only too few for the reason given" (
  tiles: Many,
  steps: Steps,
  grid: Few,
) {
  set_time_limit(120s)
  (order, promising) = any_trace_order(tiles, steps, grid)
  expect_right_choice(order, promising, sim.one_of([1, 20]))
}

test "on a large grid, cards without traces keep every rule, and any shortfall is explained" {
  set_time_limit(120s)
  var (order, promising) = large_order(6.1, each(plenty, [1500, 500, 800, 600]))
  order.trace = each(Milligrams(12.1), 25)
  expect_right_choice(order, promising, 20)
}

// Each `apart` is drawn from those that the cards already have, so no case is wasted.
test "whatever the trace, a least difference changes no cards that already have it" (
  tiles: Few,
  steps: Steps,
) {
  set_time_limit(120s)
  var (order, promising) = any_short_order(tiles, sim.one_of([1, 20]) * steps, steps)
  order.shelf = sim.one_of([order.shelf, plenty])
  order.trace = fixtures.any_trace(order.batch)

  // With these, leaving a trace off takes a card off target, so it has to be replaced.
  if Sim.below(2) == 0 {
    order.targets = targets_of("Feldspar %,1,\nKaolin %,1,")
    promising = survey.run(powders(), order.targets, steps).promising
  }

  usual = choose(order, promising, sample_size: 20)
  widest = min(fixtures.least_difference(usual.tray.cards), order.batch.steps)
  units = sim.one_of([widest, Sim.below(widest + 1)]) * 1_000_000 / order.batch.steps
  order.apart = tray.Percent.of(FourPlaces.units(units)) else panic("in range")
  choice = choose(order, promising, sample_size: 20)
  expect choice.tray.cards == usual.tray.cards

  // The chart is framed around these.
  expect choice.with_traces == usual.with_traces
}

test "each card is what it would have been, less its traces, unless one breaks a rule" (
  tiles: Many,
  steps: Steps,
  grid: Few,
) {
  set_time_limit(120s)
  var (order, promising) = any_trace_order(tiles, steps, grid)
  choice = choose(order, promising, sample_size: 20)

  // An `apart` that the cards would have had anyway plays no part in choosing them.
  unspaced = choose(Order { ..order, apart: 0 }, promising, sample_size: 20).tray.cards
  if order.fired.is_empty() and are_all_far(unspaced, order) { order.apart = 0 }

  usual = choose(Order { ..order, trace: 0 }, promising, sample_size: 20).tray.cards
  expect choice.with_traces == usual

  var kept = Tray(order)
  for card in usual.filter(card => not plain_has_trace(order, card)) { expect kept.add(card) }
  for card in usual.filter(card => plain_has_trace(order, card)) {
    _ = kept.add(plain_without_traces(order, card))
  }

  // If one had to be dropped, the rest only give way to a larger set.
  if not kept.cards.all(card => choice.tray.cards.has(card)) {
    expect kept.cards.size < usual.size and kept.cards.size < choice.tray.cards.size
  }
}

// Only feldspar and silica are used, with 10% to 90% of each.
fn two_powder_cards(tiles: tray.Tiles, silica: Grams, least: Grams) -> List<Int> {
  wanted = targets_of("Feldspar %,10,90\nWhiting %,0,0\nKaolin %,0,0")
  order = Order {
    tiles,
    batch: batch_of(20, 1),
    targets: wanted,
    shelf: [9999, silica, 0, 0],
    trace: least,
  }

  choose(order, survey.run(powders(), wanted, 20).promising).tray.cards.map(card => Int(card[1]))
}

test "the other cards stay if a dropped one can be replaced, and else give way to save its tile" {
  expect two_powder_cards(3, 99, 0) == [18, 10, 2] and two_powder_cards(3, 99, 5) == [15, 10, 5]

  // Beside 16 g of silica, there'd be too little left for a card with 3 g.
  expect two_powder_cards(2, 18, 0) == [16, 2]
  expect two_powder_cards(2, 18, 3).size == 2
}
