// The tiles that will be fired. Cards are only printed from a Tray, so its claims cover them all,
// however they were chosen.
import ./chemistry { Blend }
import ./fired { Distance, Tile }
import ./materials { Materials, Slot, by_slot }
import ./sheet { FourPlaces, Grams }
import ./targets { Target, is_in_range }
import ./traces
import ./weighing { Batch }

pub type Tiles = Int where it >= 1, "has to be at least 1"
pub type Percent = FourPlaces where 0 <= it <= 100, "has to be from 0 to 100"

// What the teacher asked for, and what she has to make it from.
pub data Order {
  tiles: Tiles,
  batch: Batch,
  apart: Percent = 0,
  targets: List<Target>,
  shelf: [Grams; 4],
  fired: List<Tile> = [],
  near: Percent = 5,
  trace: Grams = 0,
}

// The shelf and the targets' terms are those of these powders.
pub spec fn Order.is_for(self, powders: Materials) -> Bool {
  (every slot in 0..4 { @shelf[slot] == powders[slot].shelf })
    and targets.are_about(@targets, powders)
    and targets.are_distinct(@targets)
}

// How many whole steps of each material are on the shelf.
pub fn Order.stock(self) -> [Int; 4] { by_slot(slot => Int(@batch.steps_in(@shelf[slot]))) }

// There can't be more cards than tiles, or than the whole shelf has batches.
pub fn Order.most_cards(self) -> Size { min(@tiles, @stock().sum() / @batch.steps) }

// The fired tiles to the nearest step of today's scale, which is close enough for spreading out.
pub fn Order.fired_in_steps(self) -> List<Blend> {
  @fired.map(tile => tile.scaled_to(@batch.steps))
}

pub spec fn milligrams(order: Order, steps: Int) -> Int { steps * order.batch.step.units }

pub spec fn weighs_a_batch(order: Order, card: Blend) -> Bool {
  milligrams(order, card[0] + card[1] + card[2] + card[3]) == order.batch.weight.units
}

pub spec fn is_on_target(order: Order, card: Blend) -> Bool {
  every target in order.targets { is_in_range(target, card) }
}

// In some material, the weights differ by at least `apart` percent of the batch. That is in
// ten-thousandths of a percent.
spec fn differ_enough(order: Order, card: Blend, other: Blend) -> Bool {
  any slot in 0..4 {
    milligrams(order, (card[slot] - other[slot]).abs()) * 1_000_000
      >= order.apart.units * order.batch.weight.units
  }
}

// The fewest steps by which two cards may differ. Even with no `apart`, they can't be the same.
pub fn Order.steps_apart(self) -> Int {
  claim every card: Blend, other: Blend {
    weighing.are_apart(card, other, result) == (card != other and differ_enough(self, card, other))
  }

  max((@apart.units * @batch.steps).ceil_div(1_000_000), 1)
}

pub fn Order.are_all_apart(self, cards: [Blend]) -> Bool {
  apart = @steps_apart()
  for at, card in cards {
    if not cards[..at].all(earlier => weighing.are_apart(card, earlier, apart)) { return false }
  }

  true
}

spec fn is_free_of_traces(order: Order, card: Blend) -> Bool {
  every slot in 0..4 {
    card[slot] == 0 or milligrams(order, card[slot]) >= order.trace.units
  }
}

// The fewest steps that aren't under `trace`.
pub fn Order.least_steps(self) -> Int {
  claim every steps: Int { (steps < result) == (milligrams(self, steps) < @trace.units) }

  @trace.units.ceil_div(@batch.step.units)
}

pub fn Order.has_trace(self, card: Blend) -> Bool {
  claim result == not is_free_of_traces(self, card)

  traces.find(card, @least_steps()) is not none
}

// The card isn't the tile's recipe, and in some material their shares differ by `apart` percent.
spec fn differs_from_fired(order: Order, card: Blend, tile: Tile) -> Bool {
  steps = order.batch.steps
  any slot in 0..4 {
    difference = tile.difference(card, steps, slot)
    difference > 0 and difference * 1_000_000 >= order.apart.units * steps * tile.batch.units
  }
}

spec fn is_near(order: Order, card: Blend, tile: Tile) -> Bool {
  steps = order.batch.steps
  every slot in 0..4 {
    tile.difference(card, steps, slot) * 1_000_000 <= order.near.units * steps * tile.batch.units
  }
}

// If any tile is good, the card is near a good one, and no bad one is nearer than that.
spec fn follows_results(order: Order, card: Blend) -> Bool {
  (every tile in order.fired { tile.verdict != :good }) or any good in order.fired {
    good.verdict == :good and is_near(order, card, good) and every bad in order.fired {
      bad.verdict != :bad or not bad.is_nearer(good, card, order.batch.steps)
    }
  }
}

pub fn Order.distance_of(self, percent: Percent) -> Distance {
  Distance { above: percent.units * @batch.steps, below: 1_000_000 }
}

pub inline fn Order.is_too_close(self, card: Blend, tile: Tile) -> Bool {
  claim result == not differs_from_fired(self, card, tile)

  distance = tile.distance(card, @batch.steps)
  distance.above == 0 or distance.is_under(@distance_of(@apart))
}

pub fn Order.is_on_course(self, card: Blend) -> Bool {
  claim result == follows_results(self, card)

  good = fired.nearest(@fired, :good, card, @batch.steps) else return true

  // If the card goes by any good tile, then it goes by the nearest.
  prove every other in @fired {
    if other.verdict == :good and is_near(self, card, other) { is_near(self, card, good) }
  } by {
    nearer_tile_is_near(self, card, good, other)
  }

  prove every other in @fired {
    every bad in @fired {
      if other.verdict == :good and bad.is_nearer(good, card, @batch.steps) {
        bad.is_nearer(other, card, @batch.steps)
      }
    }
  } by {
    fired.nearer_is_transitive(bad, good, other, card, @batch.steps)
  }

  @is_within_near(card, good)
    and not @fired.any(tile => tile.verdict == :bad and tile.beats(good, card, @batch.steps))
}

inline fn Order.is_within_near(self, card: Blend, tile: Tile) -> Bool {
  claim result == is_near(self, card, tile)

  not @distance_of(@near).is_under(tile.distance(card, @batch.steps))
}

proof fn nearer_tile_is_near(order: Order, card: Blend, tile: Tile, other: Tile) {
  claim if is_near(order, card, other) and not other.is_nearer(tile, card, order.batch.steps) {
    is_near(order, card, tile)
  }
}

// Whether the fired tiles leave room for this card.
pub fn Order.allows(self, card: Blend) -> Bool {
  claim result
    == (follows_results(self, card)
      and every tile in @fired { differs_from_fired(self, card, tile) })

  not @fired.any(tile => @is_too_close(card, tile)) and @is_on_course(card)
}

spec fn steps_used(cards: [Blend], slot: Slot) -> Int { cards.sum(card => card[slot]) }

pub type Tray { pub readonly order: Order, pub readonly cards: List<Blend> }
  // Each card totals exactly the batch, and meets every target as it will be weighed.
  claim every card in @cards { weighs_a_batch(@order, card) and is_on_target(@order, card) }
  // No card asks for a weight that's above 0 and under `trace`.
  claim every card in @cards { is_free_of_traces(@order, card) }
  // The tiles together never use more of a material than is on the shelf.
  claim every slot in 0..4 {
    milligrams(@order, steps_used(@cards, slot)) <= @order.shelf[slot].units
  }
  // No two cards are the same, and each has a tile.
  claim every card in @cards { @cards.count(other => other == card) == 1 }
  claim @cards.size <= @order.tiles
  // Any two cards are far enough apart to be worth firing.
  claim every at, card in @cards {
    every earlier in 0..at { differ_enough(@order, card, @cards[earlier]) }
  }
  // No card repeats a fired tile or is too close to one, and each goes by their results.
  claim every card in @cards {
    every tile in @order.fired { differs_from_fired(@order, card, tile) }
  }
  claim every card in @cards { follows_results(@order, card) }
  // No glaze is fired again.
  claim every card in @cards {
    every tile in @order.fired { not is_same_glaze(@order, card, tile) }
  }

// The card's grams are just the tile's, scaled up or down.
spec fn is_same_glaze(order: Order, card: Blend, tile: Tile) -> Bool {
  every slot in 0..4 {
    milligrams(order, card[slot]) * tile.batch.units
      == tile.weights[slot].units * order.batch.weight.units
  }
}

proof fn same_glaze_is_too_close(order: Order, card: Blend, tile: Tile) {
  claim if is_same_glaze(order, card, tile) { not differs_from_fired(order, card, tile) }
}

// By these powders' own analyses and stocks, each card meets every target, and the shelf has
// enough.
pub spec fn Tray.suits(self, powders: Materials) -> Bool {
  (every slot in 0..4 {
    milligrams(@order, steps_used(@cards, slot)) <= powders[slot].shelf.units
  })
    and every card in @cards {
      every target in @order.targets { targets.has_chemistry(target, powders, card) }
    }
}

pub proof fn suits_its_powders(filled: Tray, powders: Materials) {
  require filled.order.is_for(powders)
  claim filled.suits(powders)

  prove every card in filled.cards {
    every target in filled.order.targets { targets.has_chemistry(target, powders, card) }
  } by {
    targets.range_is_chemistry(target, powders, card)
  }
}

pub fn Tray.new(take order: Order) -> Tray {
  claim identical(result.order, old order) and result.cards.is_empty()

  Tray { order, cards: [] }
}

pub data Numbered { number: Int, card: Blend }

// The cards in order, numbered on from the highest fired tile.
pub fn Tray.numbered(self) -> List<Numbered> {
  claim result.size == @cards.size
  claim every at, entry in result {
    entry.card == @cards[at] and entry.number == result[0].number + at
  }

  // No fired tile's number is used again.
  claim every entry in result {
    every tile in @order.fired { tile.number < entry.number }
  }

  first = fired.next_number(@order.fired)
  List.filled_by(@cards.size, at => Numbered { number: first + at, card: @cards[at] })
}

// How many steps of this material the cards take.
pub fn Tray.used(self, slot: Slot) -> Int {
  claim result == steps_used(@cards, slot)

  @cards.sum(card => card[slot])
}

// Adds the card and returns true, unless that would break one of the rules.
pub fn Tray.add(edit self, card: Blend) -> Bool {
  claim identical(@order, old @order)
  claim @cards == if result { old @cards + [card] } else { old @cards }
  claim result
    == (weighs_a_batch(@order, card)
      and is_on_target(@order, card)
      and is_free_of_traces(@order, card)
      and (old @cards).size < @order.tiles
      and not (old @cards).has(card)
      and (every other in old @cards { differ_enough(@order, card, other) })
      and (every tile in @order.fired { differs_from_fired(@order, card, tile) })
      and follows_results(@order, card)
      and every slot in 0..4 {
        milligrams(@order, steps_used(old @cards, slot) + card[slot]) <= @order.shelf[slot].units
      })

  apart = @order.steps_apart()
  if @cards.size == @order.tiles { return false }
  if not @cards.all(other => weighing.are_apart(card, other, apart)) { return false }
  if weighing.total(card) != @order.batch.steps { return false }
  if not targets.are_met(@order.targets, card) { return false }
  if @order.has_trace(card) { return false }
  if not @order.allows(card) { return false }
  for slot in 0..4 {
    if @used(slot) + card[slot] > @order.batch.steps_in(@order.shelf[slot]) { return false }
  }

  prove every tile in @order.fired { not is_same_glaze(@order, card, tile) } by {
    same_glaze_is_too_close(@order, card, tile)
  }

  @cards.push(card)
  true
}
