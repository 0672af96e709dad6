// Finds whole zones of cards that have a trace or that the fired tiles rule out, so that a search
// needn't try each one.
import ./chemistry { Blend }
import ./fired { Tile }
import ./materials { by_slot }
import ./traces
import ./tray { Order }
import ./zone { CardZone, all_cards, too_close_to }

// Returns none if the card has no trace and the fired tiles allow it, and otherwise a zone around
// it that has no such card.
pub fn around(order: Order, card: Blend) -> CardZone? {
  if traces.find(card, order.least_steps()) is some(slot) {
    var slab = all_cards(order.batch)
    (slab.lows[slot], slab.highs[slot]) = (1, order.least_steps() - 1)
    return slab
  }

  if order.fired.first_where(tile => order.is_too_close(card, tile)) is some(tile) {
    if order.apart == 0 { return too_close_to(card, 1) }
    apart = order.distance_of(order.apart)
    return zone_of(order, tile, apart.above, apart.below, :open)
  }

  if order.is_on_course(card) { return none }

  // Each good tile is either too far from the card, or farther than the nearest bad one.
  bad = fired.nearest(order.fired, :bad, card, order.batch.steps)
  var zone = all_cards(order.batch)
  for good in order.fired {
    if good.verdict != :good { continue }
    reach = near(order, good)
    zone = zone.overlap(
      if reach.has(card) {
        lost_to(order, bad else panic("it's off course"), good, card)
      } else {
        side_of(order, reach, card)
      }
    )
  }

  zone
}

// The cards that are within `near` of the tile.
pub fn near(order: Order, tile: Tile) -> CardZone {
  reach = order.distance_of(order.near)
  zone_of(order, tile, reach.above, reach.below, :closed).overlap(all_cards(order.batch))
}

// A zone around the card where the bad tile is nearer than the good one, as it is to the card. Its
// cards are under some distance from the bad tile, and at least that far from the good one.
fn lost_to(order: Order, bad: Tile, good: Tile, card: Blend) -> CardZone {
  (short, long) = (bad.distance(card, order.batch.steps), good.distance(card, order.batch.steps))
  above = i128(short.above) * long.below + i128(long.above) * short.below
  below = 2 * short.below * long.below  // This is halfway between the two.

  // If the bad tile has more of a material, then a card with more still is nearer to it in that
  // material, however much it has. The same goes for less.
  var zone = zone_of(order, bad, above, below, :open)
  for slot in 0..4 {
    excess = bad.weights[slot].units * good.batch.units - good.weights[slot].units * bad.batch.units
    if excess > 0 { zone.highs[slot] = order.batch.steps }
    if excess < 0 { zone.lows[slot] = 0 }
  }

  zone.overlap(side_of(order, zone_of(order, good, above, below, :open), card))
}

// A closed zone has the cards at just its distance, and an open one doesn't.
type Edge = open | closed

// The cards within `above / below` steps of the tile.
fn zone_of(order: Order, tile: Tile, above: i128, below: i128, edge: Edge) -> CardZone {
  step = below * tile.batch.units
  reach = above * tile.batch.units - Int(edge == :open)
  center = by_slot(slot => below * tile.weights[slot].units * order.batch.steps)
  CardZone {
    lows: by_slot(slot => -Int((reach - center[slot]).floor_div(step))),
    highs: by_slot(slot => Int((center[slot] + reach).floor_div(step))),
  }
}

// All the cards past one side of the zone: the side that this card is farthest past.
fn side_of(order: Order, zone: CardZone, card: Blend) -> CardZone {
  slot = [0, 1, 2, 3].max_by(at => max(zone.lows[at] - card[at], card[at] - zone.highs[at]))
    else panic("there are four")
  var side = all_cards(order.batch)
  if card[slot] > zone.highs[slot] {
    side.lows[slot] = zone.highs[slot] + 1
  } else {
    side.highs[slot] = zone.lows[slot] - 1
  }

  side
}
