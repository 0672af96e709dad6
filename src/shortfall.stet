// Finds why there are fewer cards than tiles, and words it.
import ./materials { by_slot }
import ./packing { Packer }
import ./region { Region }
import ./tray { Order, Tray }

pub table Shortfall | reason: Str {
  no_blends         | "no blend of the grid meets every target"
  few_cards         | "too few promising blends still meet the targets as different cards on this scale"
  too_close         | "the rest would be closer than --apart allows"
  off_course        | "the rest would be too far from a good tile, or nearer to a bad one"
  needs_trace       | "the rest would need a weight under --trace"
  low_shelf         | "the shelf runs out"
  out_of_stock      | "the rest would need a material that isn't on the shelf"
}

// If the caller knows that the tray has the card of every promising blend, it can say so by
// `has_every_card`. That gives the same answer, without a long search for another.
pub fn of(filled: Tray, promising: Region, has_every_card: Bool) -> Shortfall? {
  claim (result is none) == (filled.cards.size == filled.order.tiles)

  if filled.cards.size == filled.order.tiles { return none }
  if promising.size == 0 { return :no_blends }
  if not has_every_card and rule_to_blame(filled, promising) is some(rule) { return rule }
  :few_cards
}

// Waives one rule after another, until there is room for another card. Returns none if there is
// still no room when they're all waived.
fn rule_to_blame(filled: Tray, promising: Region) -> Shortfall? {
  (order, cards) = (filled.order, filled.cards)
  (stock, any_amount) = (order.stock(), [Int(order.batch.steps); 4])
  in_stock = by_slot(slot => if stock[slot] == 0 { 0 } else { any_amount[slot] })
  if Packer.of(order, promising).has_another(cards, in_stock) { return :low_shelf }
  if Packer.of(order, promising).has_another(cards, any_amount) { return :out_of_stock }

  var waived = Order { ..order, trace: 0 }
  if order.trace > 0 and Packer.of(waived, promising).has_another(cards, any_amount) {
    return :needs_trace
  }

  waived.fired = order.fired.map(tile => tile.without_verdict())
  if order.fired.any(tile => tile.verdict == :good)
      and Packer.of(waived, promising).has_another(cards, any_amount) {
    return :off_course
  }

  waived.apart = 0
  if Packer.of(waived, promising).has_another(cards, any_amount) { :too_close } else { none }
}
