// A trace is a weight that's above 0, but under the least that is worth weighing.
import ./chemistry { Blend }
import ./materials { Slot, by_slot }
import ./weighing { total }

// `least` is in steps of the scale, as the card is.
pub inline fn is_trace(weight: Int, least: Int) -> Bool { 0 < weight < least }

pub fn find(card: Blend, least: Int) -> Slot? {
  claim (result is none) == every slot in 0..4 { not is_trace(card[slot], least) }

  for slot in 0..4 {
    if is_trace(card[slot], least) { return slot }
  }

  none
}

// No weight is larger, and none that's listed earlier is as large.
spec fn is_first_largest(card: Blend, slot: Slot) -> Bool {
  every other in 0..4 {
    card[other] < card[slot] or (card[other] == card[slot] and slot <= other)
  }
}

// Leaves off each trace, and adds it to the largest weight.
pub fn left_off(card: Blend, least: Int) -> Blend {
  require total(card) <= 1_000_000_000
  claim every slot in 0..4 {
    if not is_first_largest(card, slot) {
      result[slot] == if is_trace(card[slot], least) { 0 } else { card[slot] }
    }
  }

  // No powder is lost, and no tub has to be opened that didn't before.
  claim total(result) == total(card)
  claim every slot in 0..4 {
    if card[slot] == 0 { result[slot] == 0 }
  }

  // No trace is left, if `least` is a quarter of the card at most, rounded up to a step.
  claim if 4 * (least - 1) < total(card) {
    every slot in 0..4 { not is_trace(result[slot], least) }
  }

  var largest: Slot = 0
  for slot in 1..4 {
    if card[slot] > card[largest] { largest = slot }
  }

  var kept: Blend = by_slot(slot => if is_trace(card[slot], least) { 0 } else { card[slot] })
  kept[largest] += total(card) - total(kept)
  kept
}
