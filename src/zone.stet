// A box of cards, or of the grid's blends.
import ./chemistry { Blend, Part }
import ./grid { Divisions }
import ./materials { Slot, by_slot }
import ./weighing { Batch }

// What a zone counts: the scale's steps, as a card does, or the grid's divisions, as a blend does.
pub type InSteps {}
pub type InDivisions {}

// The cards or blends that have from `lows` to `highs` of each material.
pub data Zone<Unit> { lows: [Int; 4], highs: [Int; 4] }

pub type CardZone = Zone<InSteps>
pub type BlendZone = Zone<InDivisions>

pub fn Zone.up_to(highs: [Int; 4]) -> Zone<Unit> { Zone { lows: [0; 4], highs } }

pub fn all_cards(batch: Batch) -> CardZone { Zone.up_to([Int(batch.steps); 4]) }

// The cards that differ from this one by less than `apart` steps in every material.
pub fn too_close_to(card: Blend, apart: Int) -> CardZone {
  Zone {
    lows: by_slot(slot => card[slot] - apart + 1),
    highs: by_slot(slot => card[slot] + apart - 1),
  }
}

pub fn Zone.has(self, amounts: Blend) -> Bool {
  [0, 1, 2, 3].all(slot => @lows[slot] <= amounts[slot] <= @highs[slot])
}

pub fn Zone.overlap(self, other: Zone<Unit>) -> Zone<Unit> {
  Zone {
    lows: by_slot(slot => max(@lows[slot], other.lows[slot])),
    highs: by_slot(slot => min(@highs[slot], other.highs[slot])),
  }
}

// Shrinks the zone to fit the amounts in it that have this total. Returns none if there are none.
pub inline fn Zone.totaling(self, total: Int) -> Zone<Unit>? {
  (spare, excess) = (total - @lows.sum(), @highs.sum() - total)
  if spare < 0 or excess < 0 or [0, 1, 2, 3].any(slot => @side(slot) < 0) { return none }
  Zone {
    lows: by_slot(slot => max(@lows[slot], @highs[slot] - excess)),
    highs: by_slot(slot => min(@highs[slot], @lows[slot] + spare)),
  }
}

// Makes up the total, which the zone has to allow, with as much as it can of each material in turn.
// If they're in order of penalty, nothing else in the zone has a lower one.
pub inline fn Zone.filled(self, total: Int, slots: [Slot; 4]) -> Blend {
  var amounts = @lows, spare = total - @lows.sum()
  for slot in slots {
    more = min(spare, @side(slot))
    amounts[slot] += more
    spare -= more
  }

  by_slot(slot => Part(amounts[slot]))
}

pub inline fn Zone.side(self, slot: Slot) -> Int { @highs[slot] - @lows[slot] }

// The half with less of the material, and the half with more.
pub fn Zone.halves(self, slot: Slot) -> (Zone<Unit>, Zone<Unit>) {
  require @side(slot) > 0

  var lower = self, upper = self
  lower.highs[slot] = @lows[slot] + @side(slot) / 2
  upper.lows[slot] = lower.highs[slot] + 1
  (lower, upper)
}

// Cuts the zone into pieces that don't overlap, and leaves out the hole. The two have to overlap.
pub fn Zone.without(self, hole: Zone<Unit>) -> List<Zone<Unit>> {
  var pieces = List<Zone<Unit>>(), rest = self
  for slot in 0..4 {
    var below = rest, above = rest
    below.highs[slot] = hole.lows[slot] - 1
    above.lows[slot] = hole.highs[slot] + 1
    pieces.extend([below, above].filter(piece => piece.lows[slot] <= piece.highs[slot]))
    rest.lows[slot] = max(rest.lows[slot], hole.lows[slot])
    rest.highs[slot] = min(rest.highs[slot], hole.highs[slot])
  }

  pieces
}

// The blends whose cards may be in the zone.
pub fn on_grid(cards: CardZone, batch: Batch, divisions: Divisions) -> BlendZone {
  Zone {
    lows: by_slot(slot => batch.least_divisions(cards.lows[slot], divisions)),
    highs: by_slot(slot => batch.most_divisions(cards.highs[slot], divisions)),
  }
}

// The blends whose closest cards may be in the zone, by the rounding of `Batch.card_for`.
//
// The closest card rounds up the largest remainders, so none of the four moves by over ¾ of a step.
// It's a little less where it would lose a tie, as it does on the way up to each earlier material,
// and on the way down to each later one. Remainders differ by multiples of `unit`.
pub fn closest_on_grid(cards: CardZone, batch: Batch, divisions: Divisions) -> BlendZone {
  unit = divisions.gcd(batch.steps)
  most_up = by_slot(slot => (3 * divisions - slot * unit) / 4)
  most_down = by_slot(slot => (3 * divisions - (3 - slot) * unit) / 4)
  Zone {
    lows: by_slot(slot => (cards.lows[slot] * divisions - most_up[slot]).ceil_div(batch.steps)),
    highs: by_slot(slot => (cards.highs[slot] * divisions + most_down[slot]) / batch.steps),
  }
}

// All the cards that these blends may be rounded to.
pub fn rounded(blends: BlendZone, batch: Batch, divisions: Divisions) -> CardZone {
  Zone {
    lows: by_slot(slot => blends.lows[slot] * batch.steps / divisions),
    highs: by_slot(slot => (blends.highs[slot] * batch.steps).ceil_div(divisions)),
  }
}
