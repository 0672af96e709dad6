// A box of cards.
import ./chemistry { Blend }
import ./grid { Divisions }
import ./materials { by_slot }
import ./weighing { Batch }

// The cards that have from `lows` to `highs` steps of each material.
pub data Zone { lows: [Int; 4], highs: [Int; 4] }

pub fn Zone.whole(batch: Batch) -> Zone { Zone { lows: [0; 4], highs: [Int(batch.steps); 4] } }

// The cards that differ from this one by less than `apart` steps in every material.
pub fn Zone.around(card: Blend, apart: Int) -> Zone {
  Zone {
    lows: by_slot(slot => card[slot] - apart + 1),
    highs: by_slot(slot => card[slot] + apart - 1),
  }
}

pub fn Zone.has(self, card: Blend) -> Bool {
  [0, 1, 2, 3].all(slot => @lows[slot] <= card[slot] <= @highs[slot])
}

pub fn Zone.overlap(self, other: Zone) -> Zone {
  Zone {
    lows: by_slot(slot => max(@lows[slot], other.lows[slot])),
    highs: by_slot(slot => min(@highs[slot], other.highs[slot])),
  }
}

// The least and the most divisions of each material in a blend whose card may be in the zone.
pub fn Zone.on_grid(self, batch: Batch, divisions: Divisions) -> ([Int; 4], [Int; 4]) {
  (
    by_slot(slot => batch.least_divisions(@lows[slot], divisions)),
    by_slot(slot => batch.most_divisions(@highs[slot], divisions)),
  )
}

// Cuts the zone into pieces that don't overlap, and leaves out the hole. The two have to overlap.
pub fn Zone.without(self, hole: Zone) -> List<Zone> {
  var pieces = List<Zone>(), rest = self
  for slot in 0..4 {
    var below = rest, above = rest
    below.highs[slot] = hole.lows[slot] - 1
    above.lows[slot] = hole.highs[slot] + 1
    pieces.extend([below, above].filter(piece => piece.lows[slot] <= piece.highs[slot]))
    rest.lows[slot] = max(rest.lows[slot], hole.lows[slot])
    rest.highs[slot] = min(rest.highs[slot], hole.highs[slot])
  }

  pieces
}
