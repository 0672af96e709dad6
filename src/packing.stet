// Packs cards into the promising region, as closely as a least difference between them allows.
// It takes no sample, so if it finds no room for another card, then there is none.
import parallel
import ./chemistry { Blend }
import ./materials { by_slot }
import ./obstacles
import ./region { Region }
import ./sheet { FourPlaces }
import ./sparing { Candidate, Penalties, Penalty, is_better }
import ./spread { Stock }
import ./tray { Order, Percent }
import ./weighing { are_apart }
import ./zone { CardZone, Zone, all_cards, too_close_to }

// No card may have a trace, and the order's fired tiles have to allow each one.
//
// There are two least differences. `steps_apart` is between one card and another, in whole steps.
// `order.apart` is only used between a card and a fired tile, which needn't lie on whole steps.
// `Packer.of` gives both the same meaning. They only differ in `spaced_out`, on a batch of over a
// million steps, where a Percent is too coarse to say every number of steps.
pub type Packer { promising: read Region, order: read Order, steps_apart: Int }

pub fn Packer.of(order: Order, promising: Region) -> Packer {
  Packer { promising, order, steps_apart: order.steps_apart() }
}

// Leaves out each card that is too close to one that was kept before it.
pub fn Packer.thinned(self, cards: [Blend]) -> List<Blend> {
  var kept = List<Blend>()
  for card in cards {
    if kept.all(other => are_apart(card, other, @steps_apart)) { kept.push(card) }
  }

  kept
}

// Whether another card is apart from all of these, and takes no more than `caps` of each material.
pub fn Packer.has_another(self, cards: [Blend], caps: Stock) -> Bool {
  var more = copy cards
  @fill(edit more, cards.size + 1, by_slot(slot => cards.sum(card => card[slot]) + caps[slot]))
  more.size > cards.size
}

// More rounds gain next to nothing.
const rounds = 3

// Returns the most cards that it can fit in the stock, up to `count`, beginning with those that are
// `kept`. Each round doubles the best penalties so far, and tries adding one to every choice of
// them, so the steps get finer.
pub fn Packer.pack(self, count: Size, stock: Stock, kept: [Blend] = []) -> List<Blend> {
  var best = Packing { penalties: [0; 4], cards: [] }
  for _ in 0..rounds {
    // Raising all four would change nothing, since every card totals the batch.
    tried = parallel.filled_by(0b1111, raised => {
      penalties: Penalties =
        by_slot(slot => Penalty(2 * best.penalties[slot] + ((raised >> slot) & 1)))
      @packed_with(penalties, count, stock, kept)
    })

    best = tried.max_by(packing => packing.cards.size) else panic("some were tried")
    if best.cards.size == count { break }
  }

  @spaced_out(best, count, stock, kept).cards
}

// Packs again with both least differences raised, for as long as that loses no card. It stops
// within 2% of the largest that would do.
fn Packer.spaced_out(self, packing: Packing, count: Size, stock: Stock, kept: [Blend]) -> Packing {
  var best = packing, enough = @steps_apart, too_far = @order.batch.steps + 1
  var order = copy @order
  while too_far - enough > 1 + enough / 50 {
    apart = (enough + too_far) / 2
    order.apart = Percent(FourPlaces.units(apart * 1_000_000 / order.batch.steps))
    stricter = Packer { promising: @promising, order, steps_apart: apart }
    wider = stricter.packed_with(best.penalties, count, stock, kept)
    if wider.cards.size < best.cards.size {
      too_far = apart
    } else {
      (best, enough) = (wider, apart)
    }
  }

  best
}

data Packing { penalties: Penalties, cards: List<Blend> }

fn Packer.packed_with(
  self,
  penalties: Penalties,
  count: Size,
  stock: Stock,
  kept: [Blend],
) -> Packing {
  var cards = copy kept
  @fill(edit cards, count, stock, penalties)
  Packing { penalties, cards }
}

// Adds the card with the lowest penalty that is apart from the others and within the stock, again
// and again, until there are `count` or none is left. The candidates' zones hold every card that
// may still be added.
pub fn Packer.fill(
  self,
  edit cards: List<Blend>,
  count: Size,
  stock: Stock,
  penalties: Penalties = [0; 4],
) {
  var left = spread.left_after(stock, cards), candidates = Heap<Candidate>()
  var zones: List<CardZone> = [all_cards(@order.batch)]
  while cards.size < count {
    for zone in zones {
      affordable = zone.overlap(Zone.up_to(left))
      if sparing.best_in(affordable, @promising, @order, penalties) is some(candidate) {
        candidates.push(candidate, is_better)
      }
    }

    Candidate { card, zone, .. } = candidates.pop(is_better) else return
    if cards.last_where(other => not are_apart(card, other, @steps_apart)) is some(near) {
      zones = zone.without(too_close_to(near, @steps_apart))
    } else if [0, 1, 2, 3].any(slot => card[slot] > left[slot]) {
      zones = [zone]
    } else if obstacles.around(@order, card) is some(obstacle) {
      zones = zone.without(obstacle)
    } else {
      cards.push(card)
      left = spread.left_after(left, [card])
      zones = zone.without(too_close_to(card, @steps_apart))
    }
  }
}
