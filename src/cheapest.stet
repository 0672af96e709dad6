// Finds the cheapest promising blend whose card is in a zone. It halves the zone's box of blends
// again and again, and passes over each part that is too dear or has no promising blend.
import ./chemistry { Blend }
import ./materials { Slot }
import ./region { Region }
import ./tray { Order }
import ./zone { BlendZone, CardZone, closest_on_grid, on_grid, rounded }

// How much it matters to spare each material. This has nothing to do with money.
pub type Prices = [Price; 4]
pub type Price = Int where it >= 0

// The cheapest blend whose card is in the zone. The grid's order breaks a tie.
pub data Offer { price: Int, blend: Blend, card: Blend, zone: CardZone }

pub fn is_cheaper(offer: Offer, other: Offer) -> Bool {
  (offer.price, offer.blend[..]) < (other.price, other.blend[..])
}

pub fn offer_in(zone: CardZone, promising: Region, order: Order, prices: Prices) -> Offer? {
  batch = order.batch
  if not promising.may_have(try zone.totaling(batch.steps), batch.steps) { return none }

  // Of two that cost the same, the later material comes first, as it does in the grid's order.
  var by_price: [Slot; 4] = [3, 2, 1, 0]
  by_price.sort_by(slot => prices[slot])

  var hunt = Hunt { zone, promising, order, prices, by_price }
  blends = on_grid(zone, batch, promising.divisions)
  core = blends.overlap(closest_on_grid(zone, batch, promising.divisions))
  hunt.look_in(core, :core)
  for rim in blends.without(core) { hunt.look_in(rim, :rim) }
  hunt.best
}

type Hunt {
  zone: CardZone,
  promising: read Region,
  order: read Order,
  prices: Prices,
  by_price: [Slot; 4],
  best: Offer? = none,
}

// A blend on the rim is only rounded into the zone if its closest card misses a target. So few are
// that it would take far too long to round them all. A box whose sides are all under `short_side`
// is quicker to scan than to halve.
table Place | short_side: Int {
  core      | 16
  rim       | 4
}

fn Hunt.look_in(edit self, part: BlendZone, place: Place) {
  (batch, divisions) = (@order.batch, @promising.divisions)
  box = part.totaling(divisions) else return
  corner = box.filled(divisions, @by_price)
  if not @would_win(corner) or not @promising.may_have(box, divisions) { return }
  if place is :rim and @promising.has_all(rounded(box, batch, divisions), batch.steps) { return }

  missed = @promising.bounds.first_where(bound => not bound.admits(corner))
  if missed is none and @take_if_in_zone(corner) { return }

  longest = [0, 1, 2, 3].max_by(slot => box.side(slot)) else panic("there are four")
  if box.side(longest) < place.short_side { return @scan(box) }

  // If a limit on one material's share is in the way, halving any other would get no nearer to it.
  (lower, upper) = box.halves(missed?.only_slot() else longest)
  for half in if lower.has(corner) { [lower, upper] } else { [upper, lower] } {
    @look_in(half, place)
  }
}

simd fn Hunt.scan(edit self, box: BlendZone) {
  promising = @promising
  for first in box.lows[0]..=box.highs[0] {
    promising.runs_within(box, first, run => {
      // Go along the run from its cheaper end.
      for passed in 0..Int(run.end - run.start) {
        third = if @prices[2] >= @prices[3] { run.start + passed } else { run.end - 1 - passed }
        blend: Blend = [first, Int(run.second), third, run.rest(promising.divisions) - third]
        if not @would_win(blend) or @take_if_in_zone(blend) { break }
      }
    })
  }
}

inline fn Hunt.would_win(self, blend: Blend) -> Bool {
  best = @best else return true
  (price_of(blend, @prices), blend[..]) < (best.price, best.blend[..])
}

// Makes the blend the best so far and returns true, if it has a card and that is in the zone.
fn Hunt.take_if_in_zone(edit self, blend: Blend) -> Bool {
  card = @order.batch.card_for(blend, @promising.divisions, @order.targets) else return false
  if not @zone.has(card) { return false }
  @best = Offer { price: price_of(blend, @prices), blend, card, zone: @zone }
  true
}

inline fn price_of(blend: Blend, prices: Prices) -> Int {
  [0, 1, 2, 3].sum(slot => blend[slot] * prices[slot])
}
