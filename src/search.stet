// Searches for a well-spread set of cards that the shelf can supply. It works in two stages: it
// spreads the cards over a sample, and then packs them afresh if that wasn't good enough.
import ./chemistry { Blend }
import ./packing { Packer }
import ./pool { Pool }
import ./rationing
import ./region { Region }
import ./sampling { Sampler }
import ./spread
import ./tray { Order }

pub type Search {
  sampler: Sampler,
  promising: read Region,
  offered: Pool,      // a sample of the cards that the order allows
  is_thorough: Bool,  // whether that sample was
}
  claim @promising.is_promising(@sampler.order.targets)

pub fn Search.new(order: Order, promising: Region, sample_size: Size) -> Search {
  proved require promising.is_promising(order.targets)

  // Asking for one more than could be made shows whether it's the cards that run out.
  sampler = Sampler { order, size: sample_size }
  sample = sampler.sample(promising.all(), order.most_cards() + 1)
  Search { sampler, promising, offered: Pool.of(sample.cards), is_thorough: sample.is_thorough }
}

// Whether the sample shows that these cards, which the search chose, are all that there are.
pub fn Search.is_exhausted_by(self, cards: [Blend]) -> Bool {
  @is_thorough and cards.size == @offered.size
}

// The first stage. The cards are all different, but may be closer to each other than `apart`.
pub fn Search.spread_out(self) -> List<Blend> {
  order = @sampler.order
  (stock, fired) = (order.stock(), order.fired_in_steps())
  count = min(order.most_cards(), @offered.size)
  var cards = spread.scatter(@offered, count, fired)
  if not spread.can_afford(stock, cards) {
    return rationing.share_out(@sampler, @promising, @offered, count)
  }

  spread.push_apart([@offered], edit cards, stock, fixed: fired)
  cards
}

// The second stage. The first spreads its cards best, so they're kept unless two are too close, or
// its samples may have missed others that there is room for.
pub fn Search.repacked_if_needed(self, cards: [Blend]) -> List<Blend> {
  order = @sampler.order
  may_have_missed = not @is_thorough and cards.size < order.most_cards()
  if may_have_missed or not order.are_all_apart(cards) { @repacked(cards) } else { cards }
}

// Thinning the cards out tends to keep a better spread, and packing afresh to fit more, so this
// tries both.
fn Search.repacked(self, crowded: [Blend]) -> List<Blend> {
  order = @sampler.order
  (count, stock, fired) = (order.most_cards(), order.stock(), order.fired_in_steps())
  packer = Packer.of(order, @promising)
  var sets = [packer.thinned(crowded), packer.pack(count, stock)]
  for edit cards in sets {
    packer.fill(edit cards, count, stock)
    spread.push_apart([@offered], edit cards, stock, i32(order.steps_apart()), fired)

    // Moving the cards may have made room for another.
    packer.fill(edit cards, count, stock)
  }

  sets.max_by(cards => (cards.size, spread.smallest_gap(cards, fired))) else panic("there are two")
}
