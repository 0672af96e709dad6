// Picks the tiles from the promising region. This is a search, and it only proposes: each card
// still has to be accepted by the Tray.
import ./chemistry { Blend }
import ./packing { Packer }
import ./pool { Pool }
import ./rationing
import ./region { Region }
import ./sampling { Sampler }
import ./shortfall { Shortfall }
import ./spread { Stock }
import ./traces
import ./tray { Order, Tray }

// `with_traces` has the cards as they were first chosen, with no thought for traces.
pub data Choice { tray: Tray, shortfall: Shortfall?, with_traces: List<Blend> }

// The cards come in order of their weights, so that neighboring tiles are easy to compare.
pub fn choose(order: Order, promising: Region, sample_size: Size = sampling.usual_size) -> Choice {
  proved require promising.is_promising(order.targets)
  claim identical(result.tray.order, order)
  claim (result.shortfall is none) == (result.tray.cards.size == order.tiles)

  (stock, fixed) = (order.stock(), order.fired_in_steps())
  search = Search { order, promising, stock, sample_size, fixed }

  most = min(order.tiles, stock.sum() / order.batch.steps)

  allowing_traces = Order { ..order, trace: 0 }
  offered = Search { ..search, order: allowing_traces }.offer(most)
  Proposal { cards, with_traces } = search.propose(offered, most)

  var tray = Tray(order)
  for card in cards.sorted() {
    if not tray.add(card) { panic("the search proposed a card that breaks a rule") }
  }

  has_every_card = not search.has_obstacles() and tray.cards.size == offered.size
  why = shortfall.of(tray, promising, has_every_card)
  Choice { tray, shortfall: why, with_traces }
}

// `fixed` has the fired tiles in steps of today's scale, which is close enough for spreading out.
type Search {
  order: read Order,
  promising: read Region,
  stock: Stock,
  sample_size: Size,
  fixed: [Blend] = [],
}
  claim @promising.is_promising(@order.targets)

fn Search.sampler(self) -> Sampler { Sampler { order: @order, size: @sample_size } }

// Whether fired tiles or traces rule out some of the promising blends' cards.
fn Search.has_obstacles(self) -> Bool { not @order.fired.is_empty() or @order.trace > 0 }

// With no obstacles, asking for one more shows whether it's the cards that run out, or the shelf.
// With some, only the packer can tell that there are no more cards.
fn Search.offer(self, most: Size) -> Pool {
  Pool.of(@sampler().sample(@promising.all(), most + 1).cards)
}

data Proposal { cards: List<Blend>, with_traces: List<Blend> }

// Chooses the cards as if traces were allowed, and then leaves those off.
fn Search.propose(self, offered: Pool, most: Size) -> Proposal {
  // `apart` mustn't change cards that would have had it anyway. `select` sees to that by itself,
  // but what it chooses isn't final if there are traces.
  if @order.trace > 0 and @order.fired.is_empty() and @order.steps_apart() > 1 {
    waived = Order { ..@order, apart: 0 }
    usual = Search { ..self, order: waived }.propose(offered, most)
    if Packer.of(@order, @promising).are_all_apart(usual.cards) { return usual }
  }

  allowing_traces = Order { ..@order, trace: 0 }
  with_traces = Search { ..self, order: allowing_traces }.select(offered, most).sorted()
  has_traces = with_traces.any(card => @order.has_trace(card))
  Proposal {
    cards: if has_traces { @without_traces(with_traces, most) } else { with_traces },
    with_traces,
  }
}

// The usual search spreads the cards best, so they're only packed if it leaves two too close, or
// may have missed some.
fn Search.select(self, offered: Pool, most: Size) -> List<Blend> {
  count = if @has_obstacles() { most } else { min(most, offered.size) }
  packer = Packer.of(@order, @promising)
  cards = @pick(offered, min(count, offered.size))
  may_have_missed = @has_obstacles() and cards.size < count
  if may_have_missed or not packer.are_all_apart(cards) {
    return @pick_apart(packer, offered, cards, count)
  }

  cards
}

// Leaves the traces off these cards, and drops any that would then break a rule. Others are added,
// up to `count`, for as long as there is room.
fn Search.without_traces(self, chosen: [Blend], count: Size) -> List<Blend> {
  // The Tray takes the cards that had no trace first, so it never refuses one of those.
  var trial = Tray(@order)
  for card in chosen.sorted_by(card => @order.has_trace(card)) {
    _ = trial.add(traces.left_off(card, @order.least_steps()))
  }

  // The number of tiles comes first, so if some are lost, this tries keeping fewer of the cards.
  packer = Packer.of(@order, @promising)
  var best = List<Blend>()
  for kept in [trial.cards, chosen.filter(card => not @order.has_trace(card))] {
    var cards = packer.pack(count, @stock, kept)
    packer.fill(edit cards, count, @stock)
    if cards.size > best.size { best = cards }
    if best.size >= chosen.size { return best }
  }

  afresh = @select(@offer(count), count)
  if afresh.size > best.size { afresh } else { best }
}

fn Search.pick(self, offered: Pool, count: Size) -> List<Blend> {
  var cards = spread.scatter(offered, count, @fixed)
  if not spread.can_afford(@stock, cards) {
    return rationing.share_out(@sampler(), @promising, offered, count)
  }

  spread.push_apart([offered], edit cards, @stock, fixed: @fixed)
  cards
}

// `crowded` has cards that are too close, or too few. Thinning them out tends to keep a better
// spread, and packing afresh to fit more, so this tries both.
fn Search.pick_apart(
  self,
  packer: Packer,
  offered: Pool,
  crowded: [Blend],
  count: Size,
) -> List<Blend> {
  var sets = [packer.thinned(crowded), packer.pack(count, @stock)]
  for edit cards in sets {
    packer.fill(edit cards, count, @stock)
    spread.push_apart([offered], edit cards, @stock, i32(packer.apart), @fixed)

    // Moving the cards may have made room for another.
    packer.fill(edit cards, count, @stock)
  }

  sets.max_by(cards => (cards.size, spread.smallest_gap(cards, @fixed))) else panic("there are two")
}
