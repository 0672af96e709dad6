// Picks the tiles from the promising region. This is a search, and it only proposes: each card
// still has to be accepted by the Tray.
import parallel
import ./chemistry { Blend }
import ./materials { by_slot }
import ./packing { Packer }
import ./pool { Pool }
import ./region { Portion, Region }
import ./sampling { Sampler }
import ./spread { Stock }
import ./thrift
import ./traces
import ./tray { Order, Tray }

// Why there are fewer cards than tiles.
pub type Shortfall =
  | no_blends
  | few_cards
  | too_close
  | off_course
  | needs_trace
  | low_shelf
  | out_of_stock

// `with_traces` has the cards as they were first chosen, with no thought for traces.
pub data Choice { tray: Tray, shortfall: Shortfall?, with_traces: List<Blend> }

// The cards come in order of their weights, so that neighboring tiles are easy to compare.
pub fn choose(order: Order, promising: Region, sample_size: Size = sampling.usual_size) -> Choice {
  proved require promising.is_promising(order.targets)
  claim identical(result.tray.order, order)
  claim (result.shortfall is none) == (result.tray.cards.size == order.tiles)

  stock = by_slot(slot => Int(order.batch.steps_in(order.shelf[slot])))
  fixed = order.fired.map(tile => tile.scaled_to(order.batch.steps))
  search = Search { order, promising, stock, sample_size, fixed }

  most = min(order.tiles, stock.sum() / order.batch.steps)

  allowing_traces = Order { ..order, trace: 0 }
  offered = Search { ..search, order: allowing_traces }.offer(most)
  Proposal { cards, with_traces } = search.propose(offered, most)

  var tray = Tray(order)
  for card in cards.sorted() {
    if not tray.add(card) { panic("the search proposed a card that breaks a rule") }
  }

  shortfall: Shortfall? = if tray.cards.size == order.tiles {
    none
  } else if promising.size == 0 {
    :no_blends
  } else if not search.has_obstacles() and tray.cards.size == offered.size {
    :few_cards
  } else {
    search.what_stops(tray.cards)
  }

  Choice { tray, shortfall, with_traces }
}

// `fixed` has the fired tiles in steps of today's scale, which is close enough for spreading out.
type Search {
  order: read Order,
  promising: read Region,
  stock: Stock,
  sample_size: Size,
  fixed: [Blend] = [],
}
  claim @promising.is_promising(@order.targets)

fn Search.sampler(self) -> Sampler { Sampler { order: @order, size: @sample_size } }

// Whether fired tiles or traces rule out some of the promising blends' cards.
fn Search.has_obstacles(self) -> Bool { not @order.fired.is_empty() or @order.trace > 0 }

// With no obstacles, asking for one more shows whether it's the cards that run out, or the shelf.
// With some, only the packer can tell that there are no more cards.
fn Search.offer(self, most: Size) -> Pool {
  Pool.of(@sampler().sample(@promising.all(), most + 1).cards)
}

data Proposal { cards: List<Blend>, with_traces: List<Blend> }

// Chooses the cards as if traces were allowed, and then leaves those off.
fn Search.propose(self, offered: Pool, most: Size) -> Proposal {
  // `apart` mustn't change cards that would have had it anyway. `select` sees to that by itself,
  // but what it chooses isn't final if there are traces.
  if @order.trace > 0 and @order.fired.is_empty() and @order.steps_apart() > 1 {
    waived = Order { ..@order, apart: 0 }
    usual = Search { ..self, order: waived }.propose(offered, most)
    if Packer.of(@order, @promising).are_all_apart(usual.cards) { return usual }
  }

  allowing_traces = Order { ..@order, trace: 0 }
  with_traces = Search { ..self, order: allowing_traces }.select(offered, most).sorted()
  has_traces = with_traces.any(card => @order.has_trace(card))
  Proposal {
    cards: if has_traces { @without_traces(with_traces, most) } else { with_traces },
    with_traces,
  }
}

// The usual search spreads the cards best, so they're only packed if it leaves two too close, or
// may have missed some.
fn Search.select(self, offered: Pool, most: Size) -> List<Blend> {
  count = if @has_obstacles() { most } else { min(most, offered.size) }
  packer = Packer.of(@order, @promising)
  cards = @pick(offered, min(count, offered.size))
  may_have_missed = @has_obstacles() and cards.size < count
  if may_have_missed or not packer.are_all_apart(cards) {
    return @pick_apart(packer, offered, cards, count)
  }

  cards
}

// Leaves the traces off these cards, and drops any that would then break a rule. Others are added,
// up to `count`, for as long as there is room.
fn Search.without_traces(self, chosen: [Blend], count: Size) -> List<Blend> {
  // The Tray takes the cards that had no trace first, so it never refuses one of those.
  var trial = Tray(@order)
  for card in chosen.sorted_by(card => @order.has_trace(card)) {
    _ = trial.add(traces.left_off(card, @order.least_steps()))
  }

  // The number of tiles comes first, so if some are lost, this tries keeping fewer of the cards.
  packer = Packer.of(@order, @promising)
  var best = List<Blend>()
  for kept in [trial.cards, chosen.filter(card => not @order.has_trace(card))] {
    var cards = packer.pack(count, @stock, kept)
    packer.fill(edit cards, count, @stock)
    if cards.size > best.size { best = cards }
    if best.size >= chosen.size { return best }
  }

  afresh = @select(@offer(count), count)
  if afresh.size > best.size { afresh } else { best }
}

// Waives one rule after another, until there is room for a card beside these.
fn Search.what_stops(self, cards: [Blend]) -> Shortfall {
  any_amount = [Int(@order.batch.steps); 4]
  in_stock = by_slot(slot => if @stock[slot] == 0 { 0 } else { any_amount[slot] })
  if Packer.of(@order, @promising).has_another(cards, in_stock) { return :low_shelf }
  if Packer.of(@order, @promising).has_another(cards, any_amount) { return :out_of_stock }

  var waived = Order { ..@order, trace: 0 }
  if @order.trace > 0 and Packer.of(waived, @promising).has_another(cards, any_amount) {
    return :needs_trace
  }

  waived.fired = @order.fired.map(tile => tile.without_verdict())
  if @order.fired.any(tile => tile.verdict == :good)
      and Packer.of(waived, @promising).has_another(cards, any_amount) {
    return :off_course
  }

  waived.apart = 0
  if Packer.of(waived, @promising).has_another(cards, any_amount) { :too_close } else { :few_cards }
}

fn Search.can_afford(self, cards: [Blend]) -> Bool {
  spread.left_after(@stock, cards).all(left => left >= 0)
}

fn Search.pick(self, offered: Pool, count: Size) -> List<Blend> {
  var cards = spread.scatter(offered, count, @fixed)
  if not @can_afford(cards) {
    stored = @promising.store()
    return Search { ..self, promising: stored }.pick_thriftily(offered, count)
  }

  spread.push_apart([offered], edit cards, @stock, fixed: @fixed)
  cards
}

// `crowded` has cards that are too close, or too few. Thinning them out tends to keep a better
// spread, and packing afresh to fit more, so this tries both.
fn Search.pick_apart(
  self,
  packer: Packer,
  offered: Pool,
  crowded: [Blend],
  count: Size,
) -> List<Blend> {
  var sets = [packer.thinned(crowded), packer.pack(count, @stock)]
  for edit cards in sets {
    packer.fill(edit cards, count, @stock)
    spread.push_apart([offered], edit cards, @stock, i32(packer.apart), @fixed)

    // Moving the cards may have made room for another.
    packer.fill(edit cards, count, @stock)
  }

  sets.max_by(cards => (cards.size, spread.smallest_gap(cards, @fixed))) else panic("there are two")
}

// Returns as many cards as it can fit on the shelf, up to `count`.
fn Search.pick_thriftily(self, offered: Pool, count: Size) -> List<Blend> {
  var best = List<Blend>(), too_many = count + 1, tried = count
  while tried > best.size {
    if @best_set(offered, tried) is some(cards) { best = cards } else { too_many = tried }
    tried = (best.size + too_many) / 2
  }

  // `best_set` can miss a set that fits, even one that is just these cards and another.
  while best.size < count { best.push(@spare_card(best) else break) }

  best
}

// Returns another card, far from these, unless none that the sampler finds fits in what they leave
// of the stock.
fn Search.spare_card(self, cards: [Blend]) -> Blend? {
  left = spread.left_after(@stock, cards)
  portion = @promising.at_most(
    by_slot(slot => @order.batch.most_divisions(left[slot], @promising.divisions))
  )

  var needed = cards.size + 1
  loop {
    sample = @sampler().sample(portion, needed).cards
    card = spread.farthest_within(Pool.of(sample), cards + @fixed, left)
    if card is not none or sample.size < needed { return card }
    needed = sample.size + 1
  }
}

// A tile's fair share of a material is the stock divided by the number of tiles. Keeping all the
// tiles near their shares suits the shelf but crowds them, so this tries a ladder of allowances
// over the share, and returns the set whose closest two cards are farthest apart.
fn Search.best_set(self, offered: Pool, count: Size) -> List<Blend>? {
  var allowances: List<Int> = [0], allowance = 0
  while allowance < @promising.divisions {
    allowance += 1 + allowance / 3
    allowances.push(allowance)
  }

  portions = distinct_portions(@promising, allowances.map(over => @caps(over, count)))
  sets = parallel.map(portions, portion => @set_from(portion, offered, count))
  sets.filter_map(set => set).max_by(cards => spread.smallest_gap(cards, @fixed))
}

// Each rung includes the one before it, so portions of the same size are the same.
fn distinct_portions(blends: Region, ladder: [[Int; 4]]) -> List<Portion> {
  claim every portion in result { identical(portion.region, blends) }

  var portions = List<Portion>()
  for caps in ladder {
    portion = blends.at_most(caps)
    if portion.size > (portions.last()?.size else 0) { portions.push(portion) }
    if portion.size == blends.size { break }
  }

  portions
}

// `allowance` and the caps are in divisions of the grid.
fn Search.caps(self, allowance: Int, count: Size) -> [Int; 4] {
  by_slot(slot => {
    fair_share = @stock[slot] / count * @promising.divisions / @order.batch.steps
    min(fair_share + allowance, @order.batch.most_divisions(@stock[slot], @promising.divisions))
  })
}

// Returns none if no set of the portion's cards could do. The sample is freed before the search.
fn Search.pool_from(self, portion: Portion, count: Size) -> Pool? {
  proved require portion.region.is_promising(@order.targets)

  sample = @sampler().sample(portion, count).cards
  if sample.size < count { return none }
  for slot in 0..4 {
    if sample.all(card => card[slot] * count > @stock[slot]) { return none }
  }

  Pool.of(sample)
}

fn Search.set_from(self, portion: Portion, offered: Pool, count: Size) -> List<Blend>? {
  proved require portion.region.is_promising(@order.targets)

  thrifty = try @pool_from(portion, count)
  var cards = spread.scatter(thrifty, count, @fixed)
  if cards.size < count { return none }  // The rest are fired tiles, to the nearest step.
  thrift.settle(thrifty, edit cards, @stock)
  if not @can_afford(cards) { return none }
  spread.push_apart([thrifty, offered], edit cards, @stock, fixed: @fixed)
  cards
}
