// Shares a tight shelf out among the tiles, when the best-spread cards would overdraw it.
import parallel
import ./chemistry { Blend }
import ./materials { by_slot }
import ./pool { Pool }
import ./region { Portion, Region }
import ./sampling { Sampler }
import ./spread { Stock }
import ./thrift
import ./zone { BlendZone, Zone, on_grid }

// Returns as many cards as it can fit on the shelf of the sampler's order, up to `count`. `offered`
// is a sample of all the promising blends' cards.
pub fn share_out(sampler: Sampler, promising: Region, offered: Pool, count: Size) -> List<Blend> {
  proved require promising.is_promising(sampler.order.targets)

  (stock, fired) = (sampler.order.stock(), sampler.order.fired_in_steps())
  stored = promising.store()
  rationer = Rationer { sampler, promising: stored, offered, stock, fired }

  var best = List<Blend>(), too_many = count + 1, tried = count
  while tried > best.size {
    if rationer.best_set(tried) is some(cards) { best = cards } else { too_many = tried }
    tried = (best.size + too_many) / 2
  }

  // `best_set` can miss a set that fits, even one that is just these cards and another.
  while best.size < count { best.push(rationer.spare_card(best) else break) }

  best
}

type Rationer {
  sampler: Sampler,
  promising: read Region,
  offered: read Pool,
  stock: Stock,
  fired: [Blend],
}
  claim @promising.is_promising(@sampler.order.targets)

// A tile's fair share of a material is the stock divided by the number of tiles. Keeping all the
// tiles near their shares suits the shelf but crowds them, so this tries a ladder of allowances
// over the share, and returns the set whose closest two cards are farthest apart.
fn Rationer.best_set(self, count: Size) -> List<Blend>? {
  var allowances: List<Int> = [0], allowance = 0
  while allowance < @promising.divisions {
    allowance += 1 + allowance / 3
    allowances.push(allowance)
  }

  portions = distinct_portions(@promising, allowances.map(over => @near_fair_shares(over, count)))
  sets = parallel.map(portions, portion => @set_from(portion, count))
  sets.filter_map(set => set).max_by(cards => spread.smallest_gap(cards, @fired))
}

// Each rung includes the one before it, so portions of the same size are the same.
fn distinct_portions(blends: Region, ladder: [BlendZone]) -> List<Portion> {
  claim every portion in result { identical(portion.region, blends) }

  var portions = List<Portion>()
  for box in ladder {
    portion = blends.within(box)
    if portion.size > (portions.last()?.size else 0) { portions.push(portion) }
    if portion.size == blends.size { break }
  }

  portions
}

// The blends that are at most `allowance` divisions over a fair share of each material.
fn Rationer.near_fair_shares(self, allowance: Int, count: Size) -> BlendZone {
  (divisions, steps) = (@promising.divisions, @sampler.order.batch.steps)
  highs = by_slot(slot => @stock[slot] / count * divisions / steps + allowance)
  @may_fit(@stock).overlap(Zone.up_to(highs))
}

// The blends whose cards may take no more than this.
fn Rationer.may_fit(self, stock: Stock) -> BlendZone {
  on_grid(Zone.up_to(stock), @sampler.order.batch, @promising.divisions)
}

// Returns none if no set of the portion's cards could do. The sample is freed before the search.
fn Rationer.pool_from(self, portion: Portion, count: Size) -> Pool? {
  proved require portion.region.is_promising(@sampler.order.targets)

  sample = @sampler.sample(portion, count).cards
  if sample.size < count { return none }
  for slot in 0..4 {
    if sample.all(card => card[slot] * count > @stock[slot]) { return none }
  }

  Pool.of(sample)
}

fn Rationer.set_from(self, portion: Portion, count: Size) -> List<Blend>? {
  proved require portion.region.is_promising(@sampler.order.targets)

  thrifty = try @pool_from(portion, count)
  var cards = spread.scatter(thrifty, count, @fired)
  if cards.size < count { return none }  // The rest are fired tiles, to the nearest step.
  thrift.settle(thrifty, edit cards, @stock)
  if not spread.can_afford(@stock, cards) { return none }
  spread.push_apart([thrifty, @offered], edit cards, @stock, fixed: @fired)
  cards
}

// Returns another card, far from these, unless none that the sampler finds fits in what they leave
// of the stock.
fn Rationer.spare_card(self, cards: [Blend]) -> Blend? {
  left = spread.left_after(@stock, cards)
  portion = @promising.within(@may_fit(left))

  var needed = cards.size + 1
  loop {
    sample = @sampler.sample(portion, needed).cards
    card = spread.farthest_within(Pool.of(sample), cards + @fired, left)
    if card is not none or sample.size < needed { return card }
    needed = sample.size + 1
  }
}
