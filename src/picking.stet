// Picks the tiles from the promising region. This is a search, and it only proposes: each card
// still has to be accepted by the Tray.
import parallel
import ./chemistry { Blend }
import ./materials { by_slot }
import ./pool { Pool, weights_of }
import ./region { Portion, Region }
import ./spread { Stock }
import ./tray { Order, Tray }

// Why there are fewer cards than tiles.
pub type Shortfall = no_blends | few_cards | low_shelf

pub data Choice { tray: Tray, shortfall: Shortfall? }

// A larger sample is slower, and hardly spreads thirty tiles any better.
pub const usual_sample_size = 16_384

// The cards come in order of their weights, so that neighboring tiles are easy to compare.
pub fn choose(order: Order, promising: Region, sample_size: Size = usual_sample_size) -> Choice {
  stock = by_slot(slot => Int(order.batch.steps_in(order.shelf[slot])))
  search = Search { order, promising, stock, sample_size }

  most = min(order.tiles, stock.sum() / order.batch.steps)

  // Asking for one more shows whether it's the cards that run out, or the shelf.
  offered = search.cards_in(promising.all(), most + 1)
  count = min(most, offered.size)

  var tray = Tray(order)
  for card in search.pick(offered, count).sorted() {
    if not tray.add(card) { panic("the search proposed a card that breaks a rule") }
  }

  shortfall: Shortfall? = if tray.cards.size == order.tiles {
    none
  } else if promising.size == 0 {
    :no_blends
  } else if tray.cards.size == offered.size {
    :few_cards
  } else {
    :low_shelf
  }

  Choice { tray, shortfall }
}

type Search { order: read Order, promising: read Region, stock: Stock, sample_size: Size }

// Rounds a sample of the portion to cards. There are at least `needed`, if the portion has them.
simd fn Search.cards_in(self, portion: Portion, needed: Int) -> List<Blend> {
  size = portion.size
  var tried = max(@sample_size, 4 * min(needed, size))
  loop {
    var cards = Set<Blend>()
    portion.sample(tried, blend => {
      if @order.batch.card_for(blend, @promising.divisions, @order.targets) is some(card) {
        _ = cards.add(card)
      }
    })

    if cards.size >= needed or tried >= size { return cards.keys() }
    tried *= 4
  }
}

fn Search.can_afford(self, cards: [Blend]) -> Bool {
  spread.left_after(@stock, cards).all(left => left >= 0)
}

fn Search.pick(self, offered: [Blend], count: Size) -> List<Blend> {
  everywhere = Pool.of(offered.map(weights_of))
  var cards = spread.scatter(everywhere, count)
  if not @can_afford(cards) {
    stored = @promising.store()
    return Search { ..self, promising: stored }.pick_thriftily(everywhere, count)
  }

  spread.push_apart([everywhere], edit cards, @stock)
  cards
}

// Returns as many cards as it can fit on the shelf, up to `count`.
fn Search.pick_thriftily(self, offered: Pool, count: Size) -> List<Blend> {
  var best = List<Blend>(), too_many = count + 1, tried = count
  while tried > best.size {
    if @best_set(offered, tried) is some(cards) { best = cards } else { too_many = tried }
    tried = (best.size + too_many) / 2
  }

  best
}

// A tile's fair share of a material is the stock divided by the number of tiles. Keeping all the
// tiles near their shares suits the shelf but crowds them, so this tries a ladder of allowances
// over the share, and returns the set whose closest two cards are farthest apart.
fn Search.best_set(self, offered: Pool, count: Size) -> List<Blend>? {
  var allowances: List<Int> = [0], allowance = 0
  while allowance < @promising.divisions {
    allowance += 1 + allowance / 3
    allowances.push(allowance)
  }

  sets = parallel.map(allowances, over => @set_within(over, offered, count))
  sets.filter_map(set => set).max_by(cards => spread.smallest_gap(cards))
}

// `allowance` is in divisions of the grid.
fn Search.set_within(self, allowance: Int, offered: Pool, count: Size) -> List<Blend>? {
  caps = by_slot(slot => {
    fair_share = @in_divisions(@stock[slot] / count)
    min(fair_share + allowance, @in_divisions(@stock[slot]))
  })

  thrifty = @cards_in(@promising.at_most(caps), count)
  if thrifty.size < count { return none }
  for slot in 0..4 {
    if thrifty.all(card => card[slot] * count > @stock[slot]) { return none }
  }

  nearby = Pool.of(thrifty.map(weights_of))
  var cards = spread.scatter(nearby, count)
  @settle(edit cards, thrifty)
  if not @can_afford(cards) { return none }
  spread.push_apart([nearby, offered], edit cards, @stock)
  cards
}

// This rounds down, so a blend that's within the result is within `steps` however it's rounded.
fn Search.in_divisions(self, steps: Int) -> Int {
  steps * @promising.divisions / @order.batch.steps
}

// Swaps cards for ones that overdraw the shelf less, until they fit or no single swap helps.
fn Search.settle(self, edit cards: List<Blend>, offered: [Blend]) {
  var left = spread.left_after(@stock, cards), chosen = Set.of(cards)
  loop {
    before = left
    for edit card in cards {
      var least = overdraft(left, [0; 4])
      if least == 0.0 { return }

      for slot in 0..4 { left[slot] += card[slot] }
      _ = chosen.swap_remove(card)
      for other in offered {
        if overdraft(left, other) < least and not chosen.has(other) {
          (least, card) = (overdraft(left, other), other)
        }
      }

      _ = chosen.add(card)
      for slot in 0..4 { left[slot] -= card[slot] }
    }

    if left == before { return }
  }
}

// How far the card goes past what's left. Squaring it lets a swap trade a large debt in one
// material for a small one in another, which a later swap can clear.
fn overdraft(left: Stock, card: Blend) -> F64 {
  var total = 0.0
  for slot in 0..4 {
    debt = F64(max(card[slot] - left[slot], 0))
    total += debt * debt
  }

  total
}
