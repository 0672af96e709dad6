// Brings a set of cards within the stock.
import ./chemistry { Blend }
import ./pool { Cards, Pool, Weights, blend_of, weights_in, weights_of }
import ./spread { Stock }
import ./vector { lanes, lanes_where }

// Swaps cards for ones that overdraw the stock less, until they fit or no single swap helps.
pub fn settle(offered: Pool, edit cards: List<Blend>, stock: Stock) {
  var left = spread.left_after(stock, cards), chosen = Set.of(cards.map(weights_of))
  loop {
    before = left
    for edit card in cards {
      owed = overdraft(slot => -F64(left[slot]))
      if owed == 0.0 { return }

      for slot in 0..4 { left[slot] += card[slot] }
      if thriftiest(offered, chosen, left, owed) is some(other) {
        _ = chosen.swap_remove(weights_of(card))
        _ = chosen.add(other)
        card = blend_of(other)
      }

      for slot in 0..4 { left[slot] -= card[slot] }
    }

    if left == before { return }
  }
}

// Until a card is found, `overdraft` is the one to beat, and `rank` is too low to lose a tie.
data Best { overdraft: F64, rank: i32 = -1, card: Weights? = none }

// Of the cards that aren't chosen, finds the one with the least overdraft, if it's under `to_beat`.
simd fn thriftiest(offered: Pool, chosen: Set<Weights>, left: Stock, to_beat: F64) -> Weights? {
  var best = Best { overdraft: to_beat }
  for row, boxes in offered.boxes {
    limits = overdrafts(boxes.lows, left)
    var hopeful = lanes_where(k => limits[k] <= best.overdraft)
    while hopeful != 0 {
      cell = row * lanes + hopeful.trailing_zeros()
      if cell >= offered.cells() { break }
      (start, end) = offered.groups_in(cell)
      for group in offered.groups[start..end] { best.consider(group, chosen, left) }
      hopeful &= (hopeful - 1) & lanes_where(k => limits[k] <= best.overdraft)
    }
  }

  best.card
}

inline fn Best.consider(edit self, group: pool.Group, chosen: Set<Weights>, left: Stock) {
  owed = overdrafts(group.cards, left)
  var untried = u16.max_value()
  loop {
    untried &= lanes_where(
      k => (owed[k] < @overdraft) | ((owed[k] == @overdraft) & (group.ranks[k] < @rank))
    )
    if untried == 0 { return }

    lane = untried.trailing_zeros()
    untried &= untried - 1
    card = weights_in(group.cards, lane)
    if not chosen.has(card) {
      self = Best { overdraft: owed[lane], rank: group.ranks[lane], card }
    }
  }
}

inline fn overdrafts(cards: Cards, left: Stock) -> [F64; lanes] {
  var owed = [0.0; lanes]
  for k in 0..lanes {
    owed[k] = overdraft(slot => F64(cards[slot][k]) - F64(left[slot]))
  }

  owed
}

// How far a card goes past what's left. Squaring it lets a swap trade a large debt in one material
// for a small one in another, which a later swap can clear.
inline fn overdraft(excess: fn(Int) -> F64) -> F64 {
  var total = 0.0
  for slot in 0..4 {
    debt = if excess(slot) > 0.0 { excess(slot) } else { 0.0 }
    total += debt * debt
  }

  total
}
