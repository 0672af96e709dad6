// Chooses cards that are far apart, by the straight-line distance between their four weights.
import ./chemistry { Blend }
import ./vector { lanes, lesser }

// How many steps of each material may be used.
pub type Stock = [Int; 4]

// Cards to choose from, with a list for each material so that vector loops can read them. The last
// card is repeated to fill the last vector.
pub type Pool { weights: [List<i32>; 4] }

pub fn Pool.of(cards: [Blend]) -> Pool {
  var weights = [List<i32>(), List<i32>(), List<i32>(), List<i32>()]
  for at in 0..cards.size.round_up(lanes) {
    card = cards[min(at, cards.size - 1)]
    for slot in 0..4 { weights[slot].push(i32(card[slot])) }
  }

  Pool { weights }
}

fn Pool.size(self) -> Size { @weights[0].size }

fn Pool.card(self, at: Int) -> Blend {
  [@weights[0][at], @weights[1][at], @weights[2][at], @weights[3][at]]
}

// What is left of the stock after these cards. It's negative for a material that they overdraw.
pub fn left_after(stock: Stock, cards: [Blend]) -> Stock {
  var left = stock
  for card in cards {
    for slot in 0..4 { left[slot] -= card[slot] }
  }

  left
}

// Takes cards one at a time, each as far as can be from those before it, with no thought for the
// stock. It returns fewer than `count` only if the pool runs out.
pub fn Pool.scatter(self, count: Size) -> List<Blend> {
  var cards = List<Blend>(), gaps = List.filled(@size(), F32.infinity())
  while cards.size < count {
    at = widest_gap(self, gaps, [Int.max_value(); 4], 0) else break
    cards.push(@card(at))
    narrow(self, edit gaps, @card(at))
  }

  cards
}

// Later rounds gain next to nothing.
const max_rounds = 12

// Moves each card in turn to where it's farthest from the others, as far as the stock allows. The
// two closest cards never get closer.
pub fn Pool.push_apart(self, edit cards: List<Blend>, stock: Stock) {
  if cards.size < 2 { return }
  for _ in 0..max_rounds {
    before = copy cards
    @move_each(edit cards, 0, cards.size, List.filled(@size(), F32.infinity()), stock)
    if cards == before { return }
  }
}

// Moves cards[start..end], given the gaps that all the other cards leave. Halving the range finds
// the gaps around each of n cards in n log n sweeps of the pool, instead of n².
fn Pool.move_each(
  self,
  edit cards: List<Blend>,
  start: Size,
  end: Size,
  take gaps: List<F32>,
  stock: Stock,
) {
  if end - start == 1 {
    @move(edit cards, start, gaps, stock)
    return
  }

  middle = (start + end) / 2
  var around_first = copy gaps, around_second = gaps
  for card in cards[middle..end] { narrow(self, edit around_first, card) }
  @move_each(edit cards, start, middle, around_first, stock)
  for card in cards[start..middle] { narrow(self, edit around_second, card) }
  @move_each(edit cards, middle, end, around_second, stock)
}

fn Pool.move(self, edit cards: List<Blend>, moved: Size, gaps: [F32], stock: Stock) {
  var spare = left_after(stock, cards), gap_now = F32.infinity()
  for slot in 0..4 { spare[slot] += cards[moved][slot] }
  for at, other in cards {
    if at != moved { gap_now = lesser(gap(cards[moved], other), gap_now) }
  }

  if widest_gap(self, gaps, spare, gap_now) is some(at) { cards[moved] = @card(at) }
}

// The gap between the two closest cards, which is infinite if there aren't two.
pub fn smallest_gap(cards: [Blend]) -> F32 {
  var smallest = F32.infinity()
  for at, card in cards {
    for other in cards[..at] { smallest = lesser(gap(card, other), smallest) }
  }

  smallest
}

// The square of the distance between two cards.
fn gap(card: Blend, other: Blend) -> F32 {
  squared(
    F32(card[0] - other[0]),
    F32(card[1] - other[1]),
    F32(card[2] - other[2]),
    F32(card[3] - other[3]),
  )
}

inline fn squared(a: F32, b: F32, c: F32, d: F32) -> F32 { a * a + b * b + c * c + d * d }

// `gaps` has the gap from each of the pool's cards to the nearest chosen one. This adds a choice.
simd fn narrow(pool: Pool, edit gaps: [F32], chosen: Blend) {
  a = pool.weights[0][..gaps.size]
  b = pool.weights[1][..gaps.size]
  c = pool.weights[2][..gaps.size]
  d = pool.weights[3][..gaps.size]
  for at in 0..gaps.size {
    // Weights aren't negative, so these can't wrap, and `-%` spares the vector loop a guard.
    to_chosen = squared(
      F32(a[at] -% i32(chosen[0])),
      F32(b[at] -% i32(chosen[1])),
      F32(c[at] -% i32(chosen[2])),
      F32(d[at] -% i32(chosen[3])),
    )
    gaps[at] = lesser(to_chosen, gaps[at])
  }
}

// Finds the card with the widest gap, of those that `spare` can pay for, if it's over `to_beat`.
simd fn widest_gap(pool: Pool, gaps: [F32], spare: Stock, to_beat: F32) -> Int? {
  var caps = [i32(0); 4]
  for slot in 0..4 { caps[slot] = i32(min(spare[slot], Int(i32.max_value()))) }

  var widest = to_beat, found: Int? = none
  for start in 0..gaps.size by lanes {
    a = pool.weights[0][start..start + lanes]
    b = pool.weights[1][start..start + lanes]
    c = pool.weights[2][start..start + lanes]
    d = pool.weights[3][start..start + lanes]
    block = gaps[start..start + lanes]
    var wider: u32 = 0
    for k in 0..lanes {
      is_affordable = (a[k] <= caps[0]) & (b[k] <= caps[1]) & (c[k] <= caps[2]) & (d[k] <= caps[3])
      wider |= if is_affordable & (block[k] > widest) { u32(1) << k } else { 0 }
    }

    while wider != 0 {
      k = wider.trailing_zeros()
      if block[k] > widest { (widest, found) = (block[k], start + k) }
      wider &= wider - 1
    }
  }

  found
}
