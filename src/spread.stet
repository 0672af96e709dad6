// Chooses cards that are far apart, by the straight-line distance between their four weights. A gap
// is the square of that distance.
import ./chemistry { Blend }
import ./pool { Boxes, Cards, Pool, Weights, blend_of, weights_in, weights_of }
import ./vector { Lanes, greater, greatest, lanes, lanes_where, lesser }
import ./materials

// How many steps of each material may be used.
pub type Stock = [Int; 4]

// What is left of the stock after these cards. It's negative for a material that they overdraw.
pub fn left_after(stock: Stock, cards: [Blend]) -> Stock {
  var left = stock
  for card in cards {
    for slot in 0..4 { left[slot] -= card[slot] }
  }

  left
}

// Takes cards one at a time, each as far as can be from those before it, with no thought for the
// stock. It returns fewer than `count` only if the pool runs out.
pub fn scatter(offered: Pool, count: Size) -> List<Blend> {
  var chosen = Chosen {}, scout = Scout(offered)
  while chosen.cards.size < count {
    card = scout.widest(chosen, none, [i32.max_value(); 4], 0).card else break
    chosen.push(card)
    scout.note_arrival(card)
  }

  chosen.cards.map(blend_of)
}

// Later rounds gain next to nothing.
const max_rounds = 12

// Moves each card in turn to where it's farthest from the others, as far as the stock allows. The
// two closest cards never get closer. An earlier pool wins a tie.
pub fn push_apart(pools: [read Pool], edit cards: List<Blend>, stock: Stock) {
  if cards.size < 2 { return }
  var chosen = Chosen.of(cards), scouts = pools.map(offered => Scout(offered))
  for edit scout in scouts {
    for card in chosen.cards { scout.note_arrival(card) }
  }

  var left = left_after(stock, cards), unmoved = 0
  for turn in 0..max_rounds * cards.size {
    if unmoved == cards.size { return }
    unmoved += 1

    moved = turn % cards.size
    from = chosen.cards[moved]
    caps = materials.by_slot(slot => i32(min(left[slot] + from[slot], Int(i32.max_value()))))
    var best = Best { gap: chosen.gap_around(moved) }
    for edit scout in scouts {
      found = scout.widest(chosen, moved, caps, best.gap)
      if found.card is not none { best = found }
    }

    to = best.card else continue
    for slot in 0..4 { left[slot] += Int(from[slot]) - Int(to[slot]) }
    for edit scout in scouts {
      scout.note_departure(from)
      scout.note_arrival(to)
    }

    chosen.put(moved, to)
    (cards[moved], unmoved) = (blend_of(to), 1)
  }
}

// The gap between the two closest cards, which is infinite if there aren't two.
pub fn smallest_gap(cards: [Blend]) -> F32 {
  chosen = Chosen.of(cards)
  var smallest = F32.infinity()
  for at in 0..cards.size { smallest = lesser(chosen.gap_around(at), smallest) }
  smallest
}

// The cards so far, both one by one and in vectors.
type Chosen { cards: List<Weights> = [], rows: List<Cards> = [] }

fn Chosen.of(cards: [Blend]) -> Chosen {
  var chosen = Chosen {}
  for card in cards { chosen.push(weights_of(card)) }
  chosen
}

fn Chosen.push(edit self, card: Weights) {
  if @cards.size % lanes == 0 { @rows.push([[0; lanes]; 4]) }
  @cards.push(card)
  @put(@cards.size - 1, card)
}

fn Chosen.put(edit self, at: Int, card: Weights) {
  @cards[at] = card
  for slot in 0..4 { @rows[at / lanes][slot][at % lanes] = card[slot] }
}

// Has a bit for each of the row's lanes that has a card, other than the one at `skipped`.
inline fn Chosen.others_in(self, row: Int, skipped: Int?) -> u16 {
  var others = u16((1 << min(@cards.size - row * lanes, lanes)) - 1)
  if skipped is some(at) and at / lanes == row { others ^= u16(1) << (at % lanes) }
  others
}

// The gap from this card to the nearest other one.
simd fn Chosen.gap_around(self, at: Int) -> F32 {
  var nearest = [F32.infinity(); lanes]
  for row, cards in @rows {
    (gaps, others) = (gaps_to(cards, @cards[at]), @others_in(row, at))
    for k in 0..lanes {
      nearest[k] = if ((others >> k) & 1) != 0 { lesser(gaps[k], nearest[k]) } else { nearest[k] }
    }
  }

  vector.least(nearest)
}

// Searches a pool. For each cell it keeps two limits: no card in it has a wider gap to the nearest
// chosen card than `nearest`, nor to the next nearest than `runner_up`. Looking at a cell makes its
// limits tight, and they stay so until a chosen card comes or goes nearby.
type Scout {
  pool: read Pool,
  nearest: List<Lanes>,
  runner_up: List<Lanes>,
  neighbors: List<Weights> = [],  // scratch space
}

fn Scout.new(offered: Pool) -> Scout {
  var limits = List<Lanes>.filled(offered.boxes.size, [-F32.infinity(); lanes])
  for cell in 0..offered.cells() { limits[cell / lanes][cell % lanes] = F32.infinity() }
  Scout { pool: offered, nearest: limits, runner_up: limits }
}

simd fn Scout.note_arrival(edit self, card: Weights) {
  for row, boxes in @pool.boxes {
    far = farthest_gaps(boxes, card)
    edit nearest = @nearest[row]
    edit runner_up = @runner_up[row]
    for k in 0..lanes {
      runner_up[k] = lesser(greater(far[k], nearest[k]), runner_up[k])
      nearest[k] = lesser(far[k], nearest[k])
    }
  }
}

simd fn Scout.note_departure(edit self, card: Weights) {
  for row, boxes in @pool.boxes {
    near = nearest_gaps(boxes, card)
    edit nearest = @nearest[row]
    edit runner_up = @runner_up[row]
    for k in 0..lanes {
      nearest[k] = if near[k] <= nearest[k] { runner_up[k] } else { nearest[k] }
      runner_up[k] = if near[k] <= runner_up[k] { F32.infinity() } else { runner_up[k] }
    }
  }
}

// Until a card is found, `gap` is the one to beat, and `rank` is too low to lose a tie.
data Best { gap: F32, rank: i32 = -1, card: Weights? = none }

// Of the cards within the caps, finds the one with the widest gap to the chosen cards other than
// `moved`, if that's over `to_beat`.
simd fn Scout.widest(edit self, chosen: Chosen, moved: Int?, caps: Weights, to_beat: F32) -> Best {
  var best = Best { gap: to_beat }
  for row, boxes in @pool.boxes {
    var limits = copy @nearest[row]
    if moved is some(at) {
      near = nearest_gaps(boxes, chosen.cards[at])
      runner_up = @runner_up[row]
      for k in 0..lanes {
        limits[k] = if near[k] <= limits[k] { runner_up[k] } else { limits[k] }
      }
    }

    var hopeful = lanes_where(k => is_within(boxes.lows, k, caps) & (limits[k] >= best.gap))
    while hopeful != 0 {
      @look_at(row * lanes + hopeful.trailing_zeros(), chosen, moved, caps, edit best)
      hopeful &= (hopeful - 1) & lanes_where(k => limits[k] >= best.gap)
    }
  }

  best
}

inline fn Scout.look_at(
  edit self,
  cell: Int,
  chosen: Chosen,
  moved: Int?,
  caps: Weights,
  edit best: Best,
) {
  (row, lane) = (cell / lanes, cell % lanes)
  (low, high) = (weights_in(@pool.boxes[row].lows, lane), weights_in(@pool.boxes[row].highs, lane))
  reach = @runner_up[row][lane]
  @neighbors.clear()
  for at, cards in chosen.rows {
    near = gaps_by((slot, k) => outside(cards[slot][k], low[slot], high[slot]))
    var found = lanes_where(k => near[k] <= reach) & chosen.others_in(at, moved)
    while found != 0 {
      @neighbors.push(chosen.cards[at * lanes + found.trailing_zeros()])
      found &= found - 1
    }
  }

  var limits = TwoNearest { nearest: [0; lanes], runner_up: [0; lanes] }
  for group in @pool.groups_in(cell) {
    var two = TwoNearest {}
    for neighbor in @neighbors { two.include(gaps_to(group.cards, neighbor)) }
    best.consider(group, two.nearest, caps)
    if moved is some(at) { two.include(gaps_to(group.cards, chosen.cards[at])) }
    for k in 0..lanes {
      limits.nearest[k] = greater(two.nearest[k], limits.nearest[k])
      limits.runner_up[k] = greater(two.runner_up[k], limits.runner_up[k])
    }
  }

  @nearest[row][lane] = greatest(limits.nearest)
  @runner_up[row][lane] = greatest(limits.runner_up)
}

data TwoNearest {
  nearest: Lanes = [F32.infinity(); lanes],
  runner_up: Lanes = [F32.infinity(); lanes],
}

inline fn TwoNearest.include(edit self, gaps: Lanes) {
  for k in 0..lanes {
    @runner_up[k] = lesser(greater(gaps[k], @nearest[k]), @runner_up[k])
    @nearest[k] = lesser(gaps[k], @nearest[k])
  }
}

inline fn Best.consider(edit self, group: pool.Group, gaps: Lanes, caps: Weights) {
  var allowed = gaps
  for k in 0..lanes {
    allowed[k] = if is_within(group.cards, k, caps) { gaps[k] } else { -1.0 }
  }

  if lanes_where(k => allowed[k] >= @gap) == 0 { return }

  gap = greatest(allowed)
  lane = lanes_where(k => allowed[k] == gap).trailing_zeros()
  if gap > @gap or group.ranks[lane] < @rank {
    self = Best { gap, rank: group.ranks[lane], card: weights_in(group.cards, lane) }
  }
}

inline fn is_within(cards: Cards, k: Int, caps: Weights) -> Bool {
  (cards[0][k] <= caps[0])
    & (cards[1][k] <= caps[1])
    & (cards[2][k] <= caps[2])
    & (cards[3][k] <= caps[3])
}

// Every gap is summed here, in the same order, so rounding can't take a card's past its box's.
// Weights aren't negative, so their differences can't wrap, and `-%` only spares a guard.
inline fn gaps_by(apart: fn(Int, Int) -> i32) -> Lanes {
  var gaps = [F32(0); lanes]
  for k in 0..lanes {
    (a, b, c, d) = (F32(apart(0, k)), F32(apart(1, k)), F32(apart(2, k)), F32(apart(3, k)))
    gaps[k] = a * a + b * b + c * c + d * d
  }

  gaps
}

inline fn gaps_to(cards: Cards, card: Weights) -> Lanes {
  gaps_by((slot, k) => cards[slot][k] -% card[slot])
}

inline fn nearest_gaps(boxes: Boxes, card: Weights) -> Lanes {
  gaps_by((slot, k) => outside(card[slot], boxes.lows[slot][k], boxes.highs[slot][k]))
}

inline fn farthest_gaps(boxes: Boxes, card: Weights) -> Lanes {
  gaps_by((slot, k) => max(card[slot] -% boxes.lows[slot][k], boxes.highs[slot][k] -% card[slot]))
}

inline fn outside(weight: i32, low: i32, high: i32) -> i32 { weight -% min(max(weight, low), high) }
