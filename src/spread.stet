// Chooses cards that are far apart, by the straight-line distance between their four weights. A gap
// is the square of that distance. `fixed` recipes are kept away from as the cards are, but they
// never move, and take nothing from the stock.
import ./chemistry { Blend }
import ./pool { Boxes, Cards, Pool, Weights, blend_of, weights_in, weights_of }
import ./vector { Lanes, greater, greatest, lanes, lanes_where, lesser }
import ./materials

// How many steps of each material may be used.
pub type Stock = [Int; 4]

// What is left of the stock after these cards. It's negative for a material that they overdraw.
pub fn left_after(stock: Stock, cards: [Blend]) -> Stock {
  var left = stock
  for card in cards {
    for slot in 0..4 { left[slot] -= card[slot] }
  }

  left
}

pub fn can_afford(stock: Stock, cards: [Blend]) -> Bool {
  left_after(stock, cards).all(left => left >= 0)
}

// Takes cards one at a time, each as far as can be from those before it, with no thought for the
// stock. It returns fewer than `count` only if the pool runs out.
pub fn scatter(offered: Pool, count: Size, fixed: [Blend] = []) -> List<Blend> {
  var chosen = Chosen.of(fixed), scout = Scout(offered)
  while chosen.cards.size - fixed.size < count {
    card = scout.widest(chosen, none, [i32.max_value(); 4], 0).card else break
    chosen.push(card)
    scout.note_move(none, card)
  }

  chosen.cards[fixed.size..].map(blend_of)
}

// Of the other cards that take no more than is `left`, finds the one that is farthest from these.
pub fn farthest_within(offered: Pool, cards: [Blend], left: Stock) -> Blend? {
  var scout = Scout(offered)
  caps = materials.by_slot(slot => i32(left[slot]))
  scout.widest(Chosen.of(cards), none, caps, 0).card.map(blend_of)
}

// Later rounds gain next to nothing.
const max_rounds = 12

// Moves each card in turn to where it's farthest from the others, as far as the stock allows. The
// two closest cards never get closer. An earlier pool wins a tie. A card only moves to where it
// differs from each of the others by `apart` steps in some material.
pub fn push_apart(
  pools: [read Pool],
  edit cards: List<Blend>,
  stock: Stock,
  apart: i32 = 1,
  fixed: [Blend] = [],
) {
  if cards.size + fixed.size < 2 { return }
  var chosen = Chosen.of(cards + fixed), scouts = pools.map(offered => Scout(offered, apart))
  var left = left_after(stock, cards), unmoved = 0
  for turn in 0..max_rounds * cards.size {
    if unmoved == cards.size { return }
    unmoved += 1

    moved = turn % cards.size
    from = chosen.cards[moved]
    caps = materials.by_slot(slot => i32(min(left[slot] + from[slot], Int(i32.max_value()))))
    var best = Best { gap: chosen.gap_around(moved) }
    for edit scout in scouts {
      found = scout.widest(chosen, moved, caps, best.gap)
      if found.card is not none { best = found }
    }

    to = best.card else continue
    for slot in 0..4 { left[slot] += Int(from[slot]) - Int(to[slot]) }
    for edit scout in scouts { scout.note_move(from, to) }
    chosen.put(moved, to)
    (cards[moved], unmoved) = (blend_of(to), 1)
  }
}

// The least gap from a card to another or to a fixed recipe, which is infinite if there is none.
pub fn smallest_gap(cards: [Blend], fixed: [Blend] = []) -> F32 {
  chosen = Chosen.of(cards + fixed)
  var smallest = F32.infinity()
  for at in 0..cards.size { smallest = lesser(chosen.gap_around(at), smallest) }
  smallest
}

// The cards so far, both one by one and in vectors.
type Chosen { cards: List<Weights> = [], rows: List<Cards> = [] }

fn Chosen.of(cards: [Blend]) -> Chosen {
  var chosen = Chosen {}
  for card in cards { chosen.push(weights_of(card)) }
  chosen
}

fn Chosen.push(edit self, card: Weights) {
  if @cards.size % lanes == 0 { @rows.push([[0; lanes]; 4]) }
  @cards.push(card)
  @put(@cards.size - 1, card)
}

fn Chosen.put(edit self, at: Int, card: Weights) {
  @cards[at] = card
  for slot in 0..4 { @rows[at / lanes][slot][at % lanes] = card[slot] }
}

// Has a bit for each of the row's lanes that has a card, other than the one at `skipped`.
inline fn Chosen.others_in(self, row: Int, skipped: Int?) -> u16 {
  var others = u16((1 << min(@cards.size - row * lanes, lanes)) - 1)
  if skipped is some(at) and at / lanes == row { others ^= u16(1) << (at % lanes) }
  others
}

// The gap from this card to the nearest other one.
simd fn Chosen.gap_around(self, at: Int) -> F32 {
  var nearest = [F32.infinity(); lanes]
  for row, cards in @rows {
    (gaps, others) = (gaps_to(cards, @cards[at]), @others_in(row, at))
    for k in 0..lanes {
      nearest[k] = if ((others >> k) & 1) != 0 { lesser(gaps[k], nearest[k]) } else { nearest[k] }
    }
  }

  vector.least(nearest)
}

// Searches a pool. For each of its cards it keeps limits on the gaps to the two nearest chosen
// cards, and for each cell the widest of those. Only a card whose limit could win is measured.
// A cell has no limits, and needs no upkeep, until the stock first allows one of its cards.
type Scout {
  pool: read Pool,
  apart: i32,
  by_group: List<Limits>,
  by_cell: List<Limits>,
  neighbors: List<Weights> = [],  // scratch space
}

// In each lane, some chosen card is within `nearest`, and another is within `runner_up`.
data Limits { nearest: Lanes, runner_up: Lanes }

inline fn Limits.all(gap: F32) -> Limits {
  Limits { nearest: [gap; lanes], runner_up: [gap; lanes] }
}

// Takes in a card that is this far away.
inline fn Limits.add(edit self, gaps: Lanes) {
  for k in 0..lanes {
    @runner_up[k] = lesser(greater(gaps[k], @nearest[k]), @runner_up[k])
    @nearest[k] = lesser(gaps[k], @nearest[k])
  }
}

// Stops counting on a card that is at least this far away.
inline fn Limits.remove(edit self, gaps: Lanes) {
  for k in 0..lanes {
    @nearest[k] = if gaps[k] <= @nearest[k] { @runner_up[k] } else { @nearest[k] }
    @runner_up[k] = if gaps[k] <= @runner_up[k] { F32.infinity() } else { @runner_up[k] }
  }
}

inline fn Limits.widen(edit self, other: Limits) {
  for k in 0..lanes {
    @nearest[k] = greater(other.nearest[k], @nearest[k])
    @runner_up[k] = greater(other.runner_up[k], @runner_up[k])
  }
}

fn Scout.new(offered: Pool, apart: i32 = 1) -> Scout {
  var scout = Scout {
    pool: offered,
    apart,
    by_group: List.filled(offered.groups.size, Limits.all(F32.infinity())),
    by_cell: List.filled(offered.boxes.size, Limits.all(-F32.infinity())),
  }

  for cell in 0..offered.cells() { scout.limit_cell(cell, Limits.all(F32.infinity())) }
  scout
}

inline fn Scout.limit_cell(edit self, cell: Int, widest: Limits) {
  @by_cell[cell / lanes].nearest[cell % lanes] = greatest(widest.nearest)
  @by_cell[cell / lanes].runner_up[cell % lanes] = greatest(widest.runner_up)
}

// Notes that a card was chosen at `to`, in place of the one at `from` if there was one.
simd fn Scout.note_move(edit self, from: Weights?, to: Weights) {
  for row, boxes in @pool.boxes {
    near_from = if from is some(card) { nearest_gaps(boxes, card) } else { [F32.nan(); lanes] }
    near_to = nearest_gaps(boxes, to)
    Limits { nearest, runner_up } = @by_cell[row]
    var affected = lanes_where(
      k => (nearest[k] < F32.infinity())
        & ((near_to[k] <= nearest[k]) | (near_from[k] <= runner_up[k]))
    )

    while affected != 0 {
      cell = row * lanes + affected.trailing_zeros()
      affected &= affected - 1
      (start, end) = @pool.groups_in(cell)
      edit kept = @by_group[start..end]
      var widest = Limits.all(0)
      for at, group in @pool.groups[start..end] {
        var limits = kept[at]
        if from is some(card) { limits.remove(gaps_to(group.cards, card)) }
        limits.add(gaps_to(group.cards, to))
        widest.widen(limits)
        kept[at] = limits
      }

      @limit_cell(cell, widest)
    }
  }
}

// Until a card is found, `gap` is the least that would do.
data Best { gap: F32, rank: i32 = i32.max_value(), card: Weights? = none }

// Of the cards within the caps, finds the one with the widest gap to the chosen cards other than
// `moved`, if that's over `to_beat`.
simd fn Scout.widest(edit self, chosen: Chosen, moved: Int?, caps: Weights, to_beat: F32) -> Best {
  var best = Best { gap: to_beat.nextafter(F32.infinity()) }
  for row, boxes in @pool.boxes {
    var limits = copy @by_cell[row]
    if moved is some(at) { limits.remove(nearest_gaps(boxes, chosen.cards[at])) }
    var hopeful = lanes_where(k => is_within(boxes.lows, k, caps) & (limits.nearest[k] >= best.gap))
    while hopeful != 0 {
      @look_at(row * lanes + hopeful.trailing_zeros(), chosen, moved, caps, edit best)
      hopeful &= (hopeful - 1) & lanes_where(k => limits.nearest[k] >= best.gap)
    }
  }

  best
}

inline fn Scout.look_at(
  edit self,
  cell: Int,
  chosen: Chosen,
  moved: Int?,
  caps: Weights,
  edit best: Best,
) {
  (start, end) = @pool.groups_in(cell)
  is_new = @by_cell[cell / lanes].nearest[cell % lanes] == F32.infinity()
  var is_measured = false
  for at in start..end {
    group = @pool.groups[at]
    var limits = copy @by_group[at]
    own = if moved is some(card) {
      gaps_to(group.cards, chosen.cards[card])
    } else {
      [F32.infinity(); lanes]
    }

    limits.remove(own)
    hopeful = lanes_where(k => is_within(group.cards, k, caps) & (limits.nearest[k] >= best.gap))
    if hopeful == 0 and not is_new { continue }

    if not is_measured { @find_neighbors(cell, chosen, moved) }
    is_measured = true
    limits = Limits.all(F32.infinity())
    for neighbor in @neighbors { limits.add(gaps_to(group.cards, neighbor)) }
    best.consider(group, @unless_too_close(group.cards, limits.nearest), caps)
    limits.add(own)
    @by_group[at] = limits
  }

  if not is_measured { return }
  var widest = Limits.all(0)
  for limits in @by_group[start..end] { widest.widen(limits) }
  @limit_cell(cell, widest)
}

// A card that is too close to a neighbor counts as having no gap.
inline fn Scout.unless_too_close(self, cards: Cards, gaps: Lanes) -> Lanes {
  if @apart == 1 { return gaps }
  var kept = gaps
  for neighbor in @neighbors {
    for k in 0..lanes {
      var difference: u32 = 0
      for slot in 0..4 {
        difference = max(difference, (cards[slot][k] - neighbor[slot]).abs())
      }

      kept[k] = if difference < u32(@apart) { 0.0 } else { kept[k] }
    }
  }

  kept
}

// Lists the chosen cards, other than `moved`, that may be one of the two nearest to a cell's card,
// or too close to one.
inline fn Scout.find_neighbors(edit self, cell: Int, chosen: Chosen, moved: Int?) {
  (row, lane) = (cell / lanes, cell % lanes)
  (low, high) = (weights_in(@pool.boxes[row].lows, lane), weights_in(@pool.boxes[row].highs, lane))
  reach = greater(@by_cell[row].runner_up[lane], 4.0 * F32(@apart - 1) * F32(@apart - 1))
  @neighbors.clear()
  for at, cards in chosen.rows {
    near = gaps_by((slot, k) => outside(cards[slot][k], low[slot], high[slot]))
    var found = lanes_where(k => near[k] <= reach) & chosen.others_in(at, moved)
    while found != 0 {
      @neighbors.push(chosen.cards[at * lanes + found.trailing_zeros()])
      found &= found - 1
    }
  }
}

inline fn Best.consider(edit self, group: pool.Group, gaps: Lanes, caps: Weights) {
  var allowed = gaps
  for k in 0..lanes {
    allowed[k] = if is_within(group.cards, k, caps) { gaps[k] } else { -1.0 }
  }

  if lanes_where(k => allowed[k] >= @gap) == 0 { return }

  gap = greatest(allowed)
  lane = lanes_where(k => allowed[k] == gap).trailing_zeros()
  if gap > @gap or group.ranks[lane] < @rank {
    self = Best { gap, rank: group.ranks[lane], card: weights_in(group.cards, lane) }
  }
}

inline fn is_within(cards: Cards, k: Int, caps: Weights) -> Bool {
  (cards[0][k] <= caps[0])
    & (cards[1][k] <= caps[1])
    & (cards[2][k] <= caps[2])
    & (cards[3][k] <= caps[3])
}

// Every gap is summed here, in the same order, so rounding can't take a card's past its box's.
// Weights aren't negative, so their differences can't wrap, and `-%` only spares a guard.
inline fn gaps_by(apart: fn(Int, Int) -> i32) -> Lanes {
  var gaps = [F32(0); lanes]
  for k in 0..lanes {
    (a, b, c, d) = (F32(apart(0, k)), F32(apart(1, k)), F32(apart(2, k)), F32(apart(3, k)))
    gaps[k] = a * a + b * b + c * c + d * d
  }

  gaps
}

inline fn gaps_to(cards: Cards, card: Weights) -> Lanes {
  gaps_by((slot, k) => cards[slot][k] -% card[slot])
}

inline fn nearest_gaps(boxes: Boxes, card: Weights) -> Lanes {
  gaps_by((slot, k) => outside(card[slot], boxes.lows[slot][k], boxes.highs[slot][k]))
}

inline fn outside(weight: i32, low: i32, high: i32) -> i32 { weight -% min(max(weight, low), high) }
