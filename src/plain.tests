// The slow models that the tests of several modules share: of a measure's estimate, of sampling, of
// the search, and of the rules about fired tiles and traces. They're kept apart from the code that
// they check, however alike they look, so that one slip can't change both.
import random
import ./chemistry { Blend, Ratio }
import ./fired { Tile }
import ./fixtures { closest_pair, largest_difference, squared_distance }
import ./materials { by_slot }
import ./spread { Stock, left_after }
import ./tray { Order, Percent }

// A measure in floats, a blend at a time. Spans and the chart have to agree with it to the last
// bit.
pub fn plain_estimate(ratio: Ratio, blend: Blend) -> F32? {
  var above = F32(0), below = F32(0)
  for slot in 0..4 {
    above += F32(ratio.above[slot]) * F32(blend[slot])
    below += F32(ratio.below[slot]) * F32(blend[slot])
  }

  if below > 0.0 { above / below } else { none }
}

// One blend from each of `count` equal stretches.
pub fn plain_sample(blends: [Blend], count: Size) -> List<Blend> {
  stretches = min(count, blends.size)
  var rng = random.new(0), sample = List<Blend>()
  for stretch in 0..stretches {
    (start, end) = (blends.size * stretch / stretches, blends.size * (stretch + 1) / stretches)
    sample.push(blends[start + rng.below(end - start)])
  }

  sample
}

fn nearest(card: Blend, others: [Blend]) -> Int {
  others.map(other => squared_distance(card, other)).min() else Int.max_value()
}

// The first of the offered cards that is farthest from the others, if it's over `to_beat`.
fn farthest(offered: [Blend], others: [Blend], to_beat: Int) -> Blend? {
  widest = try offered.map(card => nearest(card, others)).max()
  offered.first_where(card => widest > to_beat and nearest(card, others) == widest)
}

pub fn plain_scatter(offered: [Blend], count: Size, fixed: [Blend] = []) -> List<Blend> {
  var cards = List<Blend>()
  while cards.size < count { cards.push(farthest(offered, cards + fixed, 0) else break) }
  cards
}

pub fn plain_push_apart(
  offered: [Blend],
  edit cards: List<Blend>,
  stock: Stock,
  apart: Int = 1,
  fixed: [Blend] = [],
) {
  if cards.size + fixed.size < 2 { return }
  for _ in 0..12 {
    for at in 0..cards.size {
      moved = cards.remove(at)
      affordable = offered.filter(card => left_after(stock, cards + [card]).all(left => left >= 0))
      others = cards + fixed
      allowed =
        affordable.filter(card => others.all(other => largest_difference(card, other) >= apart))
      better = farthest(allowed, others, nearest(moved, others))
      cards.insert(at, better else moved)
    }
  }
}

fn debt(stock: Stock, cards: [Blend]) -> Int {
  left_after(stock, cards).sum(left => min(left, 0).pow(2))
}

pub fn plain_settle(offered: [Blend], edit cards: List<Blend>, stock: Stock) {
  loop {
    before = copy cards
    for at in 0..cards.size {
      var card = cards.remove(at)
      for other in offered {
        if debt(stock, cards + [other]) < debt(stock, cards + [card]) and not cards.has(other) {
          card = other
        }
      }

      cards.insert(at, card)
    }

    if cards == before { return }
  }
}

// The fast search has to choose just the same cards, unless two of them are closer than the order
// allows. packing.tests has the plain way to pack them then.
pub data PlainSearch { order: Order, promising: List<Blend>, divisions: Int, sample_size: Size }

fn PlainSearch.stock(self) -> Stock {
  by_slot(slot => Int(@order.batch.steps_in(@order.shelf[slot])))
}

pub fn PlainSearch.cards(self) -> List<Blend> {
  most = min(@order.tiles, @stock().sum() / @order.batch.steps)
  offered = @cards_in(@promising, most + 1)
  count = min(most, offered.size)
  var cards = plain_scatter(offered, count)
  if debt(@stock(), cards) == 0 {
    plain_push_apart(offered, edit cards, @stock())
    return cards.sorted()
  }

  var best = List<Blend>(), too_many = count + 1, tried = count
  while tried > best.size {
    if @best_set(offered, tried) is some(set) { best = set } else { too_many = tried }
    tried = (best.size + too_many) / 2
  }

  while best.size < count { best.push(@spare_card(best) else break) }
  best.sorted()
}

// The promising blends that are within the stock if each weight is rounded down.
fn PlainSearch.may_fit(self, stock: Stock) -> List<Blend> {
  @promising.filter(
    blend => [0, 1, 2, 3].all(slot => blend[slot] * @order.batch.steps / @divisions <= stock[slot])
  )
}

fn PlainSearch.spare_card(self, cards: [Blend]) -> Blend? {
  var needed = cards.size + 1
  loop {
    sample = @cards_in(@may_fit(left_after(@stock(), cards)), needed)
    affordable = sample.filter(card => debt(@stock(), cards + [card]) == 0)
    if farthest(affordable, cards, 0) is some(card) { return card }
    if sample.size < needed { return none }
    needed = sample.size + 1
  }
}

fn PlainSearch.cards_in(self, blends: [Blend], needed: Int) -> List<Blend> {
  var tried = max(@sample_size, 4 * min(needed, blends.size))
  loop {
    sample = plain_sample(blends, tried)
    cards =
      Set.of(sample.filter_map(blend => @order.batch.card_for(blend, @divisions, @order.targets)))
    if cards.size >= needed or tried >= blends.size { return cards.keys() }
    tried *= 4
  }
}

fn PlainSearch.best_set(self, offered: [Blend], count: Size) -> List<Blend>? {
  var sets = List<List<Blend>>(), allowance = 0
  loop {
    caps = by_slot(slot => @stock()[slot] / count * @divisions / @order.batch.steps + allowance)
    within = @may_fit(@stock()).filter(blend => [0, 1, 2, 3].all(slot => blend[slot] <= caps[slot]))
    thrifty = @cards_in(within, count)
    var cards = plain_scatter(thrifty, count)
    plain_settle(thrifty, edit cards, @stock())
    if cards.size == count and debt(@stock(), cards) == 0 {
      plain_push_apart(thrifty + offered, edit cards, @stock())
      sets.push(cards)
    }

    if allowance >= @divisions { return sets.max_by(set => closest_pair(set)) }
    allowance += 1 + allowance / 3
  }
}

// The rules about fired tiles, as README.md words them. A percentage is a numerator and a
// denominator.
type Fraction = (i128, i128)

fn is_at_most(one: Fraction, other: Fraction) -> Bool { one.0 * other.1 <= other.0 * one.1 }

fn percentage(percent: Percent) -> Fraction { (percent.units, 10_000) }

fn plain_distance(card: Blend, tile: Tile) -> Fraction {
  (own, others) = (i128(card.sum()), i128(tile.batch.units))
  differences =
    by_slot(slot => (100 * others * card[slot] - 100 * own * tile.weights[slot].units).abs())
  (differences.max() else panic("there are four"), own * others)
}

// Both have the card's total in their denominators, which is left out so that nothing overflows.
fn is_no_farther(card: Blend, tile: Tile, other: Tile) -> Bool {
  is_at_most(
    (plain_distance(card, tile).0, tile.batch.units),
    (plain_distance(card, other).0, other.batch.units),
  )
}

pub fn plain_is_new(order: Order, card: Blend) -> Bool {
  order.fired.all(tile => {
    distance = plain_distance(card, tile)
    distance.0 > 0 and is_at_most(percentage(order.apart), distance)
  })
}

pub fn plain_follows_results(order: Order, card: Blend) -> Bool {
  goods = order.fired.filter(tile => tile.verdict == :good)
  best =
    goods.first_where(good => goods.all(other => is_no_farther(card, good, other))) else return true
  is_at_most(plain_distance(card, best), percentage(order.near))
    and order.fired.all(tile => tile.verdict != :bad or is_no_farther(card, best, tile))
}

// The rules about traces, as README.md words them.
fn is_a_trace(order: Order, steps: Int) -> Bool { 0 < order.batch.grams(steps) < order.trace }

pub fn plain_has_trace(order: Order, card: Blend) -> Bool {
  card.any(weight => is_a_trace(order, weight))
}

pub fn plain_without_traces(order: Order, card: Blend) -> Blend {
  largest = card.find(card.max() else panic("there are four")) else panic("it's one of them")
  var weights = card
  for slot, weight in card {
    if is_a_trace(order, weight) {
      (weights[slot], weights[largest]) = (0, weights[largest] + weight)
    }
  }

  weights
}
