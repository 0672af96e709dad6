// Samples the promising blends, and rounds them to cards for a search to choose from.
import ./census
import ./obstacles
import ./pool { Weights, blend_of, weights_of }
import ./region { Portion }
import ./tray { Order }
import ./weighing
import ./zone

// A larger sample is slower, and hardly spreads thirty tiles any better.
pub const usual_size = 16_384

// It tries about `size` blends at a time.
pub data Sampler { order: read Order, size: Size }

// A sample that is thorough has as many cards as were needed, or else all that there are. With
// any other, only the packer can tell that there are no more.
pub data Sample { cards: List<Weights>, is_thorough: Bool }

// Each card totals the batch and meets every target, so the Tray won't refuse it for those reasons.
spec fn are_sound(cards: [Weights], order: Order) -> Bool {
  every card in cards {
    (every slot in 0..4 { 0 <= card[slot] <= order.batch.steps })
      and tray.weighs_a_batch(order, blend_of(card))
      and tray.is_on_target(order, blend_of(card))
  }
}

// Samples the portion's cards that have no trace, and that the fired tiles allow.
pub fn Sampler.sample(self, portion: Portion, needed: Int) -> Sample {
  proved require portion.region.is_promising(@order.targets)
  claim are_sound(result.cards, @order)

  if @order.fired.is_empty() and @order.trace == 0 {
    return Sample { cards: @cards_in(portion, needed, @size), is_thorough: true }
  }

  parts = @parts_near_good_tiles(portion)
  var cards = List<Weights>(), seen = Set<Weights>()
  for part in parts {
    for card in @cards_in(part, needed, @size.ceil_div(parts.size)) {
      if @order.has_trace(blend_of(card)) { continue }
      if @order.allows(blend_of(card)) and seen.add(card) { cards.push(card) }
    }
  }

  Sample { cards, is_thorough: false }
}

// A sample of the whole portion could miss these. It's returned whole if no tile is good, or if the
// parts add up to more than it.
fn Sampler.parts_near_good_tiles(self, portion: Portion) -> List<Portion> {
  claim every part in result { identical(part.region, portion.region) }

  if @order.fired.all(tile => tile.verdict != :good) { return [portion] }
  var parts = List<Portion>(), size = 0
  for tile in @order.fired {
    if tile.verdict != :good { continue }
    box = zone.on_grid(obstacles.near(@order, tile), @order.batch, portion.region.divisions)
    part = portion.within(box)
    size += part.size
    if size > portion.size { return [portion] }
    if part.size > 0 { parts.push(part) }
  }

  parts
}

// Rounds `count` or more blends of the portion to cards. There are at least `needed`, if the
// portion has them.
fn Sampler.cards_in(self, portion: Portion, needed: Int, count: Size) -> List<Weights> {
  proved require portion.region.is_promising(@order.targets)
  claim are_sound(result, @order)

  var tried = max(count, 4 * min(needed, portion.size))
  if @order.batch.steps % portion.region.divisions == 0 { return @scaled_cards(portion, tried) }

  loop {
    cards = @rounded_cards(portion, tried)
    if cards.size >= needed or tried >= portion.size { return cards }
    tried *= 4
  }
}

// If a division is a whole number of steps, each blend is a card just as it is.
simd fn Sampler.scaled_cards(self, portion: Portion, count: Size) -> List<Weights> {
  require @order.batch.steps % portion.region.divisions == 0
  proved require portion.region.is_promising(@order.targets)
  claim are_sound(result, @order)

  scale = @order.batch.steps / portion.region.divisions
  var cards = List<Weights>()
  cards.reserve(min(count, portion.size))
  portion.sample(count, blend => {
    invariant are_sound(cards, @order)

    prove census.meets(@order.targets, portion.region.divisions, blend[0], blend[1], blend[2])
    card = weighing.scaled(blend, scale)
    prove tray.is_on_target(@order, card) and tray.weighs_a_batch(@order, card)
    cards.push(weights_of(card))
  })

  cards
}

simd fn Sampler.rounded_cards(self, portion: Portion, count: Size) -> List<Weights> {
  claim are_sound(result, @order)

  // Rounding moves a weight by less than a step, so it can't join blends that are two steps apart.
  may_repeat = @order.batch.steps < 2 * portion.region.divisions
  var cards = List<Weights>(), seen = Set<Weights>()
  portion.sample(count, blend => {
    invariant are_sound(cards, @order)

    card = @order.batch.card_for(blend, portion.region.divisions, @order.targets) else return
    if not may_repeat or seen.add(weights_of(card)) { cards.push(weights_of(card)) }
  })

  cards
}
