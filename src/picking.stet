// Picks the tiles from the promising region. The cards are chosen as if traces were allowed, and
// then those are left off. None of that is proved, so each card has to be accepted by the Tray.
import ./chemistry { Blend }
import ./region { Region }
import ./replacing { without_traces }
import ./sampling
import ./search { Search }
import ./shortfall { Shortfall }
import ./tray { Order, Tray }

// `with_traces` has the cards as they were before their traces were left off.
pub data Choice { tray: Tray, shortfall: Shortfall?, with_traces: List<Blend> }

// The cards come in order of their weights, so that neighboring tiles are easy to compare.
pub fn choose(order: Order, promising: Region, sample_size: Size = sampling.usual_size) -> Choice {
  proved require promising.is_promising(order.targets)
  claim identical(result.tray.order, order)
  claim (result.shortfall is none) == (result.tray.cards.size == order.tiles)

  allowing_traces = Order { ..order, trace: 0 }
  search = Search(allowing_traces, promising, sample_size)
  spread_out = search.spread_out()

  (with_traces, cards) = if cards_of_apart_0(spread_out, order, promising, sample_size)
      is some(usual) {
    (spread_out.sorted(), usual)
  } else {
    spaced = search.repacked_if_needed(spread_out).sorted()
    (spaced, without_traces(spaced, order, promising, sample_size))
  }

  var tray = Tray(order)
  for card in cards.sorted() {
    if not tray.add(card) { panic("the search proposed a card that breaks a rule") }
  }

  has_every_card = tray.cards == with_traces and search.is_exhausted_by(with_traces)
  Choice { shortfall: shortfall.of(tray, promising, has_every_card), tray, with_traces }
}

// With no fired tiles, `apart` mustn't change cards that would have had it anyway. So this returns
// what `--apart 0` would make of the spread-out cards, if those end up far enough apart.
fn cards_of_apart_0(
  spread_out: [Blend],
  order: Order,
  promising: Region,
  sample_size: Size,
) -> List<Blend>? {
  proved require promising.is_promising(order.targets)

  if not order.fired.is_empty() { return none }
  cards = without_traces(spread_out.sorted(), Order { ..order, apart: 0 }, promising, sample_size)
  if order.are_all_apart(cards) { cards } else { none }
}
