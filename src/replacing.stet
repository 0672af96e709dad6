// Leaves the traces off a set of cards, and replaces each card that would then break a rule.
import ./chemistry { Blend }
import ./packing { Packer }
import ./region { Region }
import ./search { Search }
import ./traces
import ./tray { Order, Tray }

// `chosen` keeps all of the order's rules but the one about traces. If it has none, it's returned
// as it is. Otherwise cards are added for as long as there is room.
pub fn without_traces(
  chosen: [Blend],
  order: Order,
  promising: Region,
  sample_size: Size,
) -> List<Blend> {
  proved require promising.is_promising(order.targets)

  untouched = chosen.filter(card => not order.has_trace(card))
  if untouched.size == chosen.size { return untouched }

  // The Tray takes the cards that had no trace first, so it never refuses one of those.
  var trial = Tray(order)
  for card in chosen.sorted_by(card => order.has_trace(card)) {
    _ = trial.add(traces.left_off(card, order.least_steps()))
  }

  // The number of tiles comes first, so if some are lost, this tries keeping fewer of the cards.
  (packer, count, stock) = (Packer.of(order, promising), order.most_cards(), order.stock())
  var best = List<Blend>()
  for kept in [trial.cards, untouched] {
    var cards = packer.pack(count, stock, kept)
    packer.fill(edit cards, count, stock)
    if cards.size > best.size { best = cards }
    if best.size >= chosen.size { return best }
  }

  search = Search(order, promising, sample_size)
  afresh = search.repacked_if_needed(search.spread_out())
  if afresh.size > best.size { afresh } else { best }
}
