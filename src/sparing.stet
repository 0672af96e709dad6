// Finds the promising blend that best spares the scarce materials, of those whose cards are in a
// zone. It halves the zone's box of blends again and again, and passes over each part that can't
// beat the best so far, or has no promising blend.
import ./chemistry { Blend }
import ./materials { Slot }
import ./region { Region }
import ./tray { Order }
import ./zone { BlendZone, CardZone, closest_on_grid, on_grid, rounded }

// How much it matters to spare each material. A blend incurs this for each division that it uses.
pub type Penalties = [Penalty; 4]
pub type Penalty = Int where it >= 0

// Of the blends whose cards are in the zone, the one with the lowest penalty. The grid's order
// breaks a tie.
pub data Candidate { penalty: Int, blend: Blend, card: Blend, zone: CardZone }

pub fn is_better(candidate: Candidate, other: Candidate) -> Bool {
  (candidate.penalty, candidate.blend[..]) < (other.penalty, other.blend[..])
}

pub fn best_in(
  zone: CardZone,
  promising: Region,
  order: Order,
  penalties: Penalties,
) -> Candidate? {
  batch = order.batch
  if not promising.may_have(try zone.totaling(batch.steps), batch.steps) { return none }

  // Of two with the same penalty, the later material comes first, as it does in the grid's order.
  var by_penalty: [Slot; 4] = [3, 2, 1, 0]
  by_penalty.sort_by(slot => penalties[slot])

  var hunt = Hunt { zone, promising, order, penalties, by_penalty }
  blends = on_grid(zone, batch, promising.divisions)
  core = blends.overlap(closest_on_grid(zone, batch, promising.divisions))
  hunt.look_in(core, :core)
  for rim in blends.without(core) { hunt.look_in(rim, :rim) }
  hunt.best
}

type Hunt {
  zone: CardZone,
  promising: read Region,
  order: read Order,
  penalties: Penalties,
  by_penalty: [Slot; 4],
  best: Candidate? = none,
}

// A blend on the rim is only rounded into the zone if its closest card misses a target. So few are
// that it would take far too long to round them all. A box whose sides are all under `short_side`
// is quicker to scan than to halve.
table Place | short_side: Int {
  core      | 16
  rim       | 4
}

fn Hunt.look_in(edit self, part: BlendZone, place: Place) {
  (batch, divisions) = (@order.batch, @promising.divisions)
  box = part.totaling(divisions) else return
  corner = box.filled(divisions, @by_penalty)
  if not @would_win(corner) or not @promising.may_have(box, divisions) { return }
  if place is :rim and @promising.has_all(rounded(box, batch, divisions), batch.steps) { return }

  missed = @promising.bounds.first_where(bound => not bound.admits(corner))
  if missed is none and @take_if_in_zone(corner) { return }

  longest = [0, 1, 2, 3].max_by(slot => box.side(slot)) else panic("there are four")
  if box.side(longest) < place.short_side { return @scan(box) }

  // If a limit on one material's share is in the way, halving any other would get no nearer to it.
  (lower, upper) = box.halves(missed?.only_slot() else longest)
  for half in if lower.has(corner) { [lower, upper] } else { [upper, lower] } {
    @look_in(half, place)
  }
}

simd fn Hunt.scan(edit self, box: BlendZone) {
  promising = @promising
  for first in box.lows[0]..=box.highs[0] {
    promising.runs_within(box, first, run => {
      // Go along the run from the end with the lower penalty.
      for passed in 0..Int(run.end - run.start) {
        third = if @penalties[2] >= @penalties[3] {
          run.start + passed
        } else {
          run.end - 1 - passed
        }

        blend: Blend = [first, Int(run.second), third, run.rest(promising.divisions) - third]
        if not @would_win(blend) or @take_if_in_zone(blend) { break }
      }
    })
  }
}

inline fn Hunt.would_win(self, blend: Blend) -> Bool {
  best = @best else return true
  (penalty_of(blend, @penalties), blend[..]) < (best.penalty, best.blend[..])
}

// Makes the blend the best so far and returns true, if it has a card and that is in the zone.
fn Hunt.take_if_in_zone(edit self, blend: Blend) -> Bool {
  card = @order.batch.card_for(blend, @promising.divisions, @order.targets) else return false
  if not @zone.has(card) { return false }
  @best = Candidate { penalty: penalty_of(blend, @penalties), blend, card, zone: @zone }
  true
}

inline fn penalty_of(blend: Blend, penalties: Penalties) -> Int {
  [0, 1, 2, 3].sum(slot => blend[slot] * penalties[slot])
}
