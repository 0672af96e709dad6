// The tiles of earlier firings, and exactly how far a card is from them.
import ./chemistry { Blend, Part }
import ./materials { Slot }
import ./sheet { Grams }

// Like every number in the teacher's files, a tile's is a million at most.
pub const highest_number = 1_000_000
pub type TileNumber = Int where 1 <= it <= highest_number

pub type Verdict = good | bad | unsure

// Its weights needn't suit today's batch or scale.
pub type Tile {
  pub readonly number: TileNumber,
  pub readonly batch: Grams,
  pub readonly weights: [Grams; 4],
  pub readonly verdict: Verdict,
}
  claim is_recipe(@batch, @weights)

spec fn is_recipe(batch: Grams, weights: [Grams; 4]) -> Bool {
  batch > 0
    and weights[0].units + weights[1].units + weights[2].units + weights[3].units == batch.units
}

// Returns none unless the weights total the batch, and it isn't nothing.
pub fn Tile.of(number: TileNumber, batch: Grams, weights: [Grams; 4], verdict: Verdict) -> Tile? {
  claim (result is not none) == is_recipe(batch, weights)
  claim if result is some(tile) {
    tile.number == number
      and tile.batch == batch
      and tile.weights == weights
      and tile.verdict == verdict
  }

  if batch == 0 or weights.sum(weight => weight.units) != batch.units { return none }
  Tile { number, batch, weights, verdict }
}

// New cards are numbered on from the highest fired number.
pub fn next_number(tiles: [Tile]) -> Int {
  claim every tile in tiles { tile.number < result }
  claim result == 1 or any tile in tiles { tile.number == result - 1 }

  (tiles.map(tile => Int(tile.number)).max() else 0) + 1
}

pub fn Tile.milligrams(self) -> Blend { materials.by_slot(slot => Part(@weights[slot].units)) }

pub fn Tile.without_verdict(self) -> Tile { Tile { ..self, verdict: :unsure } }

// Each weight is rounded to the nearest step, so they may not total `steps`.
pub fn Tile.scaled_to(self, steps: Part) -> Blend {
  materials.by_slot(slot => Part((@weights[slot].units * steps + @batch.units / 2) / @batch.units))
}

// The difference between a material's share of the card and its share of the tile, once both are
// over the product of the card's `steps` and the tile's milligrams.
pub spec fn Tile.difference(self, card: Blend, steps: Int, slot: Slot) -> Int {
  (card[slot] * @batch.units - @weights[slot].units * steps).abs()
}

// Its largest difference from the card is less than the other tile's.
pub spec fn Tile.is_nearer(self, other: Tile, card: Blend, steps: Int) -> Bool {
  any largest in 0..4 {
    every slot in 0..4 {
      @difference(card, steps, slot) * other.batch.units
        < other.difference(card, steps, largest) * @batch.units
    }
  }
}

// A number of the scale's steps, as a fraction.
pub data Distance { above: Numerator, below: Denominator }
pub type Numerator = Int where 0 <= it <= 1_000_000_000_000_000_000
pub type Denominator = Int where 1 <= it <= 1_000_000_000

pub inline fn Distance.is_under(self, other: Distance) -> Bool {
  i128(@above) * other.below < i128(other.above) * @below
}

// The largest difference in any one material, if the tile were scaled to the card's `steps`.
pub inline fn Tile.distance(self, card: Blend, steps: Part) -> Distance {
  claim result.below == @batch.units
  claim every slot in 0..4 { @difference(card, steps, slot) <= result.above }
  claim any slot in 0..4 { @difference(card, steps, slot) == result.above }

  gaps =
    materials.by_slot(slot => Int((card[slot] * @batch.units - @weights[slot].units * steps).abs()))
  Distance { above: max(max(gaps[0], gaps[1]), max(gaps[2], gaps[3])), below: @batch.units }
}

pub inline fn Tile.beats(self, other: Tile, card: Blend, steps: Part) -> Bool {
  claim result == @is_nearer(other, card, steps)

  @distance(card, steps).is_under(other.distance(card, steps))
}

pub proof fn nearer_is_transitive(
  first: Tile,
  second: Tile,
  third: Tile,
  card: Blend,
  steps: Part,
) {
  claim if first.is_nearer(second, card, steps) and not third.is_nearer(second, card, steps) {
    first.is_nearer(third, card, steps)
  }
}

// Of the tiles with this verdict, finds the nearest to the card. The lowest number wins a tie.
pub fn nearest(tiles: [Tile], verdict: Verdict, card: Blend, steps: Part) -> Tile? {
  claim (result is none) == every tile in tiles { tile.verdict != verdict }
  claim if result is some(found) {
    tiles.has(found) and found.verdict == verdict and every tile in tiles {
      if tile.verdict == verdict { not comes_before(tile, found, card, steps) }
    }
  }

  var best: Tile? = none
  for tile in tiles {
    if tile.verdict != verdict { continue }
    if best is not some(other) or comes_before(tile, other, card, steps) { best = tile }
  }

  best
}

inline fn comes_before(tile: Tile, other: Tile, card: Blend, steps: Part) -> Bool {
  claim result
    == (tile.is_nearer(other, card, steps)
      or (not other.is_nearer(tile, card, steps) and tile.number < other.number))

  (own, others) = (tile.distance(card, steps), other.distance(card, steps))
  own.is_under(others) or (not others.is_under(own) and tile.number < other.number)
}
