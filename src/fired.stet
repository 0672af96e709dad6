// The tiles of earlier firings.
import ./sheet { Grams }

// Like every number in the teacher's files, a tile's is a million at most.
pub type TileNumber = Int where 1 <= it <= 1_000_000

pub type Verdict = good | bad | unsure

// Its weights needn't suit today's batch or scale.
pub type Tile {
  pub readonly number: TileNumber,
  pub readonly batch: Grams,
  pub readonly weights: [Grams; 4],
  pub readonly verdict: Verdict,
}
  claim is_recipe(@batch, @weights)

spec fn is_recipe(batch: Grams, weights: [Grams; 4]) -> Bool {
  batch > 0
    and weights[0].units + weights[1].units + weights[2].units + weights[3].units == batch.units
}

// Returns none unless the weights total the batch, and it isn't nothing.
pub fn Tile.of(number: TileNumber, batch: Grams, weights: [Grams; 4], verdict: Verdict) -> Tile? {
  claim (result is not none) == is_recipe(batch, weights)
  claim if result is some(tile) {
    tile.number == number
      and tile.batch == batch
      and tile.weights == weights
      and tile.verdict == verdict
  }

  if batch == 0 or weights.sum(weight => weight.units) != batch.units { return none }
  Tile { number, batch, weights, verdict }
}
