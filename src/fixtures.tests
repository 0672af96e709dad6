// What the tests of several modules share, apart from the slow models, which are in plain.tests.
import sim
import ./chemistry { Blend, Measure }
import ./fired { Tile, TileNumber, Verdict }
import ./grid { Divisions, Run }
import ./materials { Material, Materials }
import ./oxides { Oxide }
import ./region { Region }
import ./sheet { FourPlaces, Grams, Mistake }
import ./targets { Target }
import ./tray { Percent }
import ./vector
import ./weighing { Batch }
import ./zone { CardZone }

pub const materials_csv: [u8] = embed "../examples/materials.csv"
pub const targets_csv: [u8] = embed "../examples/targets.csv"

pub const open_quote = "a quote isn't closed on this line, and no cell may hold a line break"

// The line and message of the mistake that `read` points out, with 0 for no line, or else "none".
pub fn mistake_in<T>(read: fn() -> T fails Mistake) -> Text {
  _ = read() catch e { return "{e.line else 0}: {e.message}" }
  "none"
}

// Feldspar, silica, whiting and kaolin.
pub fn powders() -> Materials { materials.read(materials_csv.utf8_lossy()) }

pub fn targets_of(rows: Str) -> List<Target> { targets.read("measure,min,max\n{rows}", powders()) }

pub fn example_targets() -> List<Target> { targets.read(targets_csv.utf8_lossy(), powders()) }

pub fn blend_in(run: Run, divisions: Divisions, third: Int) -> Blend {
  [Int(run.first), Int(run.second), third, run.rest(divisions) - third]
}

pub fn blends_of(region: Region) -> List<Blend> {
  var blends = List<Blend>()
  for first in 0..=region.divisions {
    region.with_layer(first, bundles => {
      for bundle in bundles {
        for lane in 0..vector.lanes {
          run = bundle.run(lane)
          for third in run.start..run.end { blends.push(blend_in(run, region.divisions, third)) }
        }
      }
    })
  }

  blends
}

// Every way to share out this many parts, in the grid's order.
pub fn all_blends(total: Int) -> List<Blend> {
  var blends = List<Blend>()
  for a in 0..=total {
    for b in 0..=total - a {
      for c in 0..=total - a - b { blends.push([a, b, c, total - a - b - c]) }
    }
  }

  blends
}

// Four made-up powders. Many lack an oxide or a whole group, so some measures divide by zero.
pub fn any_powders() -> Materials {
  [any_powder("A"), any_powder("B"), any_powder("C"), any_powder("D")]
}

fn any_powder(name: Str) -> Material {
  var analysis = Map<Oxide, sheet.Number>()
  for oxide in [Oxide.silica, :alumina, :calcium, :lithium, :iron] {
    if Sim.below(2) == 0 { analysis[oxide] = FourPlaces.units(Sim.below(200_000)) }
  }

  Material { name, shelf: 1000, price_per_kg: FourPlaces(Sim.below(5)), analysis }
}

// Up to three targets. Their ends are the values of some of these blends, to four places, so that
// blends often fall right on an end, or miss it by less than a float can tell.
pub fn any_targets(mixed: Materials, blends: [Blend]) -> List<Target> {
  var found = List<Target>()
  others: List<Measure> = [:unity(:silica), :oxide_ratio(:silica, :alumina), :share(2), :share(3)]
  measures = chemistry.standard + others
  for _ in 0..Sim.below(4) {
    measure = measures[Sim.below(measures.size)]
    if found.any(target => target.measure == measure) { continue }
    ratio = measure.ratio(mixed)
    var low = any_value(ratio, blends), high = any_value(ratio, blends)
    if low is some(from) and high is some(to) and from > to { swap(edit low, edit high) }
    found.push(Target { measure, ratio, low, high })
  }

  found
}

fn any_value(ratio: chemistry.Ratio, blends: [Blend]) -> sheet.Number? {
  if Sim.below(4) == 0 { return none }
  sheet.Number.of(try FourPlaces.read(try ratio.text(blends[Sim.below(blends.size)], 4)))
}

pub fn batch_of(weight: Grams, step: Grams) -> Batch {
  Batch.of(weight, step) else panic("the test's batch isn't a whole number of steps")
}

// Shares out the total at random. Now and then a material has none of it, or all.
pub fn any_blend(total: Int) -> Blend {
  cuts = List
    .filled_by(3, _ => if Sim.below(8) == 0 { total * Sim.below(2) } else { Sim.below(total + 1) })
    .sorted()
  [cuts[0], cuts[1] - cuts[0], cuts[2] - cuts[1], total - cuts[2]]
}

// A zone around some card. Each of its sides may be at that card, or near it, or far off.
pub fn any_zone(total: Int) -> CardZone {
  card = any_blend(total)
  CardZone {
    lows: materials.by_slot(slot => max(card[slot] - any_reach(total), 0)),
    highs: materials.by_slot(slot => min(card[slot] + any_reach(total), total)),
  }
}

fn any_reach(total: Int) -> Int { sim.one_of([Sim.below(3), Sim.below(total + 1), total]) }

pub fn grams_of(milligrams: Int) -> Grams {
  Grams.of(sheet.Milligrams.units(milligrams)) else panic("the test's weight is out of range")
}

// Its weights are these numbers of milligrams.
pub fn tile_of(number: TileNumber, weights: Blend, verdict: Verdict = :unsure) -> Tile {
  grams = materials.by_slot(slot => grams_of(weights[slot]))
  Tile.of(number, grams_of(weights.sum()), grams, verdict) else panic("the test's tile is empty")
}

// Up to six tiles, numbered from 1. Their batches often line up with these steps, to make ties.
pub fn any_fired(steps: Int) -> List<Tile> {
  List.filled_by(Sim.below(7), at => {
    total = sim.one_of([
      steps,
      min(2 * steps, 1_000_000_000),
      1 + Sim.below(40),
      1_000_000_000 - Sim.below(9),
    ])
    tile_of(at + 1, any_blend(total), sim.one_of(Verdict.all))
  })
}

// `most` is in ten-thousandths of a percent. Half are multiples of 5%, to make ties.
pub fn any_percent(most: Int) -> Percent {
  units = sim.one_of([Sim.below(most + 1), 50_000 * Sim.below(most / 50_000 + 1)])
  Percent.of(FourPlaces.units(units)) else panic("in range")
}

// Up to a quarter of the batch, and often just that.
pub fn any_trace(batch: Batch) -> Grams {
  quarter = batch.weight.units / 4
  grams_of(sim.one_of([quarter, Sim.below(quarter + 1)]))
}

pub fn squared_distance(card: Blend, other: Blend) -> Int {
  List.filled_by(4, slot => (card[slot] - other[slot]).pow(2)).sum()
}

// The squared distance between the two closest cards.
pub fn closest_pair(cards: [Blend]) -> Int {
  var closest = Int.max_value()
  for at, card in cards {
    for other in cards[..at] { closest = min(closest, squared_distance(card, other)) }
  }

  closest
}

// The most that two cards differ in any one material.
pub fn largest_difference(card: Blend, other: Blend) -> Int {
  List.filled_by(4, slot => (card[slot] - other[slot]).abs()).max() else panic("there are four")
}

// The same for the two cards that are most alike.
pub fn least_difference(cards: [Blend]) -> Int {
  var least = Int.max_value()
  for at, card in cards {
    for other in cards[..at] { least = min(least, largest_difference(card, other)) }
  }

  least
}
