import sim
import ./chemistry { Blend }
import ./fixtures { any_blend, any_powders, any_targets, blend_in }

// Checks each run of a bundle at its ends and just past them, which is where floats could slip.
fn expect_exact(found: [Bound], divisions: Divisions, near: Blend, is_inside: fn(Blend) -> Bool) {
  (first, second) = (near[0], max(near[1] - Sim.below(lanes), 0))
  bundle = cut(found, divisions, first, second).bundle(first, second)
  for lane in 0..min(lanes, divisions - first - second + 1) {
    row = grid.rows(divisions, first, second).run(lane)
    run = bundle.map(runs => runs.run(lane)) else grid.Run { ..row, end: 0 }
    for edge in [0, near[2], Int(run.start), Int(run.end), Int(row.end)] {
      for third in max(edge - 1, 0)..min(edge + 2, Int(row.end)) {
        expect (run.start <= third < run.end) == is_inside(blend_in(row, divisions, third))
      }
    }
  }
}

test "on any grid, the bounds keep just the blends that meet the target" (divisions: Divisions) {
  near = any_blend(divisions)
  for target in any_targets(any_powders(), [near]) {
    expect_exact(of_target(target, divisions), divisions, near, blend => target.is_met_by(blend))
  }
}

fn weighted(terms: [i128; 4], blend: Blend) -> i128 {
  terms[0] * blend[0] + terms[1] * blend[1] + terms[2] * blend[2] + terms[3] * blend[3]
}

test "a plane is exact however steep, and however close to a blend" (divisions: Divisions) {
  near = any_blend(divisions)
  scale = sim.one_of([1, 1000, 1_000_000_007, 10_000_000_000_037])
  terms = by_slot(_ => i128(scale * (Sim.below(5) - 2) + Sim.below(3)))
  least = Int(weighted(terms, near)) + Sim.below(3) - 1
  expect_exact(
    [Bound.of(terms, least, divisions)],
    divisions,
    near,
    blend => weighted(terms, blend) >= least,
  )
}

test "the largest terms and limits don't overflow" {
  most = 1_000_000_000_000_000
  ratio = Ratio {
    above: [0, most, each(1, most), most - 1],
    below: [1, most - 1, each(0, most), most],
  }

  target = Target { measure: :cost, ratio, low: each(sheet.Number(1), 1_000_000), high: 1_000_000 }
  near: Blend = each([0, 0, 0, 10_000], [9999, 1, 0, 0], [0, 9990, 5, 5])
  expect_exact(of_target(target, 10_000), 10_000, near, blend => target.is_met_by(blend))
}

type Few = Int where 1 <= it <= 12

test "a target's bounds admit just the cards that meet it, whatever the grid" (
  divisions: Divisions,
  steps: Few,
) {
  (cards, zone) = (fixtures.all_blends(steps), fixtures.any_zone(steps))
  for target in any_targets(any_powders(), cards) {
    found = of_target(target, divisions)
    expect cards.all(card => found.all(bound => bound.admits(card)) == target.is_met_by(card))

    inside = cards.filter(card => zone.has(card))
    for bound in found {
      expect bound.admits_any(zone, steps) == inside.any(card => bound.admits(card))
      expect bound.admits_all(zone, steps) == inside.all(card => bound.admits(card))
    }
  }
}
