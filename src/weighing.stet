// Turns a blend of the grid into weights that the classroom's scale can show.
import ./chemistry { Blend, Part }
import ./grid { Divisions }
import ./materials { by_slot }
import ./sheet { Grams, Milligrams }
import ./targets { Target, is_in_range }

// The batch, and the scale that it's weighed on. A card is a Blend that counts the scale's steps.
pub type Batch { pub readonly weight: Grams, pub readonly step: Grams, pub readonly steps: Part }
  claim @step > 0 and @steps > 0 and @steps * @step.units == @weight.units

// Returns none unless the weight is a whole number of steps, and not nothing.
pub fn Batch.of(weight: Grams, step: Grams) -> Batch? {
  claim (result is not none) == (weight > 0 and step > 0 and weight.units % step.units == 0)
  claim if result is some(batch) { batch.weight == weight and batch.step == step }

  if weight == 0 or step == 0 or weight.units % step.units != 0 { return none }
  Batch { weight, step, steps: weight.units / step.units }
}

pub fn Batch.grams(self, steps: Int) -> Milligrams {
  claim result.units == steps * @step.units

  Milligrams.units(steps * @step.units)
}

// The most steps that can be weighed out of this much powder.
pub fn Batch.steps_in(self, powder: Grams) -> Part {
  claim result * @step.units <= powder.units < (result + 1) * @step.units

  powder.units / @step.units
}

// The most divisions of a material that can be rounded to no more than this many steps.
pub fn Batch.most_divisions(self, steps: Size, divisions: Divisions) -> Int {
  // Any more would take over `steps`, even if it were rounded down.
  claim result * @steps < (steps + 1) * divisions <= (result + 1) * @steps

  ((steps + 1) * divisions - 1) / @steps
}

// The fewest divisions of a material that can be rounded to at least this many steps.
pub fn Batch.least_divisions(self, steps: Size, divisions: Divisions) -> Int {
  // Any fewer would take under `steps`, even if it were rounded up.
  claim if steps > 0 {
    (result - 1) * @steps <= (steps - 1) * divisions < result * @steps
  }

  if steps == 0 { 0 } else { (steps - 1) * divisions / @steps + 1 }
}

// A grid that is finer than the scale would only give the same cards again.
pub fn Batch.useful_divisions(self, wanted: Divisions) -> Divisions { min(wanted, @steps) }

pub fn total(blend: Blend) -> Int {
  claim result == range_list(0, 4).sum(slot => blend[slot])

  blend[0] + blend[1] + blend[2] + blend[3]
}

// Whether two cards differ by at least this many steps in some material.
pub fn are_apart(card: Blend, other: Blend, steps: Int) -> Bool {
  [0, 1, 2, 3].any(slot => (card[slot] - other[slot]).abs() >= steps)
}

// Each weight is less than one step from the blend's exact share of the batch.
spec fn is_close(card: Blend, steps: Int, blend: Blend, divisions: Int) -> Bool {
  every slot in 0..4 {
    -divisions < card[slot] * divisions - blend[slot] * steps < divisions
  }
}

spec fn Batch.would_do(self, card: Blend, wanted: [Target]) -> Bool {
  total(card) == @steps and every target in wanted { is_in_range(target, card) }
}

// Rounds each weight up or down so that they total the batch. Of the ways to do that, it returns
// the closest that meets the targets, or none if none does.
pub fn Batch.card_for(self, blend: Blend, divisions: Divisions, wanted: [Target]) -> Blend? {
  require total(blend) == divisions
  claim if result is some(card) {
    total(card) == @steps and is_close(card, @steps, blend, divisions)
  }

  claim if result is some(card) {
    every target in wanted { is_in_range(target, card) }
  }

  // A blend is only dropped if no way of rounding it would do.
  claim if result is none {
    every card: Blend {
      if is_close(card, @steps, blend, divisions) { not @would_do(card, wanted) }
    }
  }

  var best: Blend? = none, least_error = Int.max_value()
  for ups in u8(0)..16 {
    invariant best is not none or least_error == Int.max_value()
    invariant if best is none {
      every tried in u8(0)..ups {
        not @would_do(rounded(@steps, blend, divisions, tried), wanted)
      }
    }

    card = rounded(@steps, blend, divisions, ups)
    if total(card) != @steps { continue }

    var error = 0
    for slot in 0..4 {
      error += (card[slot] * divisions - blend[slot] * @steps).abs()
    }

    if error < least_error and targets.are_met(wanted, card) { (best, least_error) = (card, error) }
  }

  prove every card: Blend {
    if best is none and is_close(card, @steps, blend, divisions) { not @would_do(card, wanted) }
  } by {
    if is_close(card, @steps, blend, divisions) {
      close_card_is_tried(card, @steps, blend, divisions)
    }
  }

  best
}

// `ups` has a bit for each weight that is rounded up.
inline fn rounded(steps: Part, blend: Blend, divisions: Divisions, ups: u8) -> Blend {
  require total(blend) == divisions

  [
    share(steps, blend[0], divisions, (ups & 1) != 0),
    share(steps, blend[1], divisions, (ups & 2) != 0),
    share(steps, blend[2], divisions, (ups & 4) != 0),
    share(steps, blend[3], divisions, (ups & 8) != 0),
  ]
}

proof fn close_card_is_tried(card: Blend, steps: Part, blend: Blend, divisions: Divisions) {
  require total(blend) == divisions, is_close(card, steps, blend, divisions)
  claim any ups in u8(0)..16 { card == rounded(steps, blend, divisions, ups) }

  spec is_up = by_slot(slot => card[slot] * divisions > blend[slot] * steps)
  spec ups = u8(Int(is_up[0]) + 2 * Int(is_up[1]) + 4 * Int(is_up[2]) + 8 * Int(is_up[3]))
  prove every slot in 0..4 {
    card[slot] == share(steps, blend[slot], divisions, is_up[slot])
  }

  prove card == rounded(steps, blend, divisions, ups)
}

// If a division is a whole number of steps, a blend needs no rounding, and keeps its chemistry.
pub inline fn scaled(blend: Blend, steps_per_division: Int) -> Blend {
  require steps_per_division >= 1
  claim total(result) == total(blend) * steps_per_division
  claim every target: Target { is_in_range(target, result) == is_in_range(target, blend) }

  card: Blend = [
    blend[0] * steps_per_division,
    blend[1] * steps_per_division,
    blend[2] * steps_per_division,
    blend[3] * steps_per_division,
  ]
  prove every target: Target { is_in_range(target, card) == is_in_range(target, blend) } by {
    targets.size_of_batch_is_ignored(target, blend, card, steps_per_division)
  }

  card
}

fn share(steps: Part, part: Part, divisions: Divisions, is_rounded_up: Bool) -> Part {
  require part <= divisions
  claim -divisions < result * divisions - part * steps < divisions
  claim if is_rounded_up {
    result * divisions >= part * steps
  } else {
    result * divisions <= part * steps
  }

  if is_rounded_up { (part * steps).ceil_div(divisions) } else { part * steps / divisions }
}
