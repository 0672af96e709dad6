import ./fixtures { example_targets, mistake_in, powders, targets_of }
import ./oxides { Oxide }
import ./sheet { Mistake }

fn mistake_in_rows(rows: Str) -> Text { mistake_in(() => targets_of(rows)) }

test "a blend has to meet every target" {
  expect are_met(example_targets(), [40, 30, 20, 10])
  expect not are_met(example_targets(), [42, 31, 20, 7])  // It only lacks kaolin.
  expect are_met(targets_of(""), [0, 0, 0, 1])
}

test "both ends of a range are inside it, and a hair beyond them is not" {
  exactly = targets_of("cost,3.22,3.22")
  expect are_met(exactly, [400_000_000, 300_000_000, 200_000_000, 100_000_000])
  expect not are_met(exactly, [400_000_001, 299_999_999, 200_000_000, 100_000_000])
  expect not are_met(exactly, [399_999_999, 300_000_001, 200_000_000, 100_000_000])
}

test "a measure with no value meets no target" {
  expect not are_met(targets_of(each("SiO2,0,", "SiO2,,1000000", "CaO,0,0")), [0, 1, 0, 0])
}

test "points out a mistake in a target" {
  expect mistake_in_rows("cost,2,1") == "2: min is above max"
  expect mistake_in_rows("cost,,") == "2: min and max are both blank"
  expect mistake_in_rows(",1,2") == "2: measure is blank"
  expect mistake_in_rows("cost,1,\nCOST,,2") == "3: cost is listed twice"
  expect mistake_in_rows("gloss,1,2").starts_with("2: \"gloss\" isn't a measure.")
  expect mistake_in_rows("formers,60%,").starts_with("2: min has to be a number")
}

test "points out a bad max, and a column that is missing or unknown" {
  expect mistake_in_rows("cost,1,3.4.0").starts_with("2: max has to be a number")
  expect read("measure,min\ncost,1", powders()) fails Mistake {
    message: "there is no column max",
    ..,
  }

  expect read("measure,min,max,most\ncost,1,,2", powders()) fails Mistake {
    message: "the column \"most\" isn't known",
    ..,
  }
}

test "every row of a long file is read, up to a mistake in the last" {
  labels = Oxide.all.flat_map(first => Oxide.all.map(second => "{first.formula}:{second.formula}"))
  rows = List.filled_by(labels.size, at => "{labels[at]},{at},{at}.5\n").join("")
  found = targets_of(rows)
  expect found.map(target => target.measure.label(powders())) == labels
  for at, target in found {
    expect target.low?.units == at * one and target.high?.units == at * one + 5000
  }

  expect mistake_in_rows(rows + "cost,2,1") == "{labels.size + 2}: min is above max"
}

test "ditto marks in the notes don't hide a target" {
  text =
    "measure,min,max,notes\nformers,66,76,from the book\nstiffeners,6,10,\"\nmelters,16,25,\"\n"
  expect read(text, powders()) fails Mistake { line: 3, .. }
}

test "a decimal comma in a max doesn't turn its cents into a note" {
  expect read("measure,min,max,notes\nformers,66,76,\ncost,,3,40\n", powders()) fails Mistake {
    line: 3,
    message: "the note \"40\" is only a number, so it may come from a decimal comma",
  }
}
