import ./fixtures { example_targets, targets_of }

fn mistake_in(rows: Str) -> Text {
  _ = targets_of(rows) catch e { return "{e.line else 0}: {e.message}" }
  "none"
}

test "a blend has to meet every target" {
  expect are_met(example_targets(), [40, 30, 20, 10])
  expect not are_met(example_targets(), [42, 31, 20, 7])  // It only lacks kaolin.
  expect are_met(targets_of(""), [0, 0, 0, 1])
}

test "both ends of a range are inside it, and a hair beyond them is not" {
  exactly = targets_of("cost,3.22,3.22")
  expect are_met(exactly, [400_000_000, 300_000_000, 200_000_000, 100_000_000])
  expect not are_met(exactly, [400_000_001, 299_999_999, 200_000_000, 100_000_000])
  expect not are_met(exactly, [399_999_999, 300_000_001, 200_000_000, 100_000_000])
}

test "a measure with no value meets no target" {
  expect not are_met(targets_of(each("SiO2,0,", "SiO2,,1000000", "CaO,0,0")), [0, 1, 0, 0])
}

test "points out a mistake in a target" {
  expect mistake_in("cost,2,1") == "2: min is above max"
  expect mistake_in("cost,,") == "2: min and max are both blank"
  expect mistake_in(",1,2") == "2: measure is blank"
  expect mistake_in("cost,1,\nCOST,,2") == "3: cost is listed twice"
  expect mistake_in("gloss,1,2").starts_with("2: \"gloss\" isn't a measure.")
  expect mistake_in("formers,60%,").starts_with("2: min has to be a number")
}
