fn edges_of(
  origin: i128,
  per_first: i128,
  per_second: i128,
  per_third: i128,
  first: Int,
) -> Amounts {
  Plane(Slopes { origin, per_first, per_second, per_third }).edges(first, 32)
}

// A guess that always gave up would still be exact, but far slower.
test "the guess settles a plane that runs right through blends" {
  slopes = Slopes { origin: 900, per_first: -1, per_second: -2, per_third: each(1, 3, 7) }
  guess = Guess.of(slopes) else panic("it isn't steep")
  expect guess.edges(100, 32) == slopes.exact_edges(100, 32)
}

test "a crossing that is too close to call is decided exactly" {
  step: i128 = 1_000_000_000_000
  expect edges_of(5 * step, 0, 0, step, 0) == [5; lanes]
  expect edges_of(5 * step + 1, 0, 0, step, 0) == [6; lanes]
}

test "a plane along the rows has each wholly before it or past it" {
  expect edges_of(7, -1, 0, 0, 6) == [longest_row; lanes]
  expect edges_of(7, -1, 0, 0, 7) == [0; lanes]
  expect edges_of(35, 0, -1, 0, 0).count(edge => edge > 0) == 3
}
