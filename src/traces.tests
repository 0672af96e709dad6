test "a trace goes to the largest weight, and a weight of just the least stays" {
  expect left_off([2, 371, 317, 310], each(3, 10, 250)) == [0, 373, 317, 310]
  expect left_off([2, 371, 317, 310], each(0, 1, 2)) == [2, 371, 317, 310]
}

test "several traces all go to the same weight, even if together they're larger" {
  expect left_off([6, 200, 7, 787], 8) == [0, 200, 0, 800]
  expect left_off([24, 24, 28, 24], 25) == [0, 0, 100, 0]
}

test "of two weights that tie for largest, the first gets the traces" {
  expect left_off([498, 0, 498, 4], 10) == [502, 0, 498, 0]
  expect left_off([1, 33, 33, 33], 2) == [0, 34, 33, 33]
}

test "finds the first trace, and neither nothing nor just the least is one" {
  expect find([0, 10, 9, 1], 10) == 2
  expect find([0, 10, 10, 980], 10) is none
}
