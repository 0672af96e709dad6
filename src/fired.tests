import ./fixtures { tile_of }

test "the nearest tile goes by shares of the batch, and the lowest number wins a tie" {
  tiles = [
    tile_of(8, [6, 4, 0, 0], :good),
    tile_of(3, [400, 600, 0, 0], :good),
    tile_of(5, [4, 5, 1, 0], :good),
    tile_of(1, [1, 1, 0, 0], :bad),
  ]
  expect nearest(tiles, :good, [50, 50, 0, 0], 100)?.number == 3
  expect nearest(tiles, :good, [51, 49, 0, 0], 100)?.number == 8
  expect nearest(tiles, :unsure, [50, 50, 0, 0], 100) is none
}

test "distances that no float could tell apart are compared exactly" {
  // The card's share is 0, and theirs differ by a part in 10¹⁸.
  tiles = [tile_of(1, [999_999_999, 1, 0, 0], :good), tile_of(2, [999_999_998, 1, 0, 0], :good)]
  expect nearest(tiles, :good, [0, 0, 500_000_000, 500_000_000], 1_000_000_000)?.number == 2
}
