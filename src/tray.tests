import ./fixtures { batch_of, targets_of, tile_of }

test "refuses each kind of bad card" {
  var tray = Tray(Order {
    tiles: 3,
    batch: batch_of(50, 0.5),
    targets: targets_of("Kaolin %,10,"),
    shelf: [40.4, 500, 500, 500],
  })

  expect tray.add([40, 30, 20, 10])
  expect not tray.add([40, 30, 20, 10])  // the same again
  expect not tray.add([40, 30, 19, 10])  // a step short
  expect not tray.add([40, 31, 20, 9])   // off target
  expect not tray.add([41, 29, 20, 10])  // 0.1 g more feldspar than there is
  expect tray.add([40, 29, 21, 10])
  expect tray.add([0, 50, 20, 30])
  expect not tray.add([0, 40, 30, 30])  // no tile is left
  expect tray.cards.size == 3 and tray.used(0) == 80
}

test "refuses a card that is too close to any other, and exactly enough is enough" {
  var tray = Tray(Order {
    tiles: 9,
    batch: batch_of(50, 0.5),
    apart: each(2.0001, 3),
    targets: [],
    shelf: [500, 500, 500, 500],
  })

  expect tray.add([40, 30, 20, 10]) and tray.add([10, 20, 30, 40])
  expect not tray.add([42, 32, 18, 8])
  expect tray.add([41, 31, 21, 7])
}

// A step is 1% of the batch.
fn takes(card: Blend, tiles: [Tile], apart: Percent, near: Percent = 5) -> Bool {
  var tray = Tray(Order {
    tiles: 1,
    batch: batch_of(50, 0.5),
    apart,
    targets: [],
    shelf: [50; 4],
    fired: tiles,
    near,
  })

  tray.add(card)
}

test "refuses a card that is too close to a fired tile, by the shares of its own batch" {
  tiles = [tile_of(1, [1, 0, 0, 0]), tile_of(2, [15, 6, 6, 3], each(fired.Verdict.bad, :unsure))]
  expect not takes([50, 20, 20, 10], tiles, 0) and takes([51, 19, 20, 10], tiles, 0)
  expect takes([52, 19, 19, 10], tiles, 2) and not takes([52, 19, 19, 10], tiles, 2.0001)

  // A third is 0.666…% from 34%.
  thirds = [tile_of(1, [1, 1, 1, 0])]
  expect takes([34, 33, 33, 0], thirds, 0.6666) and not takes([34, 33, 33, 0], thirds, 0.6667)
}

test "a card has to be near a good tile and no nearer to a bad one, and a tie will do" {
  good = tile_of(1, [50, 20, 20, 10], :good)
  expect takes([45, 22, 23, 10], [good], 2) and not takes([45, 22, 23, 10], [good], 2, 4.9999)

  bad = tile_of(2, [580, 120, 200, 100], :bad)
  expect takes([54, 16, 20, 10], [good, bad], 2) and not takes([55, 15, 20, 10], [good, bad], 2)
  expect takes([55, 15, 20, 10], [good, bad, tile_of(3, [55, 12, 23, 10], :good)], 2)
  expect takes([55, 15, 20, 10], [bad], 2) and takes([0, 0, 0, 100], [bad], 2)
}

test "refuses a card with a trace, which needn't be a whole number of steps" {
  var tray = Tray(Order {
    tiles: 9,
    batch: batch_of(50, 0.5),
    targets: [],
    shelf: [500; 4],
    trace: each(sheet.Milligrams(1.001), 1.5),
  })

  expect not tray.add([1, 49, 50, 0]) and not tray.add([48, 50, 0, 2])
  expect tray.add([0, 50, 50, 0]) and tray.add([47, 50, 0, 3])
}

test "the cards are numbered on from the highest fired tile, or from 1" {
  (count, first) = each((0, 1), (2, 21))
  tiles = [tile_of(20, [1, 0, 0, 0]), tile_of(3, [0, 1, 0, 0])].first_items(count)
  var tray =
    Tray(Order { tiles: 9, batch: batch_of(4, 1), targets: [], shelf: [9; 4], fired: tiles })
  expect tray.numbered().is_empty()
  expect tray.add([1, 1, 1, 1]) and tray.add([0, 0, 2, 2])
  expect tray.numbered().map(entry => entry.number) == [first, first + 1]
}
