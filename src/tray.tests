import ./fixtures { batch_of, targets_of }

test "refuses each kind of bad card" {
  var tray = Tray(Order {
    tiles: 3,
    batch: batch_of(50, 0.5),
    targets: targets_of("Kaolin %,10,"),
    shelf: [40.4, 500, 500, 500],
  })

  expect tray.add([40, 30, 20, 10])
  expect not tray.add([40, 30, 20, 10])  // the same again
  expect not tray.add([40, 30, 19, 10])  // a step short
  expect not tray.add([40, 31, 20, 9])   // off target
  expect not tray.add([41, 29, 20, 10])  // 0.1 g more feldspar than there is
  expect tray.add([40, 29, 21, 10])
  expect tray.add([0, 50, 20, 30])
  expect not tray.add([0, 40, 30, 30])  // no tile is left
  expect tray.cards.size == 3 and tray.used(0) == 80
}

test "refuses a card that is too close to any other, and exactly enough is enough" {
  var tray = Tray(Order {
    tiles: 9,
    batch: batch_of(50, 0.5),
    apart: each(2.0001, 3),
    targets: [],
    shelf: [500, 500, 500, 500],
  })

  expect tray.add([40, 30, 20, 10]) and tray.add([10, 20, 30, 40])
  expect not tray.add([42, 32, 18, 8])
  expect tray.add([41, 31, 21, 7])
}
