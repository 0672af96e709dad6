import ./fixtures { batch_of, powders, targets_of }
import ./tray { Order }

fn tray_of(chosen: [Blend]) -> Tray {
  var filled = Tray(Order {
    tiles: 30,
    batch: batch_of(50, 0.5),
    targets: targets_of("SiO2,3.125,\nKaolin %,5,"),
    shelf: [100.25, 100, 20, 100],
  })

  for card in chosen { expect filled.add(card) }
  filled
}

fn page(filled: Tray, mixed: Materials) -> Text {
  text(filled, mixed, survey.run(mixed, filled.order.targets, 1).columns)
}

test "a card has its weights, their running total and its chemistry" {
  expect page(tray_of([[40, 30, 20, 10]]), powders()) == """
    ┌─ Tile 1 ───────────────────┐
    │                add   total │
    │ ☐ Feldspar  20.0 g  20.0 g │
    │ ☐ Silica    15.0 g  35.0 g │
    │ ☐ Whiting   10.0 g  45.0 g │
    │ ☐ Kaolin     5.0 g  50.0 g │
    │                            │
    │ formers     73.64  mol %   │
    │ stiffeners   7.41  mol %   │
    │ melters     18.95  mol %   │
    │ expansion    7.09  ppm/°C  │
    │ cost         3.22  per kg  │
    │ SiO2        3.887  unity   │
    └────────────────────────────┘

    """
}

test "cards go two abreast unless a name is too long, and their edges line up" {
  filled = tray_of([[40, 30, 20, 10], [45, 30, 15, 10], [60, 30, 0, 10]])
  var mixed = powders()
  mixed[0].name = "福島長石"
  lines = page(filled, mixed).lines().map(line => unicode.display_width(line))
  expect lines == List.filled(14, 61) + List.filled(14, 30)

  mixed[0].name = "Potash feldspar, 200 mesh"
  expect page(filled, mixed).lines().size == 3 * 14
}

test "the shelf's account adds up" {
  expect shelf_text(tray_of([[40, 30, 20, 10], [45, 30, 15, 10]]), powders()) == """
    Material  On the shelf     Used     Left  Cost
    Feldspar      100.25 g   42.5 g  57.75 g  0.18
    Silica         100.0 g   30.0 g   70.0 g  0.08
    Whiting         20.0 g   17.5 g    2.5 g  0.04
    Kaolin         100.0 g   10.0 g   90.0 g  0.03
    Total                   100.0 g           0.33

    """
}

test "weights are shown as the scale shows them" {
  expect grams(100, batch_of(100, 5)) == "100 g" and grams(0, batch_of(100, 1)) == "0 g"
  expect grams(10, batch_of(10, 0.02)) == "10.00 g"
    and grams(0.005, batch_of(1, 0.005)) == "0.005 g"
}

test "a printed weight is never rounded" (weight: sheet.Grams, step: sheet.Grams) {
  batch = Batch.of(step, step) else return
  expect Milligrams.read(grams(weight, batch).trim_suffix(" g")) == weight
}
