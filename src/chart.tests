import ./chemistry { Measure }
import ./gauge { Gauge, Span }
import ./fixtures { all_blends, any_powders, any_targets, blends_of, example_targets, powders }
import ./materials
import ./ranges

fn plain_frame(found: Survey, cards: [Blend]) -> Frame {
  spans = found.promising_spans()
  Frame {
    across: Axis.of(found.columns, spans, :melters, cards, width) else panic("there is glass"),
    up: Axis.of(found.columns, spans, :stiffeners, cards, height) else panic("there is glass"),
  }
}

// The plain version places one blend at a time.
fn plain_cell(frame: Frame, blend: Blend) -> Int? {
  Frame { across, up } = frame
  (try up.cell(value(up.ratio, blend))) * width + (try across.cell(value(across.ratio, blend)))
}

fn numbered(cards: [Blend], first: Int = 1) -> List<Numbered> {
  List.filled_by(cards.size, at => Numbered { number: first + at, card: cards[at] })
}

// The chart of the promising blends.
fn page_of(found: Survey, cards: [Numbered], tiles: [Tile] = []) -> Text {
  frame = Frame.around(found, found.promising_spans(), cards.map(entry => entry.card))
    else panic("there is glass")
  text(frame, found.promising, cards, tiles)
}

test "each cell shows the best blend that falls in it" {
  found = survey.run(powders(), example_targets(), 24)
  frame = plain_frame(found, [])
  var expected = List.filled(off_chart, Char(' '))
  for cell in all_blends(24).filter_map(blend => plain_cell(frame, blend)) { expected[cell] = '·' }

  for blend in blends_of(found.promising) {
    expected[plain_cell(frame, blend) else panic("a promising blend is off the chart")] = '░'
  }

  expect expected.count(c => c == '░') > 20
  expect page_of(found, []).starts_with(framed(expected, frame.across, frame.up))
}

test "tiles and ticks are where their values are" {
  // These powders are pure, and the grid is just its corners, so both axes run from 0 to 100.
  pure = materials.read(
    "name,shelf_g,price_per_kg,SiO2,Al2O3,CaO,SnO2\n"
      + "A,1,1,100,,,\nB,1,1,,100,,\nC,1,1,,,100,\nD,1,1,,,,100"
  )
  cards: List<Blend> = [[1, 0, 0, 0], [0, 1, 0, 0], [0, 0, 1, 0], [0, 0, 0, 1]]
  found = survey.run(pure, [], 1)
  lines = page_of(found, numbered(cards)).lines()
  expect lines[1] == "   100% ┤2"
  expect lines[height] == "     0% ┤1{" ".repeat(width - 2)}3"

  // 20% is 13.8 cells along, so its tick is in column 9 + 14, and its label is centered there.
  expect lines[height + 2].starts_with("        0%            20%")
  expect lines[height + 2].ends_with("100%")
  expect lines.last() == "Not shown: 4"
}

test "numbers never run into each other" {
  var canvas = List.filled(off_chart, Char(' '))
  placed = List.filled_by(5, n => "{n + 10}").filter(number => label(edit canvas, 5, 5, number))
  var page = ""
  for c in canvas { page.push_char(c) }
  expect placed.size == 3 and page.words().map(word => Text(word)).sorted() == placed
}

test "there's no chart if nothing makes glass" {
  tin = materials.read("name,shelf_g,price_per_kg,SnO2\nA,1,1,99\nB,1,1,99\nC,1,1,99\nD,1,1,99")
  found = survey.run(tin, [], 3)
  expect Frame.around(found, ranges.overall(tin, found.columns, 3), []) is none
}

test "any survey's chart fits in 80 columns" (size: u8) {
  mixed = any_powders()
  divisions = 1 + Int(size) % 5
  found = survey.run(mixed, any_targets(mixed, all_blends(divisions)), divisions)
  spans = each(found.promising_spans(), ranges.overall(mixed, found.columns, divisions))
  cards = blends_of(found.promising).first_items(9)
  frame = Frame.around(found, spans, cards) else return
  page = text(frame, found.promising, numbered(cards))
  expect page.lines().all(line => line.char_count() <= 80)
}

test "a long label on the last tick stays within 80 columns" {
  ratio = Measure.melters.ratio(powders())
  axis = Axis {
    ratio,
    gauge: Gauge.of(ratio),
    span: Span { low: 49.0, high: 49.251 },
    cells: width,
  }

  page = framed(List.filled(off_chart, Char(' ')), axis, Axis { ..axis, cells: height })
  expect page.lines()[height + 2].ends_with(" 49.25%") and page.lines()[height + 2].size == 80
}

test "each of thirty tiles is numbered next to its cell, or is listed as not shown" {
  found = survey.run(powders(), example_targets(), 24)
  cards = blends_of(found.promising).first_items(30)
  frame = plain_frame(found, cards)
  lines = page_of(found, numbered(cards)).lines()

  var shown = List<Int>()
  for row in 0..height {
    var plain = ""
    for c in lines[height - row].char_list()[margin..] {
      plain.push_char(if c.is_digit() { c } else { ' ' })
    }

    for word in plain.words() {
      number = word.to_int() else panic("it's digits")
      cell = plain_cell(frame, cards[number - 1]) else panic("a card is off the chart")
      start = " {plain} ".find_bytes(" {word} ") else panic("it's in this row")
      expect (cell / width - row).abs() <= 1 and (cell % width - start - word.size / 2).abs() <= 2
      shown.push(number)
    }
  }

  hidden = lines[lines.size - 1].strip_prefix("Not shown: ") else ""
  numbers = shown + hidden.split(',').filter_map(word => word.trim().to_int())
  expect shown.size >= 25 and numbers.sorted() == List.filled_by(30, at => at + 1)
}

test "good and bad tiles are marked where they fall, and nothing else moves" {
  found = survey.run(powders(), example_targets(), 24)
  (frame, blends) = (plain_frame(found, []), blends_of(found.promising))
  tiles = [
    fixtures.tile_of(1, blends[0], :bad),
    fixtures.tile_of(2, blends[30], :good),
    fixtures.tile_of(3, blends[20]),
    fixtures.tile_of(4, [0, 0, 1, 0], :good),  // off the chart
  ]

  var expected = page_of(found, []).lines().map(line => line.char_list())
  for (blend, mark) in [(blends[0], Char('x')), (blends[30], Char('+'))] {
    cell = plain_cell(frame, blend) else panic("a promising blend is off the chart")
    expected[height - cell / width][margin + cell % width] = mark
  }

  lines = page_of(found, [], tiles).lines().map(line => line.char_list())
  expect lines[..lines.size - 1] == expected and lines[lines.size - 1].size <= 80
}

test "where tiles crowd, the numbers come first and then the good ones" {
  found = survey.run(powders(), example_targets(), 24)
  card = blends_of(found.promising)[30]
  tiles =
    List.filled_by(20, at => fixtures.tile_of(at + 1, card, if at < 18 { :bad } else { :good }))
  page = page_of(found, numbered([card], 21), tiles)
  rows = page.lines()[1..=height].join("")
  expect rows.count("21") == 1 and rows.count("+") == 2 and rows.count("x") == 5
}
