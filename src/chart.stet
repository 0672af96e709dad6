// Charts the blends in the terminal, with melters across and stiffeners up. Formers are the rest.
import ./axis { Axis, value }
import ./chemistry { Blend }
import ./fired { Tile, Verdict }
import ./gauge { Span }
import ./region { Region }
import ./shading { height, off_chart, width }
import ./survey { Survey }
import ./tray { Numbered }

const margin = 9  // the columns that the left axis takes

// The part of the plane that the chart shows.
pub data Frame { across: Axis, up: Axis }

// Takes in the cards, and `spans`, which has one for each of the survey's columns. There's no frame
// if no blend in those has any formers, stiffeners or melters.
pub fn Frame.around(found: Survey, spans: [Span], cards: [Blend]) -> Frame? {
  Frame {
    across: try Axis.of(found.columns, spans, :melters, cards, width),
    up: try Axis.of(found.columns, spans, :stiffeners, cards, height),
  }
}

// Shades the blends, and then numbers the cards and marks the fired `tiles`.
pub fn text(frame: Frame, blends: Region, cards: [Numbered], tiles: [Tile] = []) -> Text {
  Frame { across, up } = frame
  promising = shading.marked(blends, across, up)
  possible = shading.marked(Region.whole(blends.divisions), across, up)

  var canvas = List.filled_by(off_chart, at => if promising[at] {
    '░'
  } else if possible[at] {
    '·'
  } else {
    ' '
  })

  var unlabeled = List<Text>()
  for Numbered { number, card } in cards {
    if not place(edit canvas, across, up, card, "{number}") { unlabeled.push("{number}") }
  }

  for (verdict, mark) in [(Verdict.good, "+"), (Verdict.bad, "x")] {
    for tile in tiles {
      if tile.verdict == verdict { _ = place(edit canvas, across, up, tile.milligrams(), mark) }
    }
  }

  var page = framed(canvas, across, up)
  page.add("░ promising   · off target   Numbers are tiles, moved a little where they crowd.\n")
  if tiles.any(tile => tile.verdict != :unsure) {
    page.add("+ good   x bad   These are fired tiles, also moved a little, where there's room.\n")
  }

  if not unlabeled.is_empty() { page.add("Not shown: {unlabeled.join(", ")}\n") }
  page
}

// Returns false if the blend is off the chart, or there's no room for its word.
fn place(edit canvas: [Char], across: Axis, up: Axis, blend: Blend, word: Str) -> Bool {
  across.cell(value(across.ratio, blend)) is some(x)
    and up.cell(value(up.ratio, blend)) is some(y)
    and label(edit canvas, x, y, word)
}

const nudges = [
  (0, 0),
  (-1, 0),
  (1, 0),
  (0, 1),
  (0, -1),
  (-2, 0),
  (2, 0),
  (-1, 1),
  (1, 1),
  (-1, -1),
  (1, -1),
]

// Writes a number or a mark at or next to the cell, unless it would run into a number or cover a
// mark wherever it went.
fn label(edit canvas: [Char], x: Int, y: Int, word: Str) -> Bool {
  for (right, above) in nudges {
    (start, row) = (x + right - word.size / 2, y + above)
    end = start + word.size
    if start < 0 or end > width or row < 0 or row >= height { continue }

    edit line = canvas[row * width..(row + 1) * width]
    if line[max(start - 1, 0)..min(end + 1, width)].any(c => c.is_digit()) { continue }
    if line[start..end].any(c => c is '+' | 'x') { continue }
    for at, byte in word.bytes { line[start + at] = Char(byte) }
    return true
  }

  false
}

fn framed(canvas: [Char], across: Axis, up: Axis) -> Text {
  var page = "Stiffeners\n"
  row_ticks = up.ticks()
  for row in reverse 0..height {
    var line = if row_ticks.get(row) is some(tick) {
      "{tick.pad_start(margin - 2)} ┤"
    } else {
      "{" ".repeat(margin - 1)}│"
    }

    for c in canvas[row * width..(row + 1) * width] { line.push_char(c) }
    page.add("{line.trim_end()}\n")
  }

  column_ticks = across.ticks()
  var rule = "{" ".repeat(margin - 1)}└", numbers = ""
  for column in 0..width {
    rule.add(if column_ticks.has(column) { "┬" } else { "─" })
  }

  for column, tick in column_ticks {
    start = min(column - tick.size / 2, width + 1 - tick.size)  // This keeps it within 80 columns.
    numbers = numbers.pad_end(margin + start) + tick
  }

  page.add("{rule}\n{numbers}\n{"Melters".pad_start(margin + width)}\n")
  page
}
