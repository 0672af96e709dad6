// Prints a weighing card for each tile, and what the tiles take from the shelf.
import unicode
import ./chemistry { Blend }
import ./materials { Materials }
import ./sheet { Milligrams }
import ./survey { Column }
import ./tray { Tray }
import ./weighing { Batch }

const page_width = 80

// Cards are printed two abreast, if they fit.
pub fn text(tray: Tray, powders: Materials, columns: [Column]) -> Text {
  bodies = tray.cards.map(card => body(card, tray.order.batch, powders, columns))
  width =
    bodies.flat_map(lines => lines.map(line => unicode.display_width(line))).max() else return ""
  boxes = List.filled_by(bodies.size, at => boxed("Tile {at + 1}", bodies[at], width))
  abreast = if 2 * (width + 4) + 1 <= page_width { 2 } else { 1 }

  var page = ""
  for row in boxes.chunks(abreast) {
    for line in 0..row[0].size { page.add("{row.map(box => box[line]).join(" ")}\n") }
  }

  page
}

// The running total is what the scale shows if all four go into one cup.
fn body(card: Blend, batch: Batch, powders: Materials, columns: [Column]) -> List<Text> {
  var weights: List<List<Text>> = [["", "add", "total"]], so_far = 0
  for slot, powder in powders {
    so_far += card[slot]
    weights.push([
      "☐ {powder.name}",
      grams(batch.grams(card[slot]), batch),
      grams(batch.grams(so_far), batch),
    ])
  }

  var measures = List<List<Text>>()
  for column in columns {
    if column.measure is :share(_) { continue }  // The weights already show it.
    value = column.ratio.text(card, column.places()) else "-"
    measures.push([column.measure.label(powders), value, column.measure.unit()])
  }

  table = unicode.format_table(weights, [:left, :right, :right])
    + "\n"
    + unicode.format_table(measures, [:left, :right])
  table.lines().map(line => Text(line))
}

fn boxed(title: Str, lines: [Text], width: Int) -> List<Text> {
  var box: List<Text> = ["┌─{unicode.pad_end(" {title} ", width, '─')}─┐"]
  for line in lines { box.push("│ {unicode.pad_end(line, width)} │") }
  box.push("└─{"─".repeat(width)}─┘")
  box
}

// Shows as many decimal places as the scale does, or more if it takes more to be exact.
fn grams(weight: Milligrams, batch: Batch) -> Text {
  var digits = weight.text(), unit = 10
  while unit <= 1000 and weight.units % unit == 0 and batch.step.units % unit == 0 {
    _ = digits.pop()
    unit *= 10
  }

  "{digits.trim_suffix(".")} g"
}

pub fn shelf_text(tray: Tray, powders: Materials) -> Text {
  batch = tray.order.batch
  var rows: List<List<Text>> = [["Material", "On the shelf", "Used", "Left", "Cost"]]
  var total_cost = 0.0
  for slot, powder in powders {
    shelf = tray.order.shelf[slot]
    used = batch.grams(tray.used(slot))
    cost = F64(used) / 1000.0 * F64(powder.price_per_kg)
    total_cost += cost
    rows.push([
      powder.name,
      grams(shelf, batch),
      grams(used, batch),
      grams(shelf - used, batch),
      cost.to_fixed(2),
    ])
  }

  rows.push(["Total", "", grams(batch.weight * tray.cards.size, batch), "", total_cost.to_fixed(2)])
  unicode.format_table(rows, [:left, :right, :right, :right, :right])
}
