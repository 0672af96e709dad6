// Prints a weighing card for each tile, and what the tiles take from the shelf.
import decimal
import unicode
import ./chemistry { Blend }
import ./fired
import ./materials { Materials, Slot }
import ./sheet { Milligrams }
import ./survey { Column }
import ./tray { Order, Tray, milligrams, weighs_a_batch }
import ./weighing { Batch }

const page_width = 80

// Cards are printed two abreast, if they fit.
pub fn text(tray: Tray, powders: Materials, columns: [Column]) -> Text {
  proved require tray.suits(powders)

  bodies = tray.cards.map(card => body(tray.order, card, powders, columns))
  width =
    bodies.flat_map(lines => lines.map(line => unicode.display_width(line))).max() else return ""
  numbered = tray.numbered()
  boxes = List.filled_by(bodies.size, at => boxed("Tile {numbered[at].number}", bodies[at], width))
  abreast = if 2 * (width + 4) + 1 <= page_width { 2 } else { 1 }

  var page = ""
  for row in boxes.chunks(abreast) {
    for line in 0..row[0].size { page.add("{row.map(box => box[line]).join(" ")}\n") }
  }

  page
}

// The cell is exactly this many milligrams, written in grams with up to three decimal places.
spec fn shows(cell: Str, milligrams: Int) -> Bool {
  cell.bytes == fixed_point_text(milligrams, 3) + " g"
    or (milligrams % 10 == 0 and cell.bytes == fixed_point_text(milligrams / 10, 2) + " g")
    or (milligrams % 100 == 0 and cell.bytes == fixed_point_text(milligrams / 100, 1) + " g")
    or (milligrams % 1000 == 0 and cell.bytes == fixed_point_text(milligrams / 1000, 0) + " g")
}

// The running total is what the scale shows if all four go into one cup.
fn weight_rows(order: Order, card: Blend, powders: Materials) -> List<List<Text>> {
  proved require weighs_a_batch(order, card)

  // Each material has a row with its name, its steps in grams, and the total so far.
  claim result.size == 4 and every slot, row in result {
    row.size == 3
      and row[0].bytes == "☐ ".bytes + powders[slot].name.bytes
      and shows(row[1], milligrams(order, card[slot]))
      and shows(row[2], milligrams(order, card[..=slot].sum()))
  }

  // The last total is the batch.
  claim shows(result[3][2], order.batch.weight.units)

  batch = order.batch
  List.filled_by(4, slot => [
    "☐ {powders[slot].name}",
    grams(batch.grams(card[slot]), batch),
    grams(batch.grams(card[..=slot].sum()), batch),
  ])
}

fn body(order: Order, card: Blend, powders: Materials, columns: [Column]) -> List<Text> {
  proved require weighs_a_batch(order, card)

  var weights: List<List<Text>> = [["", "add", "total"]]
  weights.append(weight_rows(order, card, powders))

  var measures = List<List<Text>>()
  for column in columns {
    if column.measure is :share(_) { continue }  // The weights already show it.
    value = column.ratio.text(card, column.places()) else "-"
    measures.push([column.measure.label(powders), value, column.measure.unit()])
  }

  var table = unicode.format_table(weights, [:left, :right, :right])
    + "\n"
    + unicode.format_table(measures, [:left, :right])
  if fired.nearest(order.fired, :good, card, order.batch.steps) is some(good) {
    table.add("\nNearest good tile: {good.number}\n")
  }

  table.lines().map(line => Text(line))
}

fn boxed(title: Str, lines: [Text], width: Int) -> List<Text> {
  var box: List<Text> = ["┌─{unicode.pad_end(" {title} ", width, '─')}─┐"]
  for line in lines { box.push("│ {unicode.pad_end(line, width)} │") }
  box.push("└─{"─".repeat(width)}─┘")
  box
}

fn grams(weight: Milligrams, batch: Batch) -> Text {
  claim shows(result, weight.units)

  "{figure(weight, batch)} g"
}

// This is `shows` without the unit.
pub spec fn is_figure_of(cell: Str, milligrams: Int) -> Bool {
  cell.bytes == fixed_point_text(milligrams, 3)
    or (milligrams % 10 == 0 and cell.bytes == fixed_point_text(milligrams / 10, 2))
    or (milligrams % 100 == 0 and cell.bytes == fixed_point_text(milligrams / 100, 1))
    or (milligrams % 1000 == 0 and cell.bytes == fixed_point_text(milligrams / 1000, 0))
}

// Shows as many decimal places as the scale does, or more if it takes more to be exact.
pub fn figure(weight: Milligrams, batch: Batch) -> Text {
  claim is_figure_of(result, weight.units)

  places = if is_multiple(weight, batch, 1000) {
    0
  } else if is_multiple(weight, batch, 100) {
    1
  } else if is_multiple(weight, batch, 10) {
    2
  } else {
    3
  }

  decimal.text(weight.units / 10.pow(3 - places), places)
}

fn is_multiple(weight: Milligrams, batch: Batch, unit: Int) -> Bool {
  weight.units % unit == 0 and batch.step.units % unit == 0
}

pub fn shelf_text(tray: Tray, powders: Materials) -> Text {
  batch = tray.order.batch
  var rows: List<List<Text>> = [["Material", "On the shelf", "Used", "Left", "Cost"]]
  var total_cost = 0.0
  for slot, powder in powders {
    cost = F64(batch.grams(tray.used(slot))) / 1000.0 * F64(powder.price_per_kg)
    total_cost += cost
    Account { there, used, left } = account(tray, slot)
    rows.push([powder.name, there, used, left, cost.to_fixed(2)])
  }

  rows.push(["Total", "", grams(batch.weight * tray.cards.size, batch), "", total_cost.to_fixed(2)])
  unicode.format_table(rows, [:left, :right, :right, :right, :right])
}

data Account { there: Text, used: Text, left: Text }

fn account(tray: Tray, slot: Slot) -> Account {
  // What is shown as used is the sum of the cards' weights, and no more than is shown as there.
  claim {
    there = tray.order.shelf[slot].units
    used = tray.cards.sum(card => milligrams(tray.order, card[slot]))
    used <= there
      and shows(result.there, there)
      and shows(result.used, used)
      and shows(result.left, there - used)
  }

  batch = tray.order.batch
  (there, used) = (tray.order.shelf[slot], batch.grams(tray.used(slot)))
  prove every n in 0..=tray.cards.size {
    tray.cards[..n].sum(card => milligrams(tray.order, card[slot]))
      == milligrams(tray.order, tray.cards[..n].sum(card => card[slot]))
  }

  Account { there: grams(there, batch), used: grams(used, batch), left: grams(there - used, batch) }
}
