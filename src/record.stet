// The record of a firing: a CSV file with a row for each tile, whose result the teacher fills in.
import ./cards { figure, is_figure_of }
import ./chemistry { Blend }
import ./materials { Materials }
import ./tray { Order, Tray, milligrams }

// Each of the other columns is named after a material.
pub const own_columns: List<Text> = ["tile", "batch_g", "result", "notes"]

pub fn text(tray: Tray, powders: Materials) -> Text {
  var page = "tile,batch_g,{powders.map(powder => quoted(powder.name)).join(",")},result,notes\n"
  for at, card in tray.cards {
    page.add("{at + 1},{weight_cells(tray.order, card).join(",")},,\n")
  }

  page
}

// A name has no line breaks.
fn quoted(name: Str) -> Text {
  if name.has(',') or name.has('"') { "\"{name.replace("\"", "\"\"")}\"" } else { name }
}

fn weight_cells(order: Order, card: Blend) -> List<Text> {
  // The batch comes first and then each material, all written exactly.
  claim result.size == 5 and is_figure_of(result[0], order.batch.weight.units)
  claim every slot in 0..4 {
    is_figure_of(result[slot + 1], milligrams(order, card[slot]))
  }

  batch = order.batch
  List.filled_by(
    5,
    at => figure(if at == 0 { batch.weight } else { batch.grams(card[at - 1]) }, batch),
  )
}
