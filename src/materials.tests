import sim
import ./fixtures { mistake_in }

const header = "name,shelf_g,price_per_kg,SiO2,CaO,LOI\n"
const three_rows = "A,10,1,100,,\nB,10,1,50,50,\nC,10,1,,56,44\n"

fn mistake_in_file(text: Str) -> Text { mistake_in(() => read(text)) }
fn mistake_in_row(row: Str) -> Text { mistake_in_file(header + three_rows + row) }

test "reads a file as a spreadsheet saves it" {
  found = read(
    "\u{feff}Name, Shelf_G ,price_per_kg,sio2,CAO,Notes\r\n"
      + "\"Spar, soda\", 12.5 ,4.2,68.1234,30,old bag\r\n"
      + "B,0,0,100,,\r\nC,1,1,,96,\r\nD,1,1,50,50,\r\n,,,,,\r\n"
  )
  expect found[0].name == "Spar, soda" and found[0].shelf == 12.5 and found[0].price_per_kg == 4.2
  expect found[0].analysis.get(:silica) == 68.1234 and not found[1].analysis.has(:calcium)
  expect found[2].analysis.get(:calcium) == 96
}

test "points out a mistake in a row" {
  expect mistake_in_row("D,1,1,100,,") == "none"
  expect mistake_in_row(",1,1,100,,") == "5: name is blank"
  expect mistake_in_row("a,1,1,100,,") == "5: a is listed twice"
  expect mistake_in_row("D,,1,100,,") == "5: shelf_g is blank"
  expect mistake_in_row("D,1,,100,,") == "5: price_per_kg is blank"
  expect mistake_in_row("\"D\nE\",1,1,100,,") == "5: {fixtures.open_quote}"
  expect mistake_in_row("\"D{each("\t", "\u{1b}")}E\",1,1,100,,")
    == "5: name has a line break or another control character"
  expect mistake_in_row("D,{each("-1", "lots", "1000001", "0.0001")},1,100,,")
    == "5: shelf_g has to be a number from 0 to 1000000, with at most 3 decimal places"
  expect mistake_in_row("D,1,1,{each("-1", "NaN", "1e30", "0.00001")},,")
    == "5: SiO2 has to be a number from 0 to 1000000, with at most 4 decimal places"
}

test "an analysis has to total about 100%" {
  expect mistake_in_row(each("D,1,1,60,45,", "D,1,1,60,30,5", "D,1,1,,56,44")) == "none"
  expect mistake_in_row("D,1,1,,56,")
    == "5: the analysis totals 56%, not about 100%. The LOI may be missing"
  expect mistake_in_row("D,1,1,60,45,0.1") == "5: the analysis totals 105.1%, not about 100%"
  expect mistake_in_row("D,1,1,0.6,0.3,0.1") == "5: the analysis totals 1%, not about 100%"
  expect mistake_in_row("D,1,1,,,")
    == "5: the analysis totals 0%, not about 100%. The LOI may be missing"
}

test "points out a mistake in the file as a whole" {
  expect mistake_in_file(header + three_rows) == "0: there have to be 4 materials, not 3"
  expect mistake_in_row("D,1,1,99,,\nE,1,1,99,,") == "0: there have to be 4 materials, not 5"
  expect mistake_in_file("") == "0: there is no column name"
  expect mistake_in_file("name,shelf_g,price_per_kg,Si02\n") == "0: the column \"si02\" isn't known"
  expect mistake_in_file("name,shelf_g,price_per_kg,CaO,cao\n").starts_with("1: ")
  expect mistake_in_row("D,1,1").starts_with("5: ")
}

test "a bad number is pointed out in every column" {
  columns = ["shelf_g", "price_per_kg", "LOI"] + Oxide.all.map(oxide => oxide.formula)
  bad = each(0..25)
  good_row = columns.map(_ => "4.4").join(",")
  bad_row = List.filled_by(columns.size, at => if at == bad { "4..4" } else { "4.4" }).join(",")
  expect mistake_in_file("name,{columns.join(",")}\nA,{good_row}\nB,{bad_row}\n")
    .starts_with("3: {columns[bad]} has to be a number")
}

test "the limits on an analysis's total are exact" {
  expect mistake_in_row("D,1,1,60,30,4.9999") == "5: the analysis totals 94.9999%, not about 100%"
  expect mistake_in_row("D,1,1,60,45.0001,") == "5: the analysis totals 105.0001%, not about 100%"
}

test "an analysis that is typed as fractions is refused, though it has no LOI" {
  text = """
    name,shelf_g,price_per_kg,SiO2,Al2O3,Na2O,K2O,CaO,B2O3
    Feldspar,1500,4.20,0.685,0.17,0.03,0.10,0.003,
    Silica,1000,2.60,99.7,0.1,,,,
    Wollastonite,800,3.10,51.7,,,,48.3,
    Frit,600,9.00,46.5,,10.3,,20.1,23.1
    """
  expect mistake_in_file(text)
    == "2: the analysis totals 0.988%, not about 100%. The LOI may be missing"
}

type Loss = no_column | blank | given

// The total is drawn first, in ten-thousandths of a percent, and then shared out among the columns.
test "an analysis is read exactly when it totals from 95% to 105%, with any LOI" (loss: Loss) {
  total = sim.one_of([0, 10_000, 950_000, 1_050_000, Sim.below(1_200_000)]) + Sim.below(3) - 1
  if total < 0 { return }
  lost = if loss is :given { Sim.below(total + 1) } else { 0 }
  silica = Sim.below(total - lost + 1)
  other = sim.one_of(Oxide.all.filter(oxide => oxide != :silica))

  var rows: List<Text> = ["A,1,1,100,", "B,1,1,100,", "C,1,1,100,"]
  at = Sim.below(4)
  rows.insert(at, "D,1,1,{FourPlaces.units(silica)},{FourPlaces.units(total - lost - silica)}")
  rows.insert(0, "name,shelf_g,price_per_kg,SiO2,{other.formula}")
  if loss is not :no_column {
    for edit row in rows { row.add(",") }
    rows[0].add("LOI")
    if loss is :given { rows[at + 1].add("{FourPlaces.units(lost)}") }
  }

  found = mistake_in_file(rows.join("\n"))
  percent = FourPlaces.units(total)
  expect (found == "none") == (95 <= percent <= 105)
  expect found == "none"
    or found.starts_with("{at + 2}: the analysis totals {percent.text().without_trailing_zeros()}%")
  expect found.contains("LOI may be missing") == (percent < 95 and loss is not :given)
}

test "a decimal comma that leaves the total in range is refused by its note" {
  text = "name,shelf_g,price_per_kg,SiO2,Al2O3,Na2O,K2O,CaO,LOI,notes\n"
    + "Feldspar,1500,4.20,68,5,17.0,3.0,10.0,0.3,0.3\n"
  expect mistake_in_file(text)
    == "2: the note \"0.3\" is only a number, so it may come from a decimal comma"
}
