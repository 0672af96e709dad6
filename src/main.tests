// The tests in command/ run the real main on a simulated machine, with a file for each subject.
// These are the helpers that they share.
import server/scenarios { CommandResult, run_command, write_file }
import ./chemistry
import ./fixtures
import ./sheet { Grams }

// The scene starts with the example's materials in m.csv, and its targets in t.csv.
pub fn with_tool(scene: fn()) {
  scenarios.run(main, autostart: false, () => {
    write_file("m.csv", fixtures.materials_csv)
    write_file("t.csv", fixtures.targets_csv)
    scene()
  })
}

// The example's materials, with these grams on the shelf.
pub fn write_shelf(
  feldspar: Grams = 1500,
  silica: Grams = 1000,
  whiting: Grams = 800,
  kaolin: Grams = 600,
) {
  write_file(
    "m.csv",
    fixtures.materials_csv
      .replace("Feldspar,1500", "Feldspar,{feldspar}")
      .replace("Silica,1000", "Silica,{silica}")
      .replace("Whiting,800", "Whiting,{whiting}")
      .replace("Kaolin,600", "Kaolin,{kaolin}"),
  )
}

pub fn write_targets(rows: Str) { write_file("t.csv", "measure,min,max\n{rows}\n") }

// The blends that meet these targets lie on a line, with feldspar in place of silica.
pub fn write_line_of_blends(feldspar_percents: Str) {
  write_targets("Feldspar %,{feldspar_percents}\nWhiting %,20,20\nKaolin %,10,10")
}

pub const record_header = "tile,batch_g,Feldspar,Silica,Whiting,Kaolin,result,notes\n"

pub fn write_record(rows: Str, name: Str = "first.csv") { write_file(name, record_header + rows) }

pub fn run_csv(options: Str) -> CommandResult { run_command("m.csv t.csv --csv {options}") }

// What --csv gives for these rows, which stop before the result.
pub fn recorded(rows: [Text], warning: Str? = none) -> CommandResult {
  CommandResult {
    exit_code: if warning is none { 0 } else { 1 },
    stdout: record_header + rows.map(row => "{row},,\n").join(""),
    stderr: warning.map(why => "glaze-tiles: {why}\n") else "",
  }
}

// The same for 100 g cards from the line of blends, which have these grams of feldspar.
pub fn line_cards(first_number: Int, feldspar: [Int], warning: Str? = none) -> CommandResult {
  rows = List.filled_by(
    feldspar.size,
    at => "{first_number + at},100.0,{feldspar[at]}.0,{70 - feldspar[at]}.0,20.0,10.0",
  )
  recorded(rows, warning)
}

pub fn refusal(message: Str) -> CommandResult {
  CommandResult { exit_code: 2, stderr: "glaze-tiles: {message}\n" }
}

// The four weights on each printed card, in milligrams.
pub fn printed_cards(report: Str) -> List<chemistry.Blend> {
  columns = ["Feldspar", "Silica", "Whiting", "Kaolin"].map(name => {
    report.split_text("☐ {name}").list()[1..].map(rest => {
      grams = sheet.Milligrams.read(rest.trim_start().cut(' ').0) else panic("it's a weight")
      grams.units
    })
  })

  List.filled_by(
    columns[0].size,
    at => materials.by_slot(slot => chemistry.Part(columns[slot][at])),
  )
}
