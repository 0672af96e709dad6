// glaze-tiles MATERIALS
import cli
import io
import system
import ./materials
import ./sheet { Mistake }

// Chooses a varied set of glaze blends to fire as test tiles.
data Options {
  materials: cli.File,  // a CSV file of four materials
}

Options is cli.Cli { materials as "MATERIALS" }

data BadInput { message: Text }

fn read_sheet<T: Owned>(file: cli.File, read: fn(Str) -> T fails Mistake) -> T {
  text = io.read_text(file.path()) catch e { fail BadInput { message: "{e.unquoted()}" } }
  read(text) catch mistake {
    place = if mistake.line is some(line) { "{file.text()}:{line}" } else { "{file.text()}" }
    fail BadInput { message: "{place}: {mistake.message}" }
  }
}

fn report_error(exit_code: u8, message: Str) -> u8 {
  io.report(exit_code, "glaze-tiles: {system.unquoted_line(message)}")
}

fn main() -> u8 {
  options = cli.read<Options>("glaze-tiles") catch e { return cli.report(e) }
  powders = read_sheet(options.materials, text => materials.read(text)) catch e {
    return report_error(2, e.message)
  }

  for powder in powders { Console.print("{powder.name}: {powder.shelf} g") }

  0
}
