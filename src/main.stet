// glaze-tiles MATERIALS TARGETS
import cli
import io
import system
import ./grid
import ./materials
import ./sheet { Mistake }
import ./survey
import ./targets

// Chooses a varied set of glaze blends to fire as test tiles.
data Options {
  materials: cli.File,          // a CSV file of four materials
  targets: cli.File,            // a CSV file of target ranges
  grid: grid.Divisions = 1000,  // try blends in steps of 1/N of the batch
}

Options is cli.Cli { materials as "MATERIALS", targets as "TARGETS" }

data BadInput { message: Text }

fn read_sheet<T: Owned>(file: cli.File, read: fn(Str) -> T fails Mistake) -> T {
  text = io.read_text(file.path()) catch e { fail BadInput { message: "{e.unquoted()}" } }
  read(text) catch mistake {
    place = if mistake.line is some(line) { "{file.text()}:{line}" } else { "{file.text()}" }
    fail BadInput { message: "{place}: {mistake.message}" }
  }
}

fn report_error(exit_code: u8, message: Str) -> u8 {
  io.report(exit_code, "glaze-tiles: {system.unquoted_line(message)}")
}

fn run(options: Options) {
  powders = read_sheet(options.materials, text => materials.read(text))
  wanted = read_sheet(options.targets, text => targets.read(text, powders))
  found = survey.run(powders, wanted, options.grid)
  Console.print("{found.promising.size()} of {grid.blend_count(options.grid)} blends are promising")
}

fn main() -> u8 {
  options = cli.read<Options>("glaze-tiles") catch e { return cli.report(e) }
  run(options) catch e { return report_error(2, e.message) }

  0
}
