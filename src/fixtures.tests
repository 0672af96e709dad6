// What the tests of several modules share.
import ./materials { Materials }
import ./targets { Target }

pub const materials_csv: [u8] = embed "../examples/materials.csv"
pub const targets_csv: [u8] = embed "../examples/targets.csv"

// Feldspar, silica, whiting and kaolin.
pub fn powders() -> Materials { materials.read(materials_csv.utf8_lossy()) }

pub fn targets_of(rows: Str) -> List<Target> { targets.read("measure,min,max\n{rows}", powders()) }

pub fn example_targets() -> List<Target> { targets.read(targets_csv.utf8_lossy(), powders()) }
