// What the tests of several modules share.
import ./materials { Materials }

pub const materials_csv: [u8] = embed "../examples/materials.csv"

// Feldspar, silica, whiting and kaolin.
pub fn powders() -> Materials { materials.read(materials_csv.utf8_lossy()) }
