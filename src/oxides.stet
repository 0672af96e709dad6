// The oxides that an analysis may list, and what each does in a glaze.

pub type Role = former | stiffener | melter | other

// `molar_mass` is in milligrams. `expansion` is what a glaze made only of this oxide would expand
// by, in parts per ten million for each °C.
pub table Oxide | formula: Str | role: Role | molar_mass: Int | expansion: Int {
  silica        | "SiO2"       | :former    | 60_084          | 35
  boron         | "B2O3"       | :former    | 69_620          | 31
  phosphorus    | "P2O5"       | :former    | 141_945         | 67
  alumina       | "Al2O3"      | :stiffener | 101_961         | 63
  lithium       | "Li2O"       | :melter    | 29_881          | 68
  sodium        | "Na2O"       | :melter    | 61_979          | 387
  potassium     | "K2O"        | :melter    | 94_196          | 331
  magnesium     | "MgO"        | :melter    | 40_304          | 26
  calcium       | "CaO"        | :melter    | 56_077          | 148
  strontium     | "SrO"        | :melter    | 103_619         | 130
  barium        | "BaO"        | :melter    | 153_326         | 129
  zinc          | "ZnO"        | :melter    | 81_379          | 94
  lead          | "PbO"        | :melter    | 223_199         | 83
  titanium      | "TiO2"       | :other     | 79_866          | 144
  zirconium     | "ZrO2"       | :other     | 123_223         | 20
  tin           | "SnO2"       | :other     | 150_709         | 20
  iron          | "Fe2O3"      | :other     | 159_688         | 125
  manganese     | "MnO"        | :other     | 70_937          | 50
  chromium      | "Cr2O3"      | :other     | 151_990         | 170
  cobalt        | "CoO"        | :other     | 74_933          | 147
  nickel        | "NiO"        | :other     | 74_693          | 133
  copper        | "CuO"        | :other     | 79_545          | 73
}

pub fn by_formula(formula: Str) -> Oxide? {
  Oxide.all.first_where(oxide => oxide.formula.equals_no_case_ascii(formula))
}

expect by_formula("al2o3") == :alumina
expect by_formula("Si02") is none
