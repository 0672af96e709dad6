// In milligrams for each mole.
const atomic_weights: Map<Text, Int> = Map.of_pairs([
  ("Li", 6_941),
  ("B", 10_811),
  ("Na", 22_990),
  ("Mg", 24_305),
  ("Al", 26_982),
  ("Si", 28_086),
  ("P", 30_974),
  ("K", 39_098),
  ("Ca", 40_078),
  ("Ti", 47_867),
  ("Cr", 51_996),
  ("Mn", 54_938),
  ("Fe", 55_845),
  ("Co", 58_933),
  ("Ni", 58_693),
  ("Cu", 63_546),
  ("Zn", 65_380),
  ("Sr", 87_620),
  ("Zr", 91_224),
  ("Sn", 118_710),
  ("Ba", 137_327),
  ("Pb", 207_200),
])

test "each molar mass agrees with its formula, to within the rounding of the atomic weights" {
  oxide = each(Oxide.all)
  (metal, some(oxygens)) = oxide.formula.cut('O') else panic("it's an oxide")
  weight = atomic_weights.get(metal.trim_suffix("2")) else panic("the element isn't listed")
  expected =
    weight * (if metal.ends_with("2") { 2 } else { 1 }) + 15_999 * (oxygens.to_int() else 1)
  expect (oxide.molar_mass - expected).abs() <= 2
}
