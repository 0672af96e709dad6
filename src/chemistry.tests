import ./fixtures { powders }

fn measured(label: Str, blend: Blend) -> Text? {
  measure = by_label(label, powders()) else panic("no such measure")
  measure.ratio(powders()).text(blend, 3)
}

// The expected numbers were worked out separately, from the analyses and the atomic weights.
test "the classic 4-3-2-1 glaze" {
  blend: Blend = [40, 30, 20, 10]
  expect measured("formers", blend) == "73.641"
  expect measured("stiffeners", blend) == "7.413"
  expect measured("melters", blend) == "18.947"
  expect measured("expansion", blend) == "7.087"
  expect measured("cost", blend) == "3.220"
  expect measured("SiO2", blend) == "3.887"
  expect measured("CaO", blend) == "0.756"
  expect measured("SiO2:Al2O3", blend) == "9.935"
  expect measured("Kaolin %", blend) == "10.000"
}

test "a measure that would divide by zero has no value" {
  expect measured("SiO2", [0, 1, 0, 0]) is none
  expect measured("SiO2:Al2O3", [0, 0, 1, 0]) is none
  expect measured("PbO", [1, 1, 1, 1]) == "0.000"
}

test "every measure is found by its label, in any case" (measure: Measure) {
  label = measure.label(powders())
  expect by_label(each(label, label.upper_ascii()), powders()) == measure
}

test "other labels aren't measures" {
  expect by_label(each("", "%", "Talc %", "Kaolin", "SiO2:", ":", "gloss"), powders()) is none
}
