expect WrittenUnit.read("Fl. Oz.") == :clear(:floz)
expect WrittenUnit.read("#") == :clear(:lb)
expect WrittenUnit.read("OZ") == :ounce
expect WrittenUnit.read("bunch") is none

test "a house spelling reads back" (unit: WrittenUnit) {
  expect WrittenUnit.read(unit.spelling()) == unit
}

test "the US measures agree with each other" {
  expect Unit.lb.base_units == Unit.wtoz.base_units * 16
  expect Unit.pt.base_units == Unit.floz.base_units * 16
  expect Unit.qt.base_units == Unit.pt.base_units * 2
  expect Unit.gal.base_units == Unit.qt.base_units * 4

  cubic_inch: Factor = 16.387064
  expect Unit.gal.base_units == cubic_inch * 231
}
