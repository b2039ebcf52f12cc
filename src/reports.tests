import ./billing { Price }
import ./samples { quote_by_weight }

// True if the text's number is within half a percent of the exact one.
fn is_close(printed: Str, exact: F64) -> Bool {
  number = printed.cut(' ').0.cut('/').0.to_float() else return false
  (number - exact).abs() <= exact * 0.005
}

fn size_of(unit: Unit) -> F64 { F64(unit.base_units.units) / 1e10 }

test "an amount of any size is printed close to its value" (
  top: packs.Count,
  bottom: packs.Count,
  unit: Unit,
) {
  printed = in_unit(Range.exactly(Ratio(top, bottom)), unit)
  expect is_close(printed, F64(top) / F64(bottom) / size_of(unit))
}

test "a usable price of any size is printed close to its value" (grams: packs.Count, price: Price) {
  unit = each(Unit.g, Unit.kg, Unit.wtoz, Unit.lb)
  printed = price_per(quote_by_weight("{grams}x1g", price), unit)
  expect is_close(printed, F64(price.units) / 100.0 / F64(grams) * size_of(unit))
}
