test "a price is for a case, or for a unit of weight or volume" {
  expect Per.read(each("case", "Case", "cs", "CS")) == :case
  expect Per.read(each("lb", "Lbs.", "#")) == :unit(:clear(:lb))
  expect Per.read("Fl. Oz.") == :unit(:clear(:floz))
  expect Per.read("OZ") == :unit(:ounce)
}

test "a price is for nothing else" {
  for cell in ["ea", "ct", "dz", "box", "100g", "1lb", "/lb", ".lb", ".", "pound", "cs.", "cases"] {
    expect (cell, Per.read(cell)) == (cell, none)
  }
}

fn billed(code: Str, price: Price, cell: Str, known: Details = Details {}) -> Text {
  per = Per.read(cell) else panic("that's a case or a unit")
  ratios.with_point(case_cents(price, per, packs.parse(code), known), 2)
}

expect billed("4x12-16lb", 4.89, "case") == "4.89"

test "the fullest case is budgeted for" {
  lemons = Details { piece_grams: Range.between(Ratio(100), Ratio(125)), density: Ratio(5, 4) }
  expect billed("4x12-16lb", 4.89, "lb") == "312.96"
  expect billed("2x40-50ct", 2, "kg", lemons) == "25.00"
  expect billed("2x40-50ct", 2, "l", lemons) == "20.00"
}

test "brine and trimmings are billed too" {
  expect billed("6x400g (dr 240g)", 10, "kg", Details { yield_percent: 50 }) == "24.00"
}

test "a case is rounded up once, and only if it has part of a cent" {
  expect billed("3x0.1kg", 10, "kg") == "3.00"
  expect billed("1000.000001g", 10, "kg") == "10.01"
  expect billed("100x1g", 0.01, "kg") == "0.01"
}

test "the form settles an ounce, whatever the pack's unit" {
  expect billed("1lb", 1, "oz", Details { form: :solid }) == "16.00"
  expect billed("1gal", 1, "oz", Details { form: :liquid }) == "128.00"
  expect billed("1lb", 1, "oz", Details { bare_unit: :wtoz }) fails :unclear_ounce
  expect billed("1lb", 1, "oz", Details { form: :liquid }) fails :no_density
}

test "a conversion needs its detail" {
  expect billed("5l", 1, "kg") fails :no_density
  expect billed("5kg", 1, "l") fails :no_density
  expect billed("720ml (dr 400g)", 1, "kg") fails :no_density
  expect billed(each("10ct", "10ct (dr 400g)"), 1, "kg") fails :no_piece_weight
}

test "a case's price can't overflow" {
  expect billed("1000000000000x1000000000000kg", 1000, "g") == "1{"0".repeat(30)}.00"
}
