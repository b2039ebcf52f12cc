fn fault_in(text: Str) -> Text {
  _ = Ingredients.parse(text) catch e { return e.message }
  "no fault"
}

test "a spreadsheet's export is read, and names match in any case" {
  all = Ingredients.parse(
    "\u{feff}Unit, Ingredient ,Yield_Percent,\r\n KG , Crème ,85%,\r\n,,,\r\n"
  )
  cream = all.find("CRÈME") else panic("it's listed")
  expect cream.name == "Crème" and cream.unit == :kg and cream.details.yield_percent == 85
  expect cream.details.density is none and all.find("creme") is none
}

test "a wrong detail is refused, and never taken for a missing one" {
  (column, cell) = each(
    ("form", "gas"),
    ("bare_unit", "oz"),
    ("density", "0"),
    ("density", "-1"),
    ("piece_weight", "60"),
    ("piece_weight", "60ml"),
    ("yield_percent", "0"),
    ("yield_percent", "100.1"),
  )
  expect fault_in("ingredient,unit,{column}\negg,ct,{cell}")
    .starts_with("line 2: {column}: \"{cell}\" isn't")
}

test "a yield needs its % sign just if it's 1 or less" {
  (number, is_clear) = each(
    ("0.000001", false),
    (".8", false),
    ("8e-1", false),
    ("1", false),
    ("1.00", false),
    ("1.000001", true),
    ("1.5", true),
    ("100", true),
  )
  sheet = "ingredient,unit,yield_percent\negg,ct,{number}"
  expect fault_in("{sheet}%") == "no fault"
  expect if is_clear {
    fault_in(sheet) == "no fault"
  } else {
    fault_in(sheet).contains("80 for 80%")
  }
}

expect fault_in("") == "there's no ingredient column"
expect fault_in("ingredient,unit\negg,") == "line 2: unit: can't be empty"
expect fault_in("ingredient,unit\negg,ct\nEgg,kg") == "line 3: Egg is listed twice"
expect fault_in("ingredient,unit,yield\negg,ct,80").starts_with("the column \"yield\" isn't one of")

expect fault_in("ingredient,unit\negg,ct,80")
  == "a row has a different number of cells than the header, on line 2"

test "a detail under a blank heading isn't ignored" {
  sheet = each(
    "ingredient,unit,\negg,ct,80",
    "ingredient,unit, ,\negg,ct,80,",
    "ingredient,unit,notes,\negg,ct,aisle 5,80",
  )
  expect fault_in(sheet) == "line 2: \"80\" is in a column that has no heading"
}
