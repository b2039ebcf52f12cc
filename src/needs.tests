fn needs_in(rows: Str) -> Needs {
  known = Ingredients.parse("ingredient,unit,form,bare_unit\ncream,l,liquid,ml\negg,ct,,")
  Needs.parse("ingredient,need,notes\n{rows}", known)
}

test "a need keeps both of its ends, in the dimension that it was written in" {
  [need] = needs_in("Cream,16-32oz,").listed else panic("there's one row")
  expect need.unit == :floz and need.quantity.dimension == :volume
  expect need.quantity.amount.written(end => end.to_fixed(3)) == "473.176-946.353"
}

test "a row that can't be used is reported with its reason" {
  (row, reason) = each(
    ("cream,500,", "there's no unit"),
    ("egg,5oz,", "the ingredient's form is needed"),
    ("egg,2.5ct,", "a count of pieces isn't a whole number"),
    ("cream,1/2gal,", "there's unexpected text after the amount"),
    ("cream,2x5l,", "the unit isn't known"),
    ("cream,,", "need: can't be empty"),
    (",,ask the chef", "ingredient: can't be empty"),
  )
  needs = needs_in("egg,1dz,\n{row}\negg,2dz,")
  expect needs.listed.map(need => need.line) == [2, 4]
  expect needs.problems is [problem] and problem.line == 3 and problem.reason.ends_with(reason)
}
