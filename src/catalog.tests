test "each row of offers is filed under its ingredient, or reported with its reason" {
  (row, reason) = each(
    (",B,1kg,2,", "ingredient: can't be empty"),
    ("rice,,1kg,2,", "supplier: can't be empty"),
    ("rice,B,,2,", "pack: can't be empty"),
    ("rice,B,1kg,,", "price: can't be empty"),
    ("rice,B,1kg,2.005,", "price: \"2.005\" isn't"),
    ("rice,B,1kg,-2,", "price: \"-2\" isn't"),
    (",,,,ask for a price", "ingredient: can't be empty"),
  )
  known = Ingredients.parse("ingredient,unit\nrice,kg\noats,kg")
  sheet = "ingredient,supplier,pack,price,\nrice,A,1kg,2,\n{row}\noats,A,1kg,2,\nRICE,A,1kg,2,"
  offered = Catalog.parse(sheet, known)
  expect offered.by_ingredient["rice"].map(offer => offer.line) == [2, 5]
  expect offered.by_ingredient["oats"].map(offer => offer.line) == [4]
  expect offered.problems is [problem] and problem.line == 3 and problem.reason.starts_with(reason)
}

test "a price with a comma isn't cut short by a spare column" {
  known = Ingredients.parse("ingredient,unit\nsaffron,g")
  offered = Catalog.parse("ingredient,supplier,pack,price,\nsaffron,A,500g,1,250.00", known)
  expect offered.problems.map(problem => problem.reason)
    == ["price: \"1,250.00\" isn't a price above 0, such as 12.50"]
}
