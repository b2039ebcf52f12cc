// Returns the usable grams of beans, and each problem with its line.
fn beans_in(rows: Str) -> (Text, List<Text>) {
  known = Ingredients.parse("ingredient,unit,bare_unit,yield_percent\nbeans,kg,g,80\nrice,kg,,")
  stock = Stock.parse("Ingredient,Have\n{rows}", known)
  var problems = copy stock.problems
  grams = stock.usable(known.all()[0], :weight, edit problems)
  shown = grams?.written(end => end.to_fixed(1)) else "none"
  (shown, problems.map(problem => "{problem.line} {problem.reason}"))
}

test "stock is drained and trimmed like a case, and its rows add up" {
  expect beans_in("beans,5x400g (dr 240g)") == ("960.0", [])
  expect beans_in("beans,4.5-5.5kg\nrice,1kg\nBEANS,2x500") == ("4400.0-5200.0", [])
}

test "an empty cell or a zero is none" {
  cell = each("", " ", "0", "00", "0.0", ".0kg", "0 KG", "0oz", "0 fl. oz.", "0#", "0ct")
  expect beans_in("beans,{cell}") == ("none", [])
}

test "a row that can't be used counts for nothing, and is reported" {
  (row, reason) = each(
    ("beans,1l", "without the ingredient's density"),
    ("beans,12oz", "the ingredient's form is needed"),
    ("beans,1/2lb", "like 0.5gal"),
    ("beans,16/20ct", "if it really is nesting"),
    ("beans,400g (dr.240g)", "like (dr 240g)"),
    ("beans,0x5kg", "a count or an amount is zero"),
    ("beans,0-2kg", "a count or an amount is zero"),
    ("beans,0 sacks", "a count or an amount is zero"),
    ("beans,kg", "a number is missing or malformed"),
    ("beans,-1kg", "a number is missing or malformed"),
    ("tofu,0", "isn't in the sheet of ingredients"),
    (",1kg", "ingredient: can't be empty"),
  )
  (grams, problems) = beans_in("beans,1kg\n{row}")
  expect grams == "800.0"
  expect problems is [problem] and problem.starts_with("3 ") and problem.ends_with(reason)
}

test "a decimal comma isn't taken for a zero" {
  known = Ingredients.parse("ingredient,unit\nrice,kg")
  expect Stock.parse("ingredient,have,\nrice,0,5kg", known).problems.size == 1
}

test "an ingredient's name isn't joined to a cell with no heading" {
  known = Ingredients.parse("ingredient,unit\nflour 00,kg")
  expect Stock.parse("ingredient,,have\nflour 00,10442,5kg", known).by_ingredient.has("flour 00")
}

test "another ingredient's stock is read, but isn't measured" {
  expect beans_in("rice,1l\nrice,lots")
    == ("none", ["3 have: \"lots\": a number is missing or malformed"])
}

const listed_fractions = "1/2 1/3 2/3 1/4 3/4 1/8 3/8 5/8 7/8"

test "no listed fraction is counted as packs, wherever it is and however it's typed" {
  outer = each("", "2x", "4/", "1/10 * 6 × ")
  rest = each("x25kg", " X 25", "/25kg", "*6/400g (dr 240g)", "×5-6lb", "kg", "x16/20ct", "x sack")
  for fraction in listed_fractions.words() {
    for typed in ["{fraction}", fraction.replace("/", " / "), "0{fraction.replace("/", "/0")}"] {
      (grams, problems) = beans_in("beans,{outer}{typed}{rest}")
      expect grams == "none"
      expect problems is [problem] and problem.starts_with("2 ") and problem.contains("fraction")
    }
  }
}

test "any other two counts are nesting" {
  separator = each("/", "x", "*")
  for packs_in_case in 1..=12 {
    for items in 1..=18 {
      counts = "{packs_in_case}{separator}{items}"
      if listed_fractions.words().has(counts) { continue }
      expect beans_in("beans,{counts}x5g") == ("{packs_in_case * items * 4}.0", [])
    }
  }
}
