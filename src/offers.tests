import ./samples { quote_by_weight }

fn ranked(offered: [(Str, Price)], by: RankBy) -> List<Text> {
  var quotes = offered.map(((code, price)) => quote_by_weight(code, price))
  rank(edit quotes, by)
  quotes.map(quote => quote.offer.code.house_code)
}

test "brine doesn't count" {
  expect ranked([("10kg (dr 5kg)", 10), ("6kg", 10)], each(RankBy.all)) == ["6kg", "10kg (dr 5kg)"]
}

test "a range is judged at its low end" {
  expect ranked([("9-20kg", 10), ("10kg", 10)], each(RankBy.all)) == ["10kg", "9-20kg"]
}

test "the largest case needn't be the best value" {
  expect ranked([("10kg", 30), ("1kg", 2)], :price) == ["1kg", "10kg"]
  expect ranked([("1kg", 2), ("10kg", 30)], :quantity) == ["10kg", "1kg"]
}

test "ties keep the sheet's order" {
  expect ranked([("3x0.1kg", 0.3), ("1kg", 1), ("100g", 0.1)], :price) == ["3x0.1kg", "1kg", "100g"]
}

test "a price by weight keeps each range that the bill doesn't follow" {
  (code, wanted, expected) = each(
    ("1-2kg", Dimension.weight, "2000"),
    ("1-2kg", :count, "16-20"),
    ("8-10ct", :weight, "1250"),
    ("8-10ct", :count, "10"),
    ("1-2kg (dr 500-600g)", :weight, "500-600"),
    ("8-10ct (dr 500-600g)", :weight, "500-600"),
  )
  lemons = Details { piece_grams: Range.between(Ratio(100), Ratio(125)) }
  offer = Offer {
    line: 2,
    supplier: "A",
    code: CheckedPack.read(code),
    price: 1,
    per: :unit(:clear(:kg)),
  }

  quote = Quote.of(offer, lemons, wanted)
  expect quote.paid_for().written(end => end.to_fixed(3).without_trailing_zeros()) == expected
}
