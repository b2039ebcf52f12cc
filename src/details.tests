fn Details.converted(self, amount: Str, wanted: Dimension) -> Text {
  @convert(@settle(Measure.parse(amount)), wanted).written(end => end.to_fixed(2))
}

test "the form settles an ounce" {
  expect Details { form: :solid }.converted("16oz", :weight) == "453.59"
  expect Details { form: :liquid }.converted("16oz", :volume) == "473.18"
  expect Details { form: :liquid }.converted("16 wt oz", :weight) == "453.59"
  expect Details { bare_unit: :g }.converted("16oz", :weight) fails :unclear_ounce
}

test "the bare unit settles a plain number" {
  expect Details { bare_unit: :kg }.converted("2-3", :weight) == "2000.00-3000.00"
  expect Details { form: :solid }.converted("2", :weight) fails :unclear_bare
}

test "weight and volume need a density" {
  oil = Details { density: Ratio(92, 100) }
  expect oil.converted("5l", :weight) == "4600.00"
  expect oil.converted("4.6kg", :volume) == "5000.00"
  expect Details { form: :liquid }.converted("5l", :weight) fails :no_density
}

test "a piece's weight links counts to weights, but not to volumes" {
  lemons = Details { piece_grams: grams_in(Measure.parse("100-125g")) }
  expect lemons.converted("1dz", :weight) == "1200.00-1500.00"
  expect lemons.converted("10kg", :count) == "80.00-100.00"
  expect lemons.converted("80ct", :count) == "80.00"
  expect lemons.converted("80ct", :volume) fails :no_density
  expect Details {}.converted("80ct", :weight) fails :no_piece_weight
}

test "pieces come whole" {
  expect Details {}.converted("2.5dz", :count) == "30.00"
  expect Details { bare_unit: :ct }.converted(
    each("2.5", "2-2.5ct", "1.1dz"),
    :count,
  ) fails :part_of_a_piece
}
