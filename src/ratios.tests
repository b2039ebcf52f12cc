expect Ratio(2, 3).to_fixed(3) == "0.667"
expect Ratio(1, 200).to_fixed(2) == "0.01"
expect Ratio(25, 2).to_fixed(2) == "12.50"
expect Ratio(1, 100).rounded(4) == "0.0100" and Ratio(999, 100_000).rounded(4) == "0.00999"
expect Ratio(1, 3).is_below(Ratio(1, 2)) and not Ratio(2, 4).is_below(Ratio(1, 2))

type Tenths = Decimal(1)

test "decimals divide exactly, where floats would come out a little over" {
  cases = Ratio.from_decimal(Tenths.units(21)).over(Ratio.from_decimal(Tenths.units(3)))
  expect cases.is_whole() and cases.ceiling().decimal() == "7"
  expect Ratio(7_000_001, 1_000_000).ceiling().decimal() == "8"
}

test "a product can outgrow an Int" {
  expect Ratio(1 << 62).times(Ratio(4)).to_fixed(1) == "18446744073709551616.0"
}
