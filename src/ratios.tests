expect Ratio(2, 3).to_fixed(3) == "0.667"
expect Ratio(1, 200).to_fixed(2) == "0.01"
expect Ratio(25, 2).to_fixed(2) == "12.50"
expect Ratio(1, 100).rounded(4) == "0.0100" and Ratio(999, 100_000).rounded(4) == "0.00999"
expect Ratio(1, 3).is_below(Ratio(1, 2)) and not Ratio(2, 4).is_below(Ratio(1, 2))

type Tenths = Decimal(1)

test "decimals divide exactly, where floats would come out a little over" {
  cases = Ratio.from_decimal(Tenths.units(21)).over(Ratio.from_decimal(Tenths.units(3)))
  expect cases.is_whole() and cases.ceiling().decimal() == "7"
  expect Ratio(7_000_001, 1_000_000).ceiling().decimal() == "8"
}

test "a product can outgrow an Int" {
  expect Ratio(1 << 62).times(Ratio(4)).to_fixed(1) == "18446744073709551616.0"
}

test "a sum or a difference is exact" {
  (a, b, c, d) = (each(1..=6), each(1..=6), each(1..=6), each(1..=6))
  expect Ratio(a, b).plus(Ratio(c, d)).to_fixed(9) == Ratio(a * d + c * b, b * d).to_fixed(9)
  left = Ratio(a, b).minus(Ratio(c, d))?.to_fixed(9)
  expect left == if a * d > c * b { Ratio(a * d - c * b, b * d).to_fixed(9) } else { none }
}

test "a long sum doesn't grow a long bottom" {
  var sum = Ratio(1)
  for _ in 0..300 { sum = sum.plus(Ratio(1, 3)).plus(Ratio(1, 10)) }
  expect sum.to_fixed(1) == "131.0" and sum.bottom.decimal() == "30"
}
