import ./billing { Price }
import ./samples { quote_by_weight }

fn ordered(offered: [(Str, Price)], grams: Int) -> Text? {
  quotes = offered.map(((code, price)) => quote_by_weight(code, price))
  order = try cheapest(quotes, Ratio(grams))
  "{order.cases} of {order.quote.offer.code.house_code} for {order.cents}"
}

test "an exact fit takes no spare case, and a gram more does" {
  expect ordered([("4/6x400g", 20)], 28_800) == "3 of 4/6x400g for 6000"
  expect ordered([("4/6x400g", 20)], 28_801) == "4 of 4/6x400g for 8000"
}

test "the low end decides, and not the average" {
  expect ordered([("9-11kg", 20)], 30_000) == "4 of 9-11kg for 8000"
}

test "a small need may be cheaper from the worse buy" {
  expect ordered([("25kg", 25), ("1kg", 2)], 3000) == "3 of 1kg for 600"
  expect ordered([("25kg", 25), ("1kg", 2)], 13_000) == "1 of 25kg for 2500"
}

expect ordered([("2kg", 2), ("1kg", 2)], 1) == "1 of 2kg for 200"
expect ordered([], 1) is none

test "a count and a cost can outgrow an Int" {
  expect ordered([("0.000001g", 1)], 10.pow(18))
    == "1{"0".repeat(24)} of 0.000001g for 1{"0".repeat(26)}"
}
