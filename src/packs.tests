fn grams(number: Number) -> Measure { Measure { low: number, high: number, unit: :clear(:g) } }

test "the nesting runs from the outside in" {
  code = each("4/6x400g", "4/6x400g.", " 4 X 6 × 400 Grams ", "04*6/400.0G")
  expect parse(code) == Pack { counts: [4, 6], size: grams(400) }
}

expect parse("400g") == Pack { counts: [], size: grams(400) }
expect parse("1/2/1/3x5g").counts == [1, 2, 1, 3]
expect parse("2x.5-5.5kg").size == Measure { low: 0.5, high: 5.5, unit: :clear(:kg) }

test "a drained weight follows the size" {
  code = each("6x400g (dr 240g)", "6x400g(DRAINED240g) ")
  expect parse(code) == Pack { counts: [6], size: grams(400), drained: grams(240) }
}

test "unclear units are left unclear" {
  expect parse("12/32oz").size.unit == :ounce
  expect parse("6x400").size.unit == :bare
}

test "a malformed code is refused, with its reason" {
  expect parse(
    each("", "4/", "x5g", "4//5g", "5.g", "1.2.3g", "5-g", "-5g", "6/#10")
  ) fails :expected_number
  expect parse(each("0x5g", "6x0g", "0-5g")) fails :zero
  expect parse("1.5x2kg") fails :broken_count
  expect parse("5-4kg") fails :backward_range
  expect parse("400gx6") fails :unknown_unit
}

test "nothing after the amount is ignored" {
  expect parse(
    each("6x1,5kg", "1lb 4oz", "1 1/2lb", "5 .", "900g-1kg", "5g\n")
  ) fails :trailing_text
  expect parse(each("400g (240g)", "400g (dr 240g")) fails :expected_drained
}

test "a number is never rounded or wrapped" {
  expect parse(
    each("9223372036854775808x1g", "9223372036855g", "1.0000001g")
  ) fails :too_many_digits
  expect parse("9223372036854775807x0.000001g")
    == Pack { counts: [Int.max_value()], size: grams(0.000001) }
}
