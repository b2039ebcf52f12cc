fn usable_in(code: Str, wanted: Dimension, known: Details = Details {}) -> Text {
  usable(packs.parse(code), known, wanted).written(end => end.to_fixed(3).without_trailing_zeros())
}

expect usable_in("4/6x400g", :weight) == "9600"
expect usable_in("2x4.5-5.5kg", :weight) == "9000-11000"
expect usable_in("2x4.5-5.5kg", :weight, Details { yield_percent: 80 }) == "7200-8800"
expect usable_in("4x5l", :weight) fails :no_density

test "only the drained weight is usable" {
  expect usable_in("4/6x400g (dr 240-250g)", :weight) == "5760-6000"
  expect usable_in("12x720ml (dr 400g)", :weight) == "4800"
  expect usable_in("32oz (dr 16oz)", :weight, Details { form: :liquid }) == "453.592"
}

expect usable_in("12x720ml (dr 400g)", :volume) fails :no_density
expect usable_in("6x40-50ct (dr 900g)", :count) == "240-300"

test "a drained weight has to make sense" {
  too_heavy = each("400g (dr 1lb)", "400-450g (dr 420g)", "400g (dr 390-410g)")
  expect usable_in(too_heavy, :weight) fails :drained_above_net
  expect usable_in(each("400g (dr 240ml)", "400g (dr 240)"), :weight) fails :drained_not_weight
}
