fn usable_in(code: Str, wanted: Dimension, known: Details = Details {}) -> Text {
  usable(packs.parse(code), known, wanted).written(end => end.to_fixed(3).without_trailing_zeros())
}

expect usable_in("4/6x400g", :weight) == "9600"
expect usable_in("2x4.5-5.5kg", :weight) == "9000-11000"
expect usable_in("2x4.5-5.5kg", :weight, Details { yield_percent: 80 }) == "7200-8800"
expect usable_in("4x5l", :weight) fails :no_density

test "only the drained weight is usable" {
  expect usable_in("4/6x400g (dr 240-250g)", :weight) == "5760-6000"
  expect usable_in("12x720ml (dr 400g)", :weight) == "4800"
  expect usable_in("32oz (dr 16oz)", :weight, Details { form: :liquid }) == "453.592"
}

expect usable_in("12x720ml (dr 400g)", :volume) fails :no_density
expect usable_in("6x40-50ct (dr 900g)", :count) == "240-300"

test "a drained weight has to make sense" {
  too_heavy = each("400g (dr 1lb)", "400-450g (dr 420g)", "400g (dr 390-410g)")
  expect usable_in(too_heavy, :weight) fails :drained_above_net
  expect usable_in(each("400g (dr 240ml)", "400g (dr 240)"), :weight) fails :drained_not_weight
}

test "the counts, the drained weight, the density, the piece weight and the yield all apply" {
  olives = Details {
    density: Ratio(5, 4),
    piece_grams: Range.between(Ratio(4), Ratio(5)),
    yield_percent: 80,
  }

  expect usable_in("2/3x1l (dr 0.5-0.6kg)", :weight, olives) == "2400-2880"
  expect usable_in("2/3x1l (dr 0.5-0.6kg)", :volume, olives) == "1920-2304"
  expect usable_in("2/3x1l (dr 0.5-0.6kg)", :count, olives) == "480-720"
  expect usable_in("2/3x1-2l", :count, olives) == "1200-3000"
  expect usable_in("2/3x50-60ct", :volume, olives) == "768-1152"
}

test "a jar can't drain to more than its volume weighs" {
  pickles = Details { density: Ratio(5, 4) }
  too_heavy = each("12x720ml (dr 4kg)", "720ml (dr 900.000001g)", "720-800ml (dr 901-1000g)")
  expect usable_in(too_heavy, each(:weight, :volume), pickles) fails :drained_above_net
  expect usable_in("720ml (dr 900g)", :volume, pickles) == "720"
  expect usable_in("720ml (dr 4kg)", :weight) == "4000"  // With no density, they aren't compared.
}
