// What a whole case holds, and how much of that a kitchen can use.
import ./details { Details, Quantity, QuantityError, grams_in }
import ./fractions { between, decimal, rising, whole }
import ./meaning {
  Delivery, as_weight, can_measure, food_in_item, makes_sense, may_arrive, net_in_item, product,
  usable_at, usable_if,
}
import ./packs { Pack }
import ./ranges { End, Range }
import ./ratios { Ratio }
import ./units { Dimension, WrittenUnit }

pub data Contents { net: Quantity, drained_grams: Range? }

pub fn Contents.of(pack: Pack, known: Details) -> Contents {
  spec in_case = whole(product(pack.counts))
  claim succeeds == makes_sense(pack, known)
  claim if succeeds and net_in_item(pack, known) is some(size) {
    result.net.dimension == size.unit.dimension
      and every end: End { result.net.amount.at(end) == size.at(end).times(in_case) }
  }

  claim if succeeds { (result.drained_grams is none) == (pack.drained is none) }
  claim if succeeds and pack.drained is some(written) and as_weight(written) is some(weight) {
    result.drained_grams is some(total)
      and every end: End { total.at(end) == weight.at(end).times(in_case) }
  }

  claim if succeeds {
    result.net.amount.varies() == (pack.size.low < pack.size.high)
  }

  claim if succeeds and pack.drained is some(written) and result.drained_grams is some(total) {
    total.varies() == (written.low < written.high)
  }

  item = known.settle(pack.size)
  items = Range.exactly(items_in_case(pack.counts))
  net = Quantity { dimension: item.dimension, amount: item.amount.times(items) }

  drained = pack.drained else return Contents { net, drained_grams: none }
  grams = grams_in(drained) else fail QuantityError.drained_not_weight
  if net_grams(item, known) is some(full)
      and (full.low.is_below(grams.low) or full.high.is_below(grams.high)) {
    fail QuantityError.drained_above_net
  }

  Contents { net, drained_grams: grams.times(items) }
}

// Returns none for pieces, since a label's drained weight says more about them than a usual weight
// does, and for a volume with no density.
fn net_grams(item: Quantity, known: Details) -> Range? {
  match item.dimension {
    :weight => item.amount
    :volume => item.amount.times(Range.exactly(try known.density))
    :count => none
  }
}

fn items_in_case(counts: [packs.Count]) -> Ratio {
  claim result.value() == whole(product(counts))

  var items = Ratio(1)
  for count in counts { items = items.times(Ratio(count)) }
  items
}

// Returns what's left of a case after draining and trimming, in the wanted dimension's base unit.
pub fn usable(pack: Pack, known: Details, wanted: Dimension) -> Range {
  // Draining loses brine but no pieces, so a count on the label stands if pieces are wanted.
  spec goes_by_drained =
    pack.drained is not none and not (wanted is :count and measures(pack.size.unit, known, :count))

  // An unclear unit is never guessed.
  claim if pack.size.unit is :ounce and known.form is none { fails }
  claim if pack.size.unit is :bare and known.bare_unit is none { fails }

  // With no density, a volume only ever comes from a volume, and never becomes anything else.
  claim if succeeds and known.density is none {
    (wanted is :volume) == (measures(pack.size.unit, known, :volume) and not goes_by_drained)
  }

  // A range in the code is still a range in the answer.
  claim if succeeds and not goes_by_drained and pack.size.low < pack.size.high { result.varies() }
  claim if succeeds
      and goes_by_drained
      and pack.drained is some(drained)
      and drained.low < drained.high {
    result.varies()
  }

  // A pack is refused only for a reason, and otherwise both ends are just what its label means.
  claim succeeds == can_measure(pack, known, wanted)
  claim if succeeds {
    every end: End { result.at(end) == usable_at(end, pack, known, wanted) }
  }

  // The range is never narrowed: whatever arrives is between its ends.
  claim every delivery: Delivery {
    if succeeds and may_arrive(delivery, pack, known, wanted) {
      between(result.at(:low), usable_if(delivery, pack, known, wanted), result.at(:high))
    }
  } by {
    meaning.no_delivery_is_left_out(delivery, pack, known, wanted)
  }

  // Nobody is told that they can use more than the case holds.
  claim if succeeds and net_in_item(pack, known) is some(net) and net.unit.dimension == wanted {
    every end: End {
      rising(result.at(end), net.at(end).times(whole(product(pack.counts))))
    }
  } by {
    meaning.usable_is_within_net(:low, pack, known, wanted)
    meaning.usable_is_within_net(:high, pack, known, wanted)
  }

  contents = Contents.of(pack, known)
  is_counted = wanted is :count and contents.net.dimension is :count
  food = if contents.drained_grams is some(amount) and not is_counted {
    Quantity { dimension: :weight, amount }
  } else {
    contents.net
  }

  share = Ratio.from_decimal(known.yield_percent).over(Ratio(100))
  prove share.value() == decimal(known.yield_percent).over(whole(100))
  prove food_in_item(pack, known, wanted) is some(each_item)
    and food.dimension == each_item.unit.dimension
    and every end: End {
      food.amount.at(end) == each_item.at(end).times(whole(product(pack.counts)))
    }

  known.convert(food, wanted).times(Range.exactly(share))
}

spec fn measures(written: WrittenUnit, known: Details, dimension: Dimension) -> Bool {
  match written {
    :clear(unit) => unit.dimension == dimension
    :ounce => (known.form, dimension) is (some(:solid), :weight) | (some(:liquid), :volume)
    :bare => known.bare_unit is some(unit) and unit.dimension == dimension
  }
}
