// What a supplier bills for a case that's priced by a unit. An item of a Delivery here is its net
// contents, before draining.
part of meaning

pub spec fn can_bill(per: WrittenUnit, pack: Pack, known: Details) -> Bool {
  opaque
  makes_sense(pack, known)
    and net_in_item(pack, known) is some(net)
    and unit_meant(per, known) is some(unit)
    and can_convert(net.unit.dimension, unit.dimension, known)
}

// True if the label and the ingredient's piece weight both allow a case to be packed this way.
pub spec fn may_be_packed(packed: Delivery, pack: Pack, known: Details) -> Bool {
  net_in_item(pack, known) is some(net)
    and between(net.at(:low), packed.item, net.at(:high))
    and between(
      known.piece_grams?.at(:low) else whole(1),
      packed.piece,
      known.piece_grams?.at(:high) else whole(1),
    )
}

// The exact bill in cents for a case that's packed this way, at `cents` for one `per`.
pub spec fn bill_if(
  packed: Delivery,
  cents: Int,
  per: WrittenUnit,
  pack: Pack,
  known: Details,
) -> Fraction {
  opaque
  (some(net), some(unit)) = (net_in_item(pack, known), unit_meant(per, known)) else return whole(0)
  packed.item
    .times(whole(product(pack.counts)))
    .times(rate(net.unit.dimension, unit.dimension, known, packed.piece))
    .times(whole(cents).over(decimal(unit.base_units)))
}

pub spec fn fullest(pack: Pack, known: Details) -> Delivery {
  Delivery {
    item: net_in_item(pack, known)?.at(:high) else whole(0),
    piece: known.piece_grams?.at(:high) else whole(1),
  }
}

pub proof fn fullest_may_be_packed(pack: Pack, known: Details) {
  require makes_sense(pack, known)

  claim may_be_packed(fullest(pack, known), pack, known)
}

pub proof fn fullest_costs_most(
  packed: Delivery,
  cents: Int,
  per: WrittenUnit,
  pack: Pack,
  known: Details,
) {
  require may_be_packed(packed, pack, known) and cents > 0
  require unit_meant(per, known) is some(meant) and meant.dimension is not :count

  claim rising(
    bill_if(packed, cents, per, pack, known),
    bill_if(fullest(pack, known), cents, per, pack, known),
  )

  if (net_in_item(pack, known), unit_meant(per, known)) is (some(net), some(unit)) {
    (full, items) = (fullest(pack, known), whole(product(pack.counts)))
    low_rate = rate(net.unit.dimension, unit.dimension, known, packed.piece)
    high_rate = rate(net.unit.dimension, unit.dimension, known, full.piece)
    base_price = whole(cents).over(decimal(unit.base_units))
    over_turns_order(
      grams_in_one(net.unit.dimension, known, packed.piece),
      grams_in_one(net.unit.dimension, known, full.piece),
      grams_in_one(unit.dimension, known, full.piece),
      grams_in_one(unit.dimension, known, packed.piece),
    )

    // The order survives the counts, the conversion and the price in turn.
    times_keeps_order(packed.item, full.item, items, items)
    (low, high) = (packed.item.times(items), full.item.times(items))
    times_keeps_order(low, high, low_rate, high_rate)
    times_keeps_order(low.times(low_rate), high.times(high_rate), base_price, base_price)
  }
}
