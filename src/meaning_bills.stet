// What a supplier bills for a case that's priced by a unit. In a Delivery that's `packed`, the item
// is the net contents, before draining.
part of meaning

pub spec fn can_bill(per: WrittenUnit, pack: Pack, known: Details) -> Bool {
  opaque
  makes_sense(pack, known)
    and net_in_item(pack, known) is some(net)
    and unit_meant(per, known) is some(unit)
    and can_convert(net.unit.dimension, unit.dimension, known)
}

// True if the label and the ingredient's piece weight both allow a case to be packed this way.
pub spec fn may_be_packed(packed: Delivery, pack: Pack, known: Details) -> Bool {
  net_in_item(pack, known) is some(net)
    and between(net.at(:low), packed.item, net.at(:high))
    and between(
      known.piece_grams?.at(:low) else whole(1),
      packed.piece,
      known.piece_grams?.at(:high) else whole(1),
    )
}

// The exact bill in cents for a case that's packed this way, at `cents` for one `per`.
pub spec fn bill_if(
  packed: Delivery,
  cents: Int,
  per: WrittenUnit,
  pack: Pack,
  known: Details,
) -> Fraction {
  opaque
  (some(net), some(unit)) = (net_in_item(pack, known), unit_meant(per, known)) else return whole(0)
  packed.item
    .times(whole(product(pack.counts)))
    .times(rate(net.unit.dimension, unit.dimension, known, packed.piece))
    .times(whole(cents).over(decimal(unit.base_units)))
}

pub spec fn fullest(pack: Pack, known: Details) -> Delivery {
  Delivery {
    item: net_in_item(pack, known)?.at(:high) else whole(0),
    piece: known.piece_grams?.at(:high) else whole(1),
  }
}

pub proof fn fullest_may_be_packed(pack: Pack, known: Details) {
  require makes_sense(pack, known)

  claim may_be_packed(fullest(pack, known), pack, known)
}

pub proof fn fullest_costs_most(
  packed: Delivery,
  cents: Int,
  per: WrittenUnit,
  pack: Pack,
  known: Details,
) {
  require may_be_packed(packed, pack, known) and cents > 0
  require unit_meant(per, known) is some(meant) and meant.dimension is not :count

  claim rising(
    bill_if(packed, cents, per, pack, known),
    bill_if(fullest(pack, known), cents, per, pack, known),
  )

  if (net_in_item(pack, known), unit_meant(per, known)) is (some(net), some(unit)) {
    (full, items) = (fullest(pack, known), whole(product(pack.counts)))
    low_rate = rate(net.unit.dimension, unit.dimension, known, packed.piece)
    high_rate = rate(net.unit.dimension, unit.dimension, known, full.piece)
    base_price = whole(cents).over(decimal(unit.base_units))
    rate_follows_piece(packed.piece, full.piece, net.unit.dimension, unit.dimension, known)

    // The order survives the counts, the conversion and the price in turn.
    times_keeps_order(packed.item, full.item, items, items)
    (low, high) = (packed.item.times(items), full.item.times(items))
    times_keeps_order(low, high, low_rate, high_rate)  // the conversion
    times_keeps_order(low.times(low_rate), high.times(high_rate), base_price, base_price)
  }
}

// True if the usable amount comes from the drained weight, which a bill doesn't follow.
spec fn goes_by_drained(pack: Pack, known: Details, wanted: Dimension) -> Bool {
  pack.drained is not none and not (wanted is :count and is_counted(pack, known))
}

spec fn is_counted(pack: Pack, known: Details) -> Bool {
  net_in_item(pack, known)?.unit.dimension == :count
}

// The food in the fullest case, at its worst or at its best.
spec fn food_in_fullest(end: End, pack: Pack, known: Details, wanted: Dimension) -> Delivery {
  full = fullest(pack, known)
  food = food_in_item(pack, known, wanted) else return full
  Delivery {
    item: if goes_by_drained(pack, known, wanted) { food.at(end) } else { full.item },
    piece: if is_counted(pack, known) { full.piece } else { piece_at(end, wanted, known) },
  }
}

pub spec fn usable_if_fullest(end: End, pack: Pack, known: Details, wanted: Dimension) -> Fraction {
  opaque
  usable_if(food_in_fullest(end, pack, known, wanted), pack, known, wanted)
}

// Ranking by the fullest case flatters no offer, since no other case costs more for a usable unit.
pub proof fn no_case_is_a_worse_buy(
  packed: Delivery,
  food: Delivery,
  cents: Int,
  per: WrittenUnit,
  pack: Pack,
  known: Details,
  wanted: Dimension,
) {
  require cents > 0 and unit_meant(per, known) is some(meant) and meant.dimension is not :count
  require may_be_packed(packed, pack, known) and may_arrive(food, pack, known, wanted)

  // They're the same case, before and after draining.
  require food.piece == packed.piece
  require food.item == packed.item or goes_by_drained(pack, known, wanted)

  claim rising(
    bill_if(packed, cents, per, pack, known).over(usable_if(food, pack, known, wanted)),
    bill_if(fullest(pack, known), cents, per, pack, known)
      .over(usable_if_fullest(:low, pack, known, wanted)),
  )

  if net_in_item(pack, known) is some(net)
      and food_in_item(pack, known, wanted) is some(kept)
      and unit_meant(per, known) is some(unit) {
    (full, worst) = (fullest(pack, known), food_in_fullest(:low, pack, known, wanted))
    to_billed = rate(net.unit.dimension, unit.dimension, known, packed.piece)
    to_wanted = rate(kept.unit.dimension, wanted, known, food.piece)
    full_to_billed = rate(net.unit.dimension, unit.dimension, known, full.piece)
    full_to_wanted = rate(kept.unit.dimension, wanted, known, worst.piece)
    (items, share) = (whole(product(pack.counts)), share_kept(known))
    base_price = whole(cents).over(decimal(unit.base_units))

    // Each factor of the bill is set against its like in the usable amount.
    sizes = Quotients { a: packed.item, b: food.item, c: full.item, d: worst.item }
    counts = Quotients { a: items, b: items, c: items, d: items }
    rates = Quotients { a: to_billed, b: to_wanted, c: full_to_billed, d: full_to_wanted }
    prices = Quotients { a: base_price, b: share, c: base_price, d: share }
    if goes_by_drained(pack, known, wanted) {
      over_turns_order(packed.item, full.item, worst.item, food.item)
    }

    if kept.unit.dimension is :count and wanted is not :count {
      piece_cancels_out(packed.piece, full.piece, unit.dimension, wanted, known)
    } else {
      // The fullest case converts to the most that's billed, and to the least that's usable.
      rate_follows_piece(packed.piece, full.piece, net.unit.dimension, unit.dimension, known)
      rate_follows_piece(worst.piece, food.piece, kept.unit.dimension, wanted, known)

      // So its rates give the highest bill for a usable unit.
      over_turns_order(to_billed, full_to_billed, full_to_wanted, to_wanted)
    }

    quotients_keep_order(sizes, counts)
    quotients_keep_order(sizes.times(counts), rates)
    quotients_keep_order(sizes.times(counts).times(rates), prices)
  }
}

// Heavier pieces raise the bill just as much as the usable weight or volume.
proof fn piece_cancels_out(
  light: Fraction,
  heavy: Fraction,
  billed: Dimension,
  wanted: Dimension,
  known: Details,
) {
  require rising(light, heavy) and billed is not :count and wanted is not :count

  claim rising(
    rate(:count, billed, known, light).over(rate(:count, wanted, known, light)),
    rate(:count, billed, known, heavy).over(rate(:count, wanted, known, heavy)),
  )
}
