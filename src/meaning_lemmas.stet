// What follows from the meaning of a label.
part of meaning

// A range is never narrowed, since whatever arrives is between its ends.
pub proof fn no_delivery_is_left_out(
  delivery: Delivery,
  pack: Pack,
  known: Details,
  wanted: Dimension,
) {
  require may_arrive(delivery, pack, known, wanted)

  claim between(
    usable_at(:low, pack, known, wanted),
    usable_if(delivery, pack, known, wanted),
    usable_at(:high, pack, known, wanted),
  )

  if food_in_item(pack, known, wanted) is some(food) {
    worst = Delivery { item: food.at(:low), piece: piece_at(:low, wanted, known) }
    best = Delivery { item: food.at(:high), piece: piece_at(:high, wanted, known) }
    better_delivery_gives_more(worst, delivery, pack, known, wanted)
    better_delivery_gives_more(delivery, best, pack, known, wanted)
  }
}

// Heavy pieces give more weight or volume, and light ones give more pieces.
proof fn rate_follows_piece(
  a: Fraction,
  b: Fraction,
  given: Dimension,
  wanted: Dimension,
  known: Details,
) {
  require match (given is :count, wanted is :count) {
    (true, false) => rising(a, b)
    (false, true) => rising(b, a)
    else => true
  }

  claim rising(rate(given, wanted, known, a), rate(given, wanted, known, b))

  if given != wanted {
    over_turns_order(
      grams_in_one(given, known, a),
      grams_in_one(given, known, b),
      grams_in_one(wanted, known, b),
      grams_in_one(wanted, known, a),
    )
  }
}

proof fn better_delivery_gives_more(
  worse: Delivery,
  better: Delivery,
  pack: Pack,
  known: Details,
  wanted: Dimension,
) {
  require food_in_item(pack, known, wanted) is not none and rising(worse.item, better.item)
  require if wanted is :count {
    rising(better.piece, worse.piece)
  } else {
    rising(worse.piece, better.piece)
  }

  claim rising(usable_if(worse, pack, known, wanted), usable_if(better, pack, known, wanted))

  if food_in_item(pack, known, wanted) is some(food) {
    given = food.unit.dimension
    items = whole(product(pack.counts))
    low_rate = rate(given, wanted, known, worse.piece)
    high_rate = rate(given, wanted, known, better.piece)
    rate_follows_piece(worse.piece, better.piece, given, wanted, known)

    // The order survives each factor in turn, starting with the counts.
    times_keeps_order(worse.item, better.item, items, items)
    (low, high) = (worse.item.times(items), better.item.times(items))

    // Then come the conversion and the yield.
    times_keeps_order(low, high, low_rate, high_rate)
    times_keeps_order(
      low.times(low_rate),
      high.times(high_rate),
      share_kept(known),
      share_kept(known),
    )
  }
}

// Draining and trimming never add food.
pub proof fn usable_is_within_net(end: End, pack: Pack, known: Details, wanted: Dimension) {
  claim if can_measure(pack, known, wanted)
      and net_in_item(pack, known) is some(net)
      and net.unit.dimension == wanted {
    rising(usable_at(end, pack, known, wanted), net.at(end).times(whole(product(pack.counts))))
  }

  if can_measure(pack, known, wanted)
      and net_in_item(pack, known) is some(net)
      and net.unit.dimension == wanted
      and food_in_item(pack, known, wanted) is some(food) {
    items = whole(product(pack.counts))
    to_wanted = rate(food.unit.dimension, wanted, known, piece_at(end, wanted, known))
    if food.unit.dimension != wanted and known.density is some(density) {
      fractions.divide_both_sides(food.at(end), net.at(end), density.value())
    }

    times_keeps_order(food.at(end).times(to_wanted), net.at(end), items, items)
    fractions.factors_swap(food.at(end), to_wanted, items)
    times_keeps_order(
      food.at(end).times(items).times(to_wanted),
      net.at(end).times(items),
      share_kept(known),
      whole(1),
    )
  }
}
