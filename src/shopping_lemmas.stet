// Carries what's known of a mix over to the labels, the needs and the stock.
part of shopping

spec fn Item.is_covered_from(self, quotes: [Quote], shortfall: Fraction) -> Bool {
  shortfall == @demand.amount.at(:high).minus(end_of(@in_stock, :low)) and every quote in quotes {
    quote.is_measured_in(@demand.unit.dimension, @demand.ingredient.details)
  }
}

proof fn quotes_speak_for_labels(
  item: Item,
  of_a: Int,
  a: Quote,
  of_b: Int,
  b: Quote,
  quotes: [Quote],
  shortfall: Fraction,
) {
  require item.is_covered_from(quotes, shortfall) and quotes.has(a) and quotes.has(b)

  claim item.is_enough(of_a, a.offer, of_b, b.offer)
    == shortfall.at_most(mixes.least_in(of_a, a, of_b, b))

  fractions.subtract_from_both_sides(
    item.demand.amount.at(:high),
    end_of(item.in_stock, :low),
    mixes.least_in(of_a, a, of_b, b),
  )
}

proof fn best_mix_is_just_enough(item: Item, quotes: [Quote], shortfall: Fraction) {
  require item.is_covered_from(quotes, shortfall) and is_short(item.demand, item.in_stock)
  require item.mix is some(best) and best.is_best(quotes, shortfall)

  claim item.is_just_enough()

  if item.mix is some(mix) {
    (of_a, a) = (mix.first.cases.value(), mix.first.quote)
    (of_b, b) = (mix.second?.cases.value() else 0, mix.second?.quote else a)
    quotes_speak_for_labels(item, of_a, a, of_b, b, quotes, shortfall)
    quotes_speak_for_labels(item, of_a - 1, a, of_b, b, quotes, shortfall)
    quotes_speak_for_labels(item, of_a, a, of_b - 1, b, quotes, shortfall)
  }
}

proof fn best_mix_is_cheapest(item: Item, offered: [Offer], quotes: [Quote], shortfall: Fraction) {
  require item.is_covered_from(quotes, shortfall)
  require item.mix is some(best) and best.is_best(quotes, shortfall)
  require every quote in quotes { offered.has(quote.offer) }
  require every offer in offered {
    not offer.is_usable(item.demand.ingredient.details, item.demand.unit.dimension)
      or offers.is_quoted(offer, quotes)
  }

  claim item.is_cheapest_of(offered)

  if item.mix is some(mix) {
    prove every a in quotes {
      every b in quotes { item.costs_at_least(a.offer, b.offer, mix.cost()) }
    } by {
      pair_bound_speaks_for_labels(item, a, b, quotes, shortfall, mix.cost())
    }
  }
}

proof fn pair_bound_speaks_for_labels(
  item: Item,
  a: Quote,
  b: Quote,
  quotes: [Quote],
  shortfall: Fraction,
  cents: Int,
) {
  require item.is_covered_from(quotes, shortfall) and quotes.has(a) and quotes.has(b)
  require every few in 0..=promised_top_up {
    mixes.pair_costs_at_least(few, a, b, shortfall, cents)
  }

  claim item.costs_at_least(a.offer, b.offer, cents)

  prove every few in 0..=promised_top_up {
    every many: Cases {
      if many.count >= 0 and item.is_enough(few, a.offer, many.count, b.offer) {
        few * a.cents.value() + many.count * b.cents.value() >= cents
      }
    }
  } by {
    quotes_speak_for_labels(item, few, a, many.count, b, quotes, shortfall)
  }
}
