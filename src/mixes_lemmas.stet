// Why the search for a mix misses nothing.
part of mixes

// True of the best mix so far, if the cheapest single offer costs `alone`.
spec fn Mix.leads(self, quotes: [Quote], shortfall: Fraction, alone: Int) -> Bool {
  @is_allowed(quotes)
    and shortfall.at_most(@least_without(0, 0))
    and if @second is none { @cost() == alone } else { @cost() < alone }
}

// True if it has two orders that cover the shortfall, and is allowed unless they're of one offer.
spec fn Mix.is_pair_from(self, quotes: [Quote], shortfall: Ratio) -> Bool {
  @second is not none
    and shortfall.value().at_most(@least_without(0, 0))
    and (@is_allowed(quotes)
      or any quote in quotes { not orders.costs_at_least(quote, shortfall, @cost() + 1) })
}

proof fn offers_swap(of_a: Int, a: Quote, of_b: Int, b: Quote) {
  claim least_in(of_a, a, of_b, b) == least_in(of_b, b, of_a, a)
}

proof fn covers_is_at_most(cases: Int, per_case: Ratio, need: Ratio) {
  claim orders.covers(cases, per_case, need)
    == need.value().at_most(per_case.value().times(whole(cases)))
}

proof fn one_offer_covers(cases: Int, a: Quote, unused: Quote, shortfall: Ratio) {
  claim shortfall.value().at_most(least_in(cases, a, 0, unused))
    == orders.covers(cases, a.usable.low, shortfall)

  (in_a, in_unused) =
    (a.usable.at(:low).times(whole(cases)), unused.usable.at(:low).times(whole(0)))
  fractions.zero_adds_nothing(in_a, in_unused, shortfall.value())
}

proof fn same_offer_adds_up(few: Int, many: Int, a: Quote, shortfall: Ratio) {
  claim shortfall.value().at_most(least_in(few, a, many, a))
    == orders.covers(few + many, a.usable.low, shortfall)

  fractions.multiples_add_up(a.usable.at(:low), few, many, shortfall.value())
}

proof fn no_top_up_is_one_offer(a: Quote, b: Quote, shortfall: Ratio, cents: Int) {
  require orders.costs_at_least(b, shortfall, cents)

  claim pair_costs_at_least(0, a, b, shortfall.value(), cents)

  prove every many: Cases {
    if shortfall.value().at_most(least_in(0, a, many.count, b)) {
      many.count * b.cents.value() >= cents
    }
  } by {
    offers_swap(0, a, many.count, b)
    one_offer_covers(many.count, b, a, shortfall)
  }
}

proof fn rest_is_covered(few: Int, a: Quote, many: Int, b: Quote, shortfall: Ratio, rest: Ratio) {
  require rest.value() == shortfall.value().minus(a.usable.at(:low).times(whole(few)))

  claim shortfall.value().at_most(least_in(few, a, many, b))
    == orders.covers(many, b.usable.low, rest)

  (in_a, in_b) = (a.usable.at(:low).times(whole(few)), b.usable.at(:low).times(whole(many)))
  fractions.subtract_from_both_sides(shortfall.value(), in_a, in_b)
  covers_is_at_most(many, b.usable.low, rest)
}

proof fn rest_costs_at_least(
  few: Int,
  a: Quote,
  b: Quote,
  shortfall: Ratio,
  rest: Ratio,
  cents: Int,
) {
  require rest.value() == shortfall.value().minus(a.usable.at(:low).times(whole(few)))
  require orders.costs_at_least(b, rest, cents)

  claim pair_costs_at_least(few, a, b, shortfall.value(), few * a.cents.value() + cents)

  prove every many: Cases {
    if shortfall.value().at_most(least_in(few, a, many.count, b)) {
      many.count * b.cents.value() >= cents
    }
  } by {
    rest_is_covered(few, a, many.count, b, shortfall, rest)
  }
}

// Every case costs something, and a mix with one case fewer is still allowed.
proof fn cheapest_has_no_spare(mix: Mix, quotes: [Quote], shortfall: Fraction) {
  require mix.is_allowed(quotes)
  require every a in quotes {
    top_ups_cost_at_least(promised_top_up, a, quotes, shortfall, mix.cost())
  }

  claim not shortfall.at_most(mix.least_without(1, 0))
  claim mix.second is none or not shortfall.at_most(mix.least_without(0, 1))

  (a, of_a) = (mix.first.quote, mix.first.cases.value())
  if mix.second is some(second) {
    none_is_cheaper(of_a - 1, a, second.cases.value(), second.quote, quotes, shortfall, mix.cost())
    none_is_cheaper(of_a, a, second.cases.value() - 1, second.quote, quotes, shortfall, mix.cost())
  } else {
    none_is_cheaper(of_a - 1, a, 0, a, quotes, shortfall, mix.cost())
  }
}

proof fn none_is_cheaper(
  of_a: Int,
  a: Quote,
  of_b: Int,
  b: Quote,
  quotes: [Quote],
  shortfall: Fraction,
  cents: Int,
) {
  require quotes.has(a) and quotes.has(b) and 0 <= min(of_a, of_b) <= promised_top_up
  require every quote in quotes {
    top_ups_cost_at_least(promised_top_up, quote, quotes, shortfall, cents)
  }

  claim if shortfall.at_most(least_in(of_a, a, of_b, b)) {
    of_a * a.cents.value() + of_b * b.cents.value() >= cents
  }

  offers_swap(of_a, a, of_b, b)
}
