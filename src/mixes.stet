// Finds the cheapest way to cover a shortfall from one offer or two.
part mixes_lemmas

import big { Nat }
import ./fractions { Fraction, whole }
import ./offers { Quote }
import ./orders { Cases, Order }
import ./ratios { Ratio }

const max_top_up = 20  // One of two offers has at most this many cases.

// The same limit as the buyer is promised it, which only claims use. If they took it from
// `max_top_up`, a slip there would change the promise too, and they'd still be proved.
pub const promised_top_up = 20

type TopUp = Int where 1 <= it <= max_top_up

// `first` is the earlier offer in the sheet.
pub data Mix { first: Order, second: Order? = none }

// The food in some cases of one offer and some of another, if each comes in at its low end.
pub spec fn least_in(of_a: Int, a: Quote, of_b: Int, b: Quote) -> Fraction {
  opaque
  a.usable.at(:low).times(whole(of_a)).plus(b.usable.at(:low).times(whole(of_b)))
}

// The same for a mix, with this many cases taken off each of its orders.
pub spec fn Mix.least_without(self, off_first: Int, off_second: Int) -> Fraction {
  of_first = @first.cases.value() - off_first
  second = @second else return least_in(of_first, @first.quote, 0, @first.quote)
  least_in(of_first, @first.quote, second.cases.value() - off_second, second.quote)
}

pub spec fn Mix.cost(self) -> Int { @first.cents.value() + (@second?.cents.value() else 0) }

spec fn is_from(order: Order, quotes: [Quote]) -> Bool {
  quotes.has(order.quote)
    and order.cases.value() >= 1
    and order.cents.value() == order.cases.value() * order.quote.cents.value()
}

// True if it's one of these offers, or two with at most 20 cases of one, at their own prices.
pub spec fn Mix.is_allowed(self, quotes: [Quote]) -> Bool {
  is_from(@first, quotes)
    and if @second is some(second) {
      is_from(second, quotes)
        and second.quote != @first.quote
        and min(@first.cases.value(), second.cases.value()) <= promised_top_up
    }
}

// True if `few` cases of `a` can't be made up to the shortfall with `b` for less than `cents`.
pub spec fn pair_costs_at_least(
  few: Int,
  a: Quote,
  b: Quote,
  shortfall: Fraction,
  cents: Int,
) -> Bool {
  every many: Cases {
    if many.count >= 0 and shortfall.at_most(least_in(few, a, many.count, b)) {
      few * a.cents.value() + many.count * b.cents.value() >= cents
    }
  }
}

spec fn top_ups_cost_at_least(
  up_to: Int,
  a: Quote,
  quotes: [Quote],
  shortfall: Fraction,
  cents: Int,
) -> Bool {
  every few in 0..=up_to {
    every b in quotes { pair_costs_at_least(few, a, b, shortfall, cents) }
  }
}

// True if it covers the shortfall with no spare case, and no allowed way does so for less.
pub spec fn Mix.is_best(self, quotes: [Quote], shortfall: Fraction) -> Bool {
  opaque
  @is_allowed(quotes)
    and shortfall.at_most(@least_without(0, 0))
    and not shortfall.at_most(@least_without(1, 0))
    and (@second is none or not shortfall.at_most(@least_without(0, 1)))
    and every a in quotes {
      top_ups_cost_at_least(promised_top_up, a, quotes, shortfall, @cost())
    }
}

fn Mix.of(take a: Order, take b: Order) -> Mix {
  if a.line() < b.line() { Mix { first: a, second: b } } else { Mix { first: b, second: a } }
}

pub fn Mix.orders(self) -> List<Order> {
  if @second is some(second) { [@first, second] } else { [@first] }
}

fn Mix.cents(self) -> Nat {
  claim result.value() == @cost()

  if @second is some(second) { @first.cents.add(second.cents) } else { @first.cents }
}

// `quotes` are in the order of their sheet. Returns none if there are none.
pub fn cheapest(quotes: [Quote], shortfall: Ratio) -> Mix? {
  claim (result is none) == quotes.is_empty()
  claim if result is some(mix) { mix.is_best(quotes, shortfall.value()) }

  var best = Mix { first: try orders.cheapest(quotes, shortfall) }
  spec alone = best.cost()
  proof one_offer_covers(best.first.cases.value(), best.first.quote, best.first.quote, shortfall)
  for index, quote in quotes {
    prove every b in quotes { pair_costs_at_least(0, quote, b, shortfall.value(), alone) } by {
      no_top_up_is_one_offer(quote, b, shortfall, alone)
    }

    for cases in 1..max_top_up + 1 {
      // The best so far is allowed and covers the shortfall, and nothing that was tried is cheaper.
      invariant best.leads(quotes, shortfall.value(), alone)
      invariant every a in quotes[..index] {
        top_ups_cost_at_least(promised_top_up, a, quotes, shortfall.value(), best.cost())
      }

      invariant top_ups_cost_at_least(cases - 1, quote, quotes, shortfall.value(), best.cost())

      mix = with_top_up(cases, quote, quotes, shortfall) else continue
      if mix.beats(best) { best = mix }
    }
  }

  proof cheapest_has_no_spare(best, quotes, shortfall.value())
  best
}

// Returns the cheapest mix that has these few cases, or none if they're enough by themselves. It
// may have the same offer twice, but such a mix never beats that offer alone.
fn with_top_up(few: TopUp, quote: Quote, quotes: [Quote], shortfall: Ratio) -> Mix? {
  proved require quotes.has(quote)
  claim (result is none) == orders.covers(few, quote.usable.low, shortfall)
  claim if result is some(mix) {
    mix.is_pair_from(quotes, shortfall) and every b in quotes {
      pair_costs_at_least(few, quote, b, shortfall.value(), mix.cost())
    }
  }

  rest = try shortfall.minus(quote.usable.low.times(Ratio(few)))
  bulk = orders.cheapest(quotes, rest) else panic("there's a quote")
  prove every b in quotes {
    pair_costs_at_least(
      few,
      quote,
      b,
      shortfall.value(),
      few * quote.cents.value() + bulk.cents.value(),
    )
  } by {
    rest_costs_at_least(few, quote, b, shortfall, rest, bulk.cents.value())
  }

  proof rest_is_covered(few, quote, bulk.cases.value(), bulk.quote, shortfall, rest)
  proof offers_swap(few, quote, bulk.cases.value(), bulk.quote)
  proof same_offer_adds_up(few, bulk.cases.value(), quote, shortfall)
  Mix.of(Order.of_cases(quote, Nat.from_u64(u64(few))), bulk)
}

// In a tie, one offer beats two, and then more cases of the earliest offer that differs win.
fn Mix.beats(self, other: Mix) -> Bool {
  claim if result { @cost() <= other.cost() } else { @cost() >= other.cost() }
  claim if result and @second is not none and other.second is none { @cost() < other.cost() }

  by_cost = @cents().compare(other.cents())
  if by_cost != 0 { return by_cost < 0 }

  (ours, theirs) = (@orders(), other.orders())
  if ours.size != theirs.size { return ours.size < theirs.size }
  for index, our in ours {
    their = theirs[index]
    if our.line() != their.line() { return our.line() < their.line() }
    if our.cases != their.cases { return our.cases.compare(their.cases) > 0 }
  }

  false
}
