// Works out the whole cases to order.
import big { Nat }
import ./fractions { whole }
import ./offers { Quote }
import ./ranges { End, Range }
import ./ratios { Ratio }

pub data Order { quote: Quote, cases: Nat, cents: Nat }

// True if this many cases, each holding `per_case`, hold at least `need`.
pub spec fn covers(cases: Int, per_case: Ratio, need: Ratio) -> Bool {
  cases * (per_case.top.value() * need.bottom.value()) >= need.top.value() * per_case.bottom.value()
}

pub fn Order.of(quote: Quote, need: Ratio) -> Order {
  claim identical(result.quote, quote)
  claim covers(result.cases.value(), quote.usable.low, need)
  claim every fewer: Int {
    if fewer < result.cases.value() { not covers(fewer, quote.usable.low, need) }
  }

  claim result.cents.value() == result.cases.value() * quote.cents.value()
  claim costs_at_least(quote, need, result.cents.value())

  Order.of_cases(quote, need.over(quote.usable.low).ceiling())
}

pub fn Order.of_cases(quote: Quote, cases: Nat) -> Order {
  Order { quote, cases, cents: cases.mul(quote.cents) }
}

// Returns the cheapest way to cover the need from one offer. In a tie, the earlier quote wins.
pub fn cheapest(quotes: [Quote], need: Ratio) -> Order? {
  claim (result is none) == quotes.is_empty()
  claim if result is some(order) {
    quotes.has(order.quote)
      and covers(order.cases.value(), order.quote.usable.low, need)
      and not covers(order.cases.value() - 1, order.quote.usable.low, need)
      and order.cents.value() == order.cases.value() * order.quote.cents.value()
  }

  claim if result is some(order) {
    every quote in quotes { costs_at_least(quote, need, order.cents.value()) }
  }

  var best: Order? = none
  for index, quote in quotes {
    invariant (best is none) == (index == 0)
    invariant if best is some(leader) {
      every seen in quotes[..index] { costs_at_least(seen, need, leader.cents.value()) }
    }

    order = Order.of(quote, need)
    if best is some(so_far) and so_far.cents.compare(order.cents) <= 0 { continue }
    best = order
  }

  best
}

// Any number of cases. An `every` over Int would stop at 64 bits, and an order needn't.
pub spec data Cases { count: Int }

pub spec fn costs_at_least(quote: Quote, need: Ratio, cents: Int) -> Bool {
  every cases: Cases {
    if covers(cases.count, quote.usable.low, need) { cases.count * quote.cents.value() >= cents }
  }
}

// Its offer's place in the sheet.
pub fn Order.line(self) -> Size { @quote.offer.line }

// The usable amount in all of the cases.
pub fn Order.usable(self) -> Range {
  claim every end: End {
    result.at(end) == @quote.usable.at(end).times(whole(@cases.value()))
  }

  @quote.usable.times(Range.exactly(Ratio.from_nat(@cases)))
}
