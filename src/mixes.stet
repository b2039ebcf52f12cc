// Finds the cheapest way to cover a shortfall from one offer or two.
import big { Nat }
import ./offers { Quote }
import ./orders { Order }
import ./ratios { Ratio }

const max_top_up = 20  // One of two offers has at most this many cases.

// `first` is the earlier offer in the sheet.
pub data Mix { first: Order, second: Order? = none }

fn Mix.of(take a: Order, take b: Order) -> Mix {
  if a.line() < b.line() { Mix { first: a, second: b } } else { Mix { first: b, second: a } }
}

pub fn Mix.orders(self) -> List<Order> {
  if @second is some(second) { [@first, second] } else { [@first] }
}

fn Mix.cents(self) -> Nat {
  if @second is some(second) { @first.cents.add(second.cents) } else { @first.cents }
}

// `quotes` are in the order of their sheet. Returns none if there are none.
pub fn cheapest(quotes: [Quote], shortfall: Ratio) -> Mix? {
  var best = Mix { first: try orders.cheapest(quotes, shortfall) }
  for quote in quotes {
    for cases in 1..=max_top_up {
      rest = shortfall.minus(quote.usable.low.times(Ratio(cases))) else break

      // This may pick the same offer again, but such a pair never beats that offer alone.
      bulk = orders.cheapest(quotes, rest) else panic("there's a quote")
      mix = Mix.of(Order.of_cases(quote, Nat.from_u64(u64(cases))), bulk)
      if mix.beats(best) { best = mix }
    }
  }

  best
}

// In a tie, one offer beats two, and then more cases of the earliest offer that differs win.
fn Mix.beats(self, other: Mix) -> Bool {
  by_cost = @cents().compare(other.cents())
  if by_cost != 0 { return by_cost < 0 }

  (ours, theirs) = (@orders(), other.orders())
  if ours.size != theirs.size { return ours.size < theirs.size }
  for index, our in ours {
    their = theirs[index]
    if our.line() != their.line() { return our.line() < their.line() }
    if our.cases != their.cases { return our.cases.compare(their.cases) > 0 }
  }

  false
}
