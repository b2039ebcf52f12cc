// Decides what to order for each need.
import big { Nat }
import ./catalog { Catalog }
import ./fractions { whole }
import ./meaning { usable_at }
import ./needs { Need, Needs }
import ./offers { Offer, Quote }
import ./orders { Cases, Order }
import ./sheets { Problem, is_reported }

// True if this many cases hold the most that's needed, even if each holds the least that its label
// allows. It goes by the pack and the ingredient, and not by an amount that the code worked out.
spec fn is_enough(cases: Int, offer: Offer, need: Need) -> Bool {
  opaque
  (pack, known, wanted) = (offer.code.pack, need.ingredient.details, need.quantity.dimension)
  offer.is_usable(known, wanted)
    and need.quantity.amount.at(:high)
      .at_most(usable_at(:low, pack, known, wanted).times(whole(cases)))
}

pub type Purchase { pub readonly need: Need, pub readonly order: Order }
  // The kitchen doesn't run short, and pays for no spare case.
  claim is_enough(@order.cases.value(), @order.quote.offer, @need)
  claim not is_enough(@order.cases.value() - 1, @order.quote.offer, @need)
  claim @order.cents.value()
    == @order.cases.value() * @order.quote.offer.budget(@need.ingredient.details)

// True if it's from one of these offers, and none of them covers the need for less.
spec fn Purchase.is_best_of(self, offered: [Offer]) -> Bool {
  opaque
  offered.has(@order.quote.offer)
    and every offer in offered { costs_at_least(offer, @need, @order.cents.value()) }
}

spec fn costs_at_least(offer: Offer, need: Need, cents: Int) -> Bool {
  every cases: Cases {
    if is_enough(cases.count, offer, need) {
      cases.count * offer.budget(need.ingredient.details) >= cents
    }
  }
}

fn Purchase.of(need: Need, offered: Catalog, edit offer_problems: List<Problem>) -> Purchase? {
  spec choices = offered.offers_of(need.ingredient)
  claim (result is not none) == offered.can_supply(need.ingredient, need.quantity.dimension)
  claim if result is some(purchase) { purchase.need == need and purchase.is_best_of(choices) }
  claim (old offer_problems).is_prefix_of(offer_problems)
  claim offered.unusable_are_reported(need.ingredient, need.quantity.dimension, offer_problems)

  // Offers are measured in the need's own dimension. Going by way of the ingredient's could widen
  // a range twice, or ask for a density that isn't needed.
  quotes = offered.quotes(need.ingredient, need.quantity.dimension, edit offer_problems)
  order = try orders.cheapest(quotes, need.quantity.amount.high)
  proof quote_speaks_for_label(order.cases.value(), order.quote, need)
  prove every quote in quotes { costs_at_least(quote.offer, need, order.cents.value()) } by {
    prove every cases: Cases {
      if is_enough(cases.count, quote.offer, need) {
        cases.count * quote.offer.budget(need.ingredient.details) >= order.cents.value()
      }
    }
  }

  Purchase { need, order }
}

proof fn quote_speaks_for_label(cases: Int, quote: Quote, need: Need) {
  require quote.is_measured_in(need.quantity.dimension, need.ingredient.details)

  claim is_enough(cases, quote.offer, need)
    == orders.covers(cases, quote.usable.low, need.quantity.amount.high)
}

pub data Plan {
  purchases: List<Purchase>,
  offer_problems: List<Problem>,
  need_problems: List<Problem>,
}

// True if the need is bought at the best price, or else reported because no offer can supply it.
spec fn Plan.answers(self, need: Need, offered: Catalog) -> Bool {
  choices = offered.offers_of(need.ingredient)
  if offered.can_supply(need.ingredient, need.quantity.dimension) {
    any purchase in @purchases { purchase.need == need and purchase.is_best_of(choices) }
  } else {
    is_reported(need.line, @need_problems)
  }
}

pub fn Plan.of(needs: Needs, offered: Catalog) -> Plan {
  claim every need in needs.listed { result.answers(need, offered) }
  claim every need in needs.listed {
    offered.unusable_are_reported(need.ingredient, need.quantity.dimension, result.offer_problems)
  }

  // Nothing is bought twice, and the rows that couldn't be read are still reported.
  claim result.purchases.size + result.need_problems.size == needs.listed.size + needs.problems.size
  claim offered.problems.is_prefix_of(result.offer_problems)
    and needs.problems.is_prefix_of(result.need_problems)

  // However many needs meet the same bad offer, its problem is kept once.
  claim every later in offered.problems.size..result.offer_problems.size {
    every earlier in offered.problems.size..later {
      result.offer_problems[earlier] != result.offer_problems[later]
    }
  }

  var purchases = List<Purchase>()
  var offer_problems = Set<Problem>(), need_problems = copy needs.problems
  for need in needs.listed {
    var found = List<Problem>()
    match Purchase.of(need, offered, edit found) {
      some(purchase) => purchases.push(purchase)
      none => need_problems.push(need.no_offer_problem())
    }

    offer_problems.extend(found)
  }

  Plan { purchases, offer_problems: offered.problems + offer_problems.keys(), need_problems }
}

pub fn Plan.total_cents(self) -> Nat {
  claim result.value() == @purchases.sum(purchase => purchase.order.cents.value())

  var total = Nat.zero()
  for purchase in @purchases { total = total.add(purchase.order.cents) }
  total
}
