// Decides what to buy of each ingredient, from its needs and its stock.
part shopping_lemmas

import ./catalog { Catalog }
import ./demands { Demand, Demands }
import ./fractions { Fraction, whole }
import ./meaning { usable_at }
import ./mixes { Mix, promised_top_up }
import ./offers { Offer, Quote }
import ./orders { Cases, Order }
import ./ranges { Range, end_of }
import ./ratios { Ratio }
import ./sheets { Problem, is_reported }
import ./stock { Stock }

// `in_stock` is usable food. `mix` is none if that's enough.
pub data Item { demand: Demand, in_stock: Range?, mix: Mix? }

// This goes by the pack and the ingredient, and not by an amount that the code worked out.
spec fn least_in(cases: Int, offer: Offer, demand: Demand) -> Fraction {
  usable_at(:low, offer.code.pack, demand.ingredient.details, demand.unit.dimension)
    .times(whole(cases))
}

spec fn is_short(demand: Demand, in_stock: Range?) -> Bool {
  not demand.amount.at(:high).at_most(end_of(in_stock, :low))
}

// True if the stock and these cases hold the most that's needed, even if all are at their least.
spec fn Item.is_enough(self, of_a: Int, a: Offer, of_b: Int, b: Offer) -> Bool {
  opaque
  coming = least_in(of_a, a, @demand).plus(least_in(of_b, b, @demand))
  a.is_usable(@demand.ingredient.details, @demand.unit.dimension)
    and b.is_usable(@demand.ingredient.details, @demand.unit.dimension)
    and @demand.amount.at(:high).at_most(end_of(@in_stock, :low).plus(coming))
}

// True if the kitchen doesn't run short, and pays for no spare case.
spec fn Item.is_just_enough(self) -> Bool {
  opaque
  mix = @mix else return not is_short(@demand, @in_stock)
  (of_a, a) = (mix.first.cases.value(), mix.first.quote.offer)
  (of_b, b) = (mix.second?.cases.value() else 0, mix.second?.quote.offer else a)
  is_short(@demand, @in_stock)
    and @is_enough(of_a, a, of_b, b)
    and not @is_enough(of_a - 1, a, of_b, b)
    and (of_b == 0 or not @is_enough(of_a, a, of_b - 1, b))
}

// True if it's bought from these offers in an allowed way, and no allowed way costs less.
spec fn Item.is_cheapest_of(self, offered: [Offer]) -> Bool {
  opaque
  mix = @mix else return true
  @is_sold(mix.first, offered)
    and (if mix.second is some(second) {
      @is_sold(second, offered)
        and min(mix.first.cases.value(), second.cases.value()) <= promised_top_up
    })
    and every a in offered {
      every b in offered { @costs_at_least(a, b, mix.cost()) }
    }
}

spec fn Item.is_sold(self, order: Order, offered: [Offer]) -> Bool {
  offered.has(order.quote.offer)
    and order.cents.value()
      == order.cases.value() * order.quote.offer.budget(@demand.ingredient.details)
}

spec fn Item.costs_at_least(self, a: Offer, b: Offer, cents: Int) -> Bool {
  every few in 0..=promised_top_up {
    every many: Cases {
      if many.count >= 0 and @is_enough(few, a, many.count, b) {
        few * a.budget(@demand.ingredient.details)
            + many.count * b.budget(@demand.ingredient.details)
          >= cents
      }
    }
  }
}

// Returns none if the ingredient is short and none of its offers can be used.
fn Item.of(
  demand: Demand,
  in_stock: Range?,
  offered: Catalog,
  edit offer_problems: List<Problem>,
) -> Item? {
  claim (result is none)
    == (is_short(demand, in_stock)
      and not offered.can_supply(demand.ingredient, demand.unit.dimension))
  claim if result is some(item) {
    identical(item.demand, demand)
      and identical(item.in_stock, in_stock)
      and item.is_just_enough()
      and item.is_cheapest_of(offered.offers_of(demand.ingredient))
  }

  claim (old offer_problems).is_prefix_of(offer_problems)
  claim if is_short(demand, in_stock) {
    offered.unusable_are_reported(demand.ingredient, demand.unit.dimension, offer_problems)
  } else {
    offer_problems == old offer_problems
  }

  shortfall = shortfall_of(demand.amount, in_stock) else return Item { demand, in_stock, mix: none }
  quotes = offered.quotes(demand.ingredient, demand.unit.dimension, edit offer_problems)
  item = Item { demand, in_stock, mix: try mixes.cheapest(quotes, shortfall) }
  proof best_mix_is_just_enough(item, quotes, shortfall.value())
  proof best_mix_is_cheapest(item, offered.offers_of(demand.ingredient), quotes, shortfall.value())
  item
}

// Returns none if the stock is enough, even at its least.
fn shortfall_of(needed: Range, in_stock: Range?) -> Ratio? {
  claim (result is none) == needed.at(:high).at_most(end_of(in_stock, :low))
  claim if result is some(shortfall) {
    shortfall.value() == needed.at(:high).minus(end_of(in_stock, :low))
  }

  held = in_stock else return needed.high
  needed.high.minus(held.low)
}

pub fn Item.orders(self) -> List<Order> { @mix?.orders() else [] }

// The usable amount in all of the cases that are bought.
pub fn Item.bought(self) -> Range? { ranges.total(@orders().map(order => order.usable())) }

pub data ShoppingList {
  items: List<Item>,
  offer_problems: List<Problem>,
  need_problems: List<Problem>,
  stock_problems: List<Problem>,
}

// True if it has the stock that the sheet gives, and buys the rest at the best price.
spec fn Item.is_right(self, held: Stock, offered: Catalog) -> Bool {
  held.comes_to(@in_stock, @demand.ingredient, @demand.unit.dimension)
    and @is_just_enough()
    and @is_cheapest_of(offered.offers_of(@demand.ingredient))
}

// True if it's listed, or else each of its rows is reported because no offer can supply it.
spec fn is_answered(
  demand: Demand,
  offered: Catalog,
  items: [Item],
  need_problems: [Problem],
) -> Bool {
  (any item in items { item.demand == demand })
    or (not offered.can_supply(demand.ingredient, demand.unit.dimension)
      and every need in demand.rows { is_reported(need.line, need_problems) })
}

pub fn ShoppingList.of(wanted: Demands, held: Stock, offered: Catalog) -> ShoppingList {
  claim every item in result.items {
    wanted.listed.has(item.demand) and item.is_right(held, offered)
  }

  claim every demand in wanted.listed {
    is_answered(demand, offered, result.items, result.need_problems)
  }

  // Nothing is bought twice.
  claim every name: Text {
    result.items.count(item => item.demand.ingredient.name == name)
      <= wanted.listed.count(demand => demand.ingredient.name == name)
  }

  // What can't be measured is reported, and so is what couldn't be read.
  claim every item in result.items {
    item.mix is none
      or offered.unusable_are_reported(
        item.demand.ingredient, item.demand.unit.dimension, result.offer_problems,
      )
  }

  claim every demand in wanted.listed {
    held.unusable_are_reported(demand.ingredient, demand.unit.dimension, result.stock_problems)
  }

  claim offered.problems.is_prefix_of(result.offer_problems)
    and wanted.problems.is_prefix_of(result.need_problems)
    and held.problems.is_prefix_of(result.stock_problems)

  var items = List<Item>()
  var offer_problems = copy offered.problems
  var need_problems = copy wanted.problems
  var stock_problems = copy held.problems
  for demand in wanted.listed {
    in_stock = held.usable(demand.ingredient, demand.unit.dimension, edit stock_problems)
    match Item.of(demand, in_stock, offered, edit offer_problems) {
      some(item) => items.push(item)
      none => need_problems.extend(demand.rows.map(need => need.no_offer_problem()))
    }
  }

  ShoppingList { items, offer_problems, need_problems, stock_problems }
}
