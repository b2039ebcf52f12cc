// Decides what to buy of each ingredient, from its needs and its stock.
import ./catalog { Catalog }
import ./demands { Demand, Demands }
import ./mixes { Mix }
import ./orders { Order }
import ./ranges { Range }
import ./ratios { Ratio }
import ./sheets { Problem }
import ./stock { Stock }

// `in_stock` is usable food. `mix` is none if that's enough.
pub data Item { demand: Demand, in_stock: Range?, mix: Mix? }

// Returns none if the ingredient is short and none of its offers can be used.
fn Item.of(
  demand: Demand,
  in_stock: Range?,
  offered: Catalog,
  edit left_out: List<Problem>,
) -> Item? {
  shortfall = shortfall_of(demand.amount, in_stock) else return Item { demand, in_stock, mix: none }
  quotes = offered.quotes(demand.ingredient, demand.unit.dimension, edit left_out)
  Item { demand, in_stock, mix: try mixes.cheapest(quotes, shortfall) }
}

// Returns none if the stock is enough, even at its least.
fn shortfall_of(needed: Range, in_stock: Range?) -> Ratio? {
  held = in_stock else return needed.high
  needed.high.minus(held.low)
}

pub fn Item.orders(self) -> List<Order> { @mix?.orders() else [] }

// The usable amount in all of the cases that are bought.
pub fn Item.bought(self) -> Range? { ranges.total(@orders().map(order => order.usable())) }

// The problems are about the sheets of offers, needs and stock, in that order.
pub data ShoppingList {
  items: List<Item>,
  left_out: List<Problem>,
  unmet: List<Problem>,
  uncounted: List<Problem>,
}

pub fn ShoppingList.of(wanted: Demands, held: Stock, offered: Catalog) -> ShoppingList {
  var items = List<Item>()
  var left_out = copy offered.unread, unmet = copy wanted.unusable, uncounted = copy held.unread
  for demand in wanted.listed {
    in_stock = held.usable(demand.ingredient, demand.unit.dimension, edit uncounted)
    match Item.of(demand, in_stock, offered, edit left_out) {
      some(item) => items.push(item)
      none => unmet.extend(demand.rows.map(need => need.no_offer_problem()))
    }
  }

  ShoppingList { items, left_out, unmet, uncounted }
}
