// Sorts the cases that are bought into an order for each supplier.
import big { Nat }
import unicode
import ./orders { Order }
import ./shopping { Item }

pub data Line { ingredient: Text, order: Order }

// `name` is spelled as in the first of `lines`.
pub data Supplier { name: Text, lines: List<Line> }

// Lines keep the order of the sheet of offers, and suppliers the order of their first lines.
pub fn gather(items: [Item]) -> List<Supplier> {
  var lines = items.flat_map(item => lines_of(item))
  lines.sort_by(line => line.order.line())
  groups = lines.group_by(line => unicode.name_key(line.order.quote.offer.supplier)).values()
  groups.map(group => Supplier { name: group[0].order.quote.offer.supplier, lines: group })
}

fn lines_of(item: Item) -> List<Line> {
  item.orders().map(order => Line { ingredient: item.demand.ingredient.name, order })
}

pub fn Supplier.subtotal_cents(self) -> Nat {
  var subtotal = Nat.zero()
  for line in @lines { subtotal = subtotal.add(line.order.cents) }
  subtotal
}

pub fn total_cents(suppliers: [Supplier]) -> Nat {
  var total = Nat.zero()
  for supplier in suppliers { total = total.add(supplier.subtotal_cents()) }
  total
}
