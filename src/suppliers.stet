// Sorts the cases that are bought into an order for each supplier.
import big { Nat }
import unicode
import ./orders { Order }
import ./shopping { Item }

pub data Line { ingredient: Text, order: Order }

// `name` is spelled as in the first of `lines`.
pub data Supplier { name: Text, lines: List<Line> }

spec fn lines_in(item: Item) -> [Line] {
  mix = item.mix else return []
  ingredient = item.demand.ingredient.name
  second = mix.second else return [Line { ingredient, order: mix.first }]
  [Line { ingredient, order: mix.first }, Line { ingredient, order: second }]
}

// Lines keep the order of the sheet of offers, and suppliers the order of their first lines.
pub fn gather(items: [Item]) -> List<Supplier> {
  // Each order appears as often as it was bought, and nothing else does.
  claim every wanted: Line {
    result.sum(supplier => supplier.lines.count(line => line == wanted))
      == items.flat_map(item => lines_in(item)).count(line => line == wanted)
  }

  // It's under its own supplier, who is listed once.
  claim every supplier in result {
    every line in supplier.lines {
      unicode.name_key(line.order.quote.offer.supplier) == unicode.name_key(supplier.name)
    }
  }

  claim every later in 0..result.size {
    every earlier in 0..later {
      unicode.name_key(result[earlier].name) != unicode.name_key(result[later].name)
    }
  }

  var lines = items.flat_map(item => lines_of(item))
  proof flat_map_same(items, item => lines_of(item), items, item => lines_in(item))
  lines.sort_by(line => line.order.line())
  by_key = lines.group_by(line => supplier_key(line))
  prove every wanted: Line {
    by_key.entry_list().sum(entry => entry.value.count(line => line == wanted))
      == lines.count(line => line == wanted)
  } by {
    sum_by_groups(lines, line => supplier_key(line), by_key, line => if line == wanted {
      1
    } else {
      0
    })
  }

  by_key.values().map(group => Supplier { name: group[0].order.quote.offer.supplier, lines: group })
}

fn supplier_key(line: Line) -> Text { unicode.name_key(line.order.quote.offer.supplier) }

fn lines_of(item: Item) -> List<Line> {
  claim identical(result, lines_in(item))

  item.orders().map(order => Line { ingredient: item.demand.ingredient.name, order })
}

pub fn Supplier.subtotal_cents(self) -> Nat {
  claim result.value() == @lines.sum(line => line.order.cents.value())

  var subtotal = Nat.zero()
  for line in @lines { subtotal = subtotal.add(line.order.cents) }
  subtotal
}

pub fn total_cents(suppliers: [Supplier]) -> Nat {
  claim result.value()
    == suppliers.sum(supplier => supplier.lines.sum(line => line.order.cents.value()))

  var total = Nat.zero()
  for supplier in suppliers { total = total.add(supplier.subtotal_cents()) }
  total
}
