// What each command prints.
import unicode
import ./checked { CheckedPack }
import ./contents { Contents }
import ./details { Details }
import ./offers { Quote }
import ./packs
import ./plans { Plan }
import ./ranges { Range }
import ./rankings { Rankings }
import ./ratios { Ratio }
import ./sheets { Problem }
import ./shopping { Item, ShoppingList }
import ./suppliers { Supplier }
import ./units { Unit }

// `problems` has a line for each code or row that had to be left out of the output.
pub data Report { output: Text = "", problems: List<Text> = [] }

fn problem_lines(sheet: Str, take problems: List<Problem>) -> List<Text> {
  claim every problem in old problems { result.has(problem_line(sheet, problem)) }

  problems.sort_by(problem => (problem.line, problem.reason[..]))
  problems.map(problem => problem_line(sheet, problem))
}

fn problem_line(sheet: Str, problem: Problem) -> Text {
  "{sheet}, line {problem.line}: {problem.reason}"
}

pub fn read(codes: [Text], known: Details) -> Report {
  var report = Report {}
  for code in codes {
    description = describe(CheckedPack.read(code), known) catch problem {
      report.problems.push("\"{code}\": {problem}")
      continue
    }

    report.output.add(description)
  }

  report
}

fn describe(code: CheckedPack, known: Details) -> Text {
  held = Contents.of(code.pack, known)
  var text = "{code.house_code}\n  nesting  {nesting(code.pack.counts)}\n"
  text.add("  net      {in_unit(held.net.amount, known.settle_unit(code.pack.size.unit))}\n")
  if code.pack.drained is some(drained) and held.drained_grams is some(grams) {
    text.add("  drained  {in_unit(grams, details.weighed.settle_unit(drained.unit))}\n")
  }

  text
}

fn nesting(counts: [packs.Count]) -> Text {
  items = counts.last() else return "1 item"
  outer = counts[..counts.size - 1].map(count => "{count.with_noun("pack", "packs")} of ")
  outer.join("") + items.with_noun("item", "items")
}

pub fn rank(rankings: Rankings) -> Report {
  claim every problem in rankings.offer_problems {
    result.problems.has(problem_line("offers", problem))
  }

  var rows: List<List<Text>> = [
    ["ingredient", "rank", "supplier", "pack", "price", "usable", "usable price"],
  ]
  for list in rankings.lists {
    ingredient = list.ingredient
    for index, quote in list.quotes {
      rows.push([
        ingredient.name,
        "{index + 1}",
        quote.offer.supplier,
        quote.offer.code.house_code,
        ratios.with_point(quote.cents, 2),
        in_unit(quote.usable, ingredient.unit),
        price_per(quote, ingredient.unit),
      ])
    }
  }

  Report {
    output: unicode.format_table(rows, [:left, :right, :left, :left, :right]),
    problems: problem_lines("offers", rankings.offer_problems),
  }
}

fn price_per(quote: Quote, unit: Unit) -> Text {
  unit_size = Ratio.from_decimal(unit.base_units)
  "{quote.unit_price().written(end => end.times(unit_size).rounded(min_places: 4))}/{unit.name}"
}

pub fn order(plan: Plan) -> Report {
  claim every problem in plan.offer_problems {
    result.problems.has(problem_line("offers", problem))
  }

  claim every problem in plan.need_problems { result.problems.has(problem_line("needs", problem)) }

  var rows: List<List<Text>> = [
    ["ingredient", "need", "supplier", "pack", "cases", "usable", "cost"],
  ]
  for purchase in plan.purchases {
    (need, best) = (purchase.need, purchase.order)
    rows.push([
      need.ingredient.name,
      in_unit(need.quantity.amount, need.unit),
      best.quote.offer.supplier,
      best.quote.offer.code.house_code,
      best.cases.decimal(),
      in_unit(best.usable(), need.unit),
      ratios.with_point(best.cents, 2),
    ])
  }

  rows.push(["total", "", "", "", "", "", ratios.with_point(plan.total_cents(), 2)])
  Report {
    output: unicode.format_table(rows, [:left, :left, :left, :left, :right, :left, :right]),
    problems: problem_lines("offers", plan.offer_problems)
      + problem_lines("needs", plan.need_problems),
  }
}

pub fn buy(list: ShoppingList) -> Report {
  claim every problem in list.offer_problems {
    result.problems.has(problem_line("offers", problem))
  }

  claim every problem in list.need_problems { result.problems.has(problem_line("needs", problem)) }
  claim every problem in list.stock_problems { result.problems.has(problem_line("stock", problem)) }

  Report {
    output: "{amounts_table(list.items)}\n{suppliers_table(suppliers.gather(list.items))}",
    problems: problem_lines("offers", list.offer_problems)
      + problem_lines("needs", list.need_problems)
      + problem_lines("stock", list.stock_problems),
  }
}

fn amounts_table(items: [Item]) -> Text {
  var rows: List<List<Text>> = [["ingredient", "need", "stock", "bought"]]
  for item in items {
    unit = item.demand.unit
    rows.push([
      item.demand.ingredient.name,
      in_unit(item.demand.amount, unit),
      item.in_stock.map(amount => in_unit(amount, unit)) else "-",
      item.bought().map(amount => in_unit(amount, unit)) else "-",
    ])
  }

  unicode.format_table(rows, [])
}

fn suppliers_table(gathered: [Supplier]) -> Text {
  var rows: List<List<Text>> = [["supplier", "ingredient", "pack", "cases", "price", "cost"]]
  for supplier in gathered {
    for line in supplier.lines {
      offer = line.order.quote.offer
      rows.push([
        offer.supplier,
        line.ingredient,
        offer.code.house_code,
        line.order.cases.decimal(),
        ratios.with_point(line.order.quote.cents, 2),
        ratios.with_point(line.order.cents, 2),
      ])
    }

    subtotal = ratios.with_point(supplier.subtotal_cents(), 2)
    rows.push([supplier.name, "subtotal", "", "", "", subtotal])
  }

  rows.push(["total", "", "", "", "", ratios.with_point(suppliers.total_cents(gathered), 2)])
  unicode.format_table(rows, [:left, :left, :left, :right, :right, :right])
}

// Writes an amount that's in base units, as in "9-11 kg".
fn in_unit(amount: Range, unit: Unit) -> Text {
  unit_size = Ratio.from_decimal(unit.base_units)
  number =
    amount.written(end => end.over(unit_size).rounded(min_places: 3).without_trailing_zeros())
  "{number} {unit.name}"
}
