// Adds up each ingredient's rows of needs.
import ./ingredients { Ingredient }
import ./needs { Need, Needs }
import ./ranges { Range }
import ./sheets { Problem }
import ./units { Unit }

// `amount` is the sum of `rows`, in the base of `unit`. Stock and offers are measured in that too.
pub data Demand { ingredient: Ingredient, unit: Unit, rows: List<Need>, amount: Range }

// `rows` are all for one ingredient. Returns none if none of them can be converted.
fn Demand.of(rows: [Need], edit unusable: List<Problem>) -> Demand? {
  first = try rows.first()
  ingredient = first.ingredient
  is_mixed = rows.any(need => need.unit.dimension != first.unit.dimension)
  unit = if is_mixed { ingredient.unit } else { first.unit }

  var counted = List<Need>(), amounts = List<Range>()
  for need in rows {
    amount = ingredient.details.convert(need.quantity, unit.dimension) catch e {
      reason = "need: can't be added up in {unit.name}: {e}"
      unusable.push(Problem { line: need.line, reason })
      continue
    }

    counted.push(need)
    amounts.push(amount)
  }

  Demand { ingredient, unit, rows: counted, amount: try ranges.total(amounts) }
}

// `listed` is in the order of each ingredient's first usable row.
pub data Demands { listed: List<Demand>, unusable: List<Problem> }

pub fn Demands.of(needs: Needs) -> Demands {
  var listed = List<Demand>(), unusable = copy needs.unread
  for _, rows in needs.listed.group_by(need => need.ingredient.name) {
    if Demand.of(rows, edit unusable) is some(demand) { listed.push(demand) }
  }

  listed.sort_by(demand => demand.rows[0].line)
  Demands { listed, unusable }
}
