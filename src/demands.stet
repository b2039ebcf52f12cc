// Adds up each ingredient's rows of needs.
import ./fractions { Fraction, sum_of }
import ./ingredients { Ingredient }
import ./meaning { can_convert, piece_at, rate }
import ./needs { Need, Needs }
import ./ranges { End, Range }
import ./sheets { Problem, is_reported }
import ./units { Unit }

// `amount` is the sum of `rows`, in the base of `unit`. Stock and offers are measured in that too.
pub data Demand { ingredient: Ingredient, unit: Unit, rows: List<Need>, amount: Range }

spec fn Demand.can_count(self, need: Need) -> Bool {
  can_convert(need.quantity.dimension, @unit.dimension, @ingredient.details)
}

// One end of a need, at its widest and with no yield.
spec fn need_at(end: End, need: Need, ingredient: Ingredient, unit: Unit) -> Fraction {
  opaque
  (known, wanted) = (ingredient.details, unit.dimension)
  need.quantity.amount.at(end)
    .times(rate(need.quantity.dimension, wanted, known, piece_at(end, wanted, known)))
}

// True if it's the exact sum of those of `given` that can be converted.
spec fn Demand.is_sum_of(self, given: [Need]) -> Bool {
  opaque
  @rows == given.filter(need => @can_count(need)) and every end: End {
    @amount.at(end).equals(sum_of(@rows.map(need => need_at(end, need, @ingredient, @unit))))
  }
}

// `rows` are all for one ingredient. Returns none if none of them can be converted.
fn Demand.of(rows: [Need], edit need_problems: List<Problem>) -> Demand? {
  claim if result is some(demand) {
    demand.ingredient == rows[0].ingredient and demand.is_sum_of(rows)
  }

  claim (old need_problems).is_prefix_of(need_problems)
  claim every need in rows {
    is_reported(need.line, need_problems) or (result is some(demand) and demand.rows.has(need))
  }

  first = try rows.first()
  ingredient = first.ingredient
  is_mixed = rows.any(need => need.unit.dimension != first.unit.dimension)
  unit = if is_mixed { ingredient.unit } else { first.unit }

  var counted = List<Need>(), amounts = List<Range>()
  for index, need in rows {
    invariant counted == rows[..index].filter(
      done => can_convert(done.quantity.dimension, unit.dimension, ingredient.details)
    )
    invariant every done in rows[..index] {
      is_reported(done.line, need_problems) or counted.has(done)
    }

    invariant amounts.size == counted.size and every i in 0..counted.size {
      every end: End {
        amounts[i].at(end) == need_at(end, counted[i], ingredient, unit)
      }
    }

    amount = ingredient.details.convert(need.quantity, unit.dimension) catch e {
      reason = "need: can't be added up in {unit.name}: {e}"
      need_problems.push(Problem { line: need.line, reason })
      continue
    }

    counted.push(need)
    amounts.push(amount)
  }

  prove every end: End {
    ranges.ends_of(amounts, end) == counted.map(need => need_at(end, need, ingredient, unit))
  }

  Demand { ingredient, unit, rows: counted, amount: try ranges.total(amounts) }
}

// `listed` is in the order of each ingredient's first usable row.
pub data Demands { listed: List<Demand>, problems: List<Problem> }

spec fn Demand.adds_up(self, needs: [Need]) -> Bool {
  @is_sum_of(needs.filter(need => need.ingredient.name == @ingredient.name))
    and any need in needs { need.ingredient == @ingredient }
}

spec fn is_counted(need: Need, listed: [Demand]) -> Bool {
  any demand in listed { demand.rows.has(need) }
}

pub fn Demands.of(needs: Needs) -> Demands {
  claim every demand in result.listed { demand.adds_up(needs.listed) }
  claim every need in needs.listed {
    is_counted(need, result.listed) or is_reported(need.line, result.problems)
  }

  claim needs.problems.is_prefix_of(result.problems)

  // No ingredient is listed twice, which would count its stock twice.
  claim every name: Text {
    result.listed.count(demand => demand.ingredient.name == name) <= 1
  }

  var listed = List<Demand>(), need_problems = copy needs.problems
  by_name = needs.listed.group_by(need => need.ingredient.name)
  for _, rows in by_name {
    invariant every demand in listed { demand.adds_up(needs.listed) }
    invariant every need in needs.listed {
      _rest.has(need.ingredient.name)
        or is_counted(need, listed)
        or is_reported(need.line, need_problems)
    }

    invariant every name: Text {
      listed.count(demand => demand.ingredient.name == name) <= if _rest.has(name) { 0 } else { 1 }
    }

    if Demand.of(rows, edit need_problems) is some(demand) { listed.push(demand) }
  }

  listed.sort_by(demand => demand.rows[0].line)
  Demands { listed, problems: need_problems }
}
