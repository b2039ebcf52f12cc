// The sheet of what the kitchen needs.
import ./details { Quantity }
import ./ingredients { Ingredient, Ingredients, name_column }
import ./meaning { is_clear, unit_meant }
import ./packs { Measure }
import ./sheets { CellError, Column, Problem, Row, Sheet, is_reported }
import ./units { Unit }

// `quantity` is of usable food, and `unit` is the one that it was written in.
pub data Need { line: Size, ingredient: Ingredient, quantity: Quantity, unit: Unit }

pub spec fn Need.is_read_from(self, row: Row, known: Ingredients) -> Bool {
  opaque
  @line == row.line
    and known.is_named_in(row, @ingredient)
    and row.cell("need") is some(cell)
    and Measure.parse(cell) returns measure
    and @quantity.is_meant_by(measure, @ingredient.details)
    and unit_meant(measure.unit, @ingredient.details) == @unit
}

spec fn Need.is_from_one_of(self, rows: [Row], known: Ingredients) -> Bool {
  any row in rows { @is_read_from(row, known) }
}

spec fn states_a_need(row: Row, known: Ingredients) -> Bool {
  opaque
  row.cell("ingredient") is some(name)
    and known.find(name) is some(ingredient)
    and row.cell("need") is some(cell)
    and Measure.parse(cell) returns measure
    and measure.unit is not :bare
    and is_clear(measure, ingredient.details)
}

pub fn Need.no_offer_problem(self) -> Problem {
  Problem { line: @line, reason: "no offer of {@ingredient.name} can be used" }
}

pub data Needs { listed: List<Need> = [], problems: List<Problem> = [] }

pub spec fn Needs.accounts_for(self, row: Row, known: Ingredients) -> Bool {
  if states_a_need(row, known) {
    any need in @listed { need.is_read_from(row, known) }
  } else {
    is_reported(row.line, @problems)
  }
}

const columns: [Column] = [name_column, Column { heading: "need" }]

pub fn Needs.parse(text: Str, known: Ingredients) -> Needs {
  // Each row is listed as it was written or else reported. None is made up or counted twice.
  claim if Sheet.parse(text, columns) returns sheet {
    succeeds
      and every row in sheet.rows { result.accounts_for(row, known) }
      and every need in result.listed { need.is_from_one_of(sheet.rows, known) }
      and result.listed.size + result.problems.size == sheet.rows.size
  }

  var needs = Needs {}
  for row in Sheet.parse(text, required: columns).rows {
    need = read_need(row, known) catch e {
      needs.problems.push(Problem { line: row.line, reason: "{e}" })
      continue
    }

    needs.listed.push(need)
  }

  needs
}

fn read_need(row: Row, known: Ingredients) -> Need {
  claim succeeds == states_a_need(row, known)
  claim if succeeds { result.is_read_from(row, known) }

  ingredient = known.named_in(row)
  cell = row.text("need")
  measure = Measure.parse(cell) catch e { fail CellError.quoting("need", cell, e.message) }

  // The bare unit describes suppliers' codes. A cook's 25 is hardly in the grams of their 6x400.
  if measure.unit is :bare { fail CellError.quoting("need", cell, "there's no unit") }

  (quantity, unit) = (
    ingredient.details.settle(measure),
    ingredient.details.settle_unit(measure.unit),
  ) catch e {
    fail CellError.quoting("need", cell, e.message)
  }

  Need { line: row.line, ingredient, quantity, unit }
}
