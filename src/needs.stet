// The sheet of what the kitchen needs.
import ./details { Quantity }
import ./ingredients { Ingredient, Ingredients }
import ./packs { Measure }
import ./sheets { CellError, Problem, Row, Sheet }
import ./units { Unit }

// `quantity` is of usable food, and `unit` is the one that it was written in.
pub data Need { line: Size, ingredient: Ingredient, quantity: Quantity, unit: Unit }

pub data Needs { listed: List<Need> = [], unread: List<Problem> = [] }

pub fn Needs.parse(text: Str, known: Ingredients) -> Needs {
  var needs = Needs {}
  for row in Sheet.parse(text, required: ["ingredient", "need"]).rows {
    need = read_need(row, known) catch e {
      needs.unread.push(Problem { line: row.line, reason: "{e}" })
      continue
    }

    needs.listed.push(need)
  }

  needs
}

fn read_need(row: Row, known: Ingredients) -> Need {
  ingredient = known.named_in(row)
  cell = row.text("need")
  measure = Measure.parse(cell) catch e { fail bad_need(cell, e.message) }

  // The bare unit describes suppliers' codes. A cook's 25 is hardly in the grams of their 6x400.
  if measure.unit is :bare { fail bad_need(cell, "there's no unit") }

  Need {
    line: row.line,
    ingredient,
    quantity: ingredient.details.settle(measure) catch e { fail bad_need(cell, e.message) },
    unit: ingredient.details.settle_unit(measure.unit) catch e { fail bad_need(cell, e.message) },
  }
}

fn bad_need(cell: Str, reason: Str) -> CellError {
  CellError { column: "need", reason: "\"{cell}\": {reason}" }
}
