// The sheet of what the kitchen already has, sorted out by ingredient.
import ./checked { CheckedPack }
import ./contents
import ./ingredients { Ingredient, Ingredients }
import ./packs
import ./ranges { Range }
import ./sheets { CellError, Problem, Row, Sheet }
import ./units { Dimension }

// One row's food, as it was delivered.
pub data Lot { line: Size, code: CheckedPack }

pub data Stock { by_ingredient: Map<Text, List<Lot>> = Map(), unread: List<Problem> = [] }

const columns: [Str] = ["ingredient", "have"]

pub fn Stock.parse(text: Str, known: Ingredients) -> Stock {
  var stock = Stock {}
  for row in Sheet.parse(text, required: columns).rows {
    (ingredient, held) = (known.named_in(row), Lot.from_row(row)) catch e {
      stock.unread.push(Problem { line: row.line, reason: "{e}" })
      continue
    }

    if held is some(lot) {
      stock.by_ingredient.get_or_insert(ingredient.name, []).push(lot)
    }
  }

  stock
}

// Returns none if the row says that there's nothing.
fn Lot.from_row(row: Row) -> Lot? {
  cell = try row.cell("have")
  if packs.is_zero(cell) { return none }
  code = CheckedPack.read(cell) catch e {
    fail CellError { column: "have", reason: "\"{cell}\": {e}" }
  }

  Lot { line: row.line, code }
}

// Returns what's left of an ingredient's stock after draining and trimming, if it has any.
pub fn Stock.usable(
  self,
  ingredient: Ingredient,
  wanted: Dimension,
  edit left_out: List<Problem>,
) -> Range? {
  var amounts = List<Range>()
  for lot in try @by_ingredient.get(ingredient.name) {
    amount = contents.usable(lot.code.pack, ingredient.details, wanted) catch e {
      left_out.push(Problem { line: lot.line, reason: "have: \"{lot.code.house_code}\": {e}" })
      continue
    }

    amounts.push(amount)
  }

  ranges.total(amounts)
}
