// The sheet of what the kitchen already has, sorted out by ingredient.
import ./checked { CheckedPack }
import ./contents
import ./filing { Entry, Filed, file_rows, is_filed, is_skipped }
import ./fractions { sum_of }
import ./ingredients { Ingredient, Ingredients, name_column }
import ./meaning { can_measure, usable_at }
import ./packs { Millionths }
import ./ranges { End, Range, end_of }
import ./sheets { CellError, Column, Problem, Row, Sheet, is_reported }
import ./units { Dimension, WrittenUnit }

// One row's food, as it was delivered.
pub data Lot { line: Size, code: CheckedPack }

pub Lot is Entry {
  spec fn is_read_from(self, row: Row) -> Bool {
    opaque
    @line == row.line and row.cell("have") is some(cell) and checked.reads_as(cell, @code.pack)
  }

  spec fn says_none(row: Row) -> Bool {
    opaque
    cell = row.cell("have") else return true
    is_plain_zero(cell)
  }

  fn from_row(row: Row) -> Lot? {
    cell = try row.cell("have")
    if is_plain_zero(cell) { return none }

    code = CheckedPack.read(cell, :stock) catch e { fail CellError.quoting("have", cell, "{e}") }
    Lot { line: row.line, code }
  }
}

// A zero, with or without a unit, is no pack code, but it's how people write "none".
fn is_plain_zero(cell: Str) -> Bool {
  unit_start = cell.skip(0, packs.number_chars)
  Millionths.read(cell[..unit_start]) == 0 and WrittenUnit.read(cell[unit_start..]) is not none
}

pub data Stock { by_ingredient: Map<Text, List<Lot>> = Map(), problems: List<Problem> = [] }

spec fn Stock.lots_of(self, ingredient: Ingredient) -> [Lot] {
  @by_ingredient.get(ingredient.name) else []
}

const columns: [Column] = [name_column, Column { heading: "have" }]

pub fn Stock.parse(text: Str, known: Ingredients) -> Stock {
  Stock.of(Sheet.parse(text, required: columns).rows, known)
}

fn Stock.of(rows: [Row], known: Ingredients) -> Stock {
  // Each row with some food is filed or reported. None is made up or counted twice.
  claim every row in rows {
    is_skipped<Lot>(row, known)
      or is_filed(row, result.by_ingredient, known)
      or is_reported(row.line, result.problems)
  }

  claim result.by_ingredient.values().sum(lots => lots.size) + result.problems.size
    == rows.count(row => not is_skipped<Lot>(row, known))

  Filed { by_ingredient, problems } = take file_rows<Lot>(rows, known)
  Stock { by_ingredient, problems }
}

// True if `amount` is the exact sum of the ingredient's lots that can be measured.
pub spec fn Stock.comes_to(
  self,
  amount: Range?,
  ingredient: Ingredient,
  wanted: Dimension,
) -> Bool {
  opaque
  counted =
    @lots_of(ingredient).filter(lot => can_measure(lot.code.pack, ingredient.details, wanted))
  every end: End {
    end_of(amount, end)
      .equals(sum_of(counted.map(lot => usable_at(end, lot.code.pack, ingredient.details, wanted))))
  }
}

pub spec fn Stock.unusable_are_reported(
  self,
  ingredient: Ingredient,
  wanted: Dimension,
  stock_problems: [Problem],
) -> Bool {
  every lot in @lots_of(ingredient) {
    can_measure(lot.code.pack, ingredient.details, wanted) or is_reported(lot.line, stock_problems)
  }
}

// Returns what's left of an ingredient's stock after draining and trimming, if it has any.
pub fn Stock.usable(
  self,
  ingredient: Ingredient,
  wanted: Dimension,
  edit stock_problems: List<Problem>,
) -> Range? {
  claim @comes_to(result, ingredient, wanted)
  claim @unusable_are_reported(ingredient, wanted, stock_problems)
  claim (old stock_problems).is_prefix_of(stock_problems)

  lots = try @by_ingredient.get(ingredient.name)
  var amounts = List<Range>()
  for index, lot in lots {
    invariant every end: End {
      ranges.ends_of(amounts, end)
        == lots[..index]
          .filter(done => can_measure(done.code.pack, ingredient.details, wanted))
          .map(done => usable_at(end, done.code.pack, ingredient.details, wanted))
    }

    amount = contents.usable(lot.code.pack, ingredient.details, wanted) catch e {
      fault = CellError.quoting("have", lot.code.house_code, "{e}")
      stock_problems.push(Problem { line: lot.line, reason: "{fault}" })
      continue
    }

    amounts.push(amount)
  }

  ranges.total(amounts)
}
