// The sheet of what the kitchen already has, sorted out by ingredient.
import ./checked { CheckedPack }
import ./contents
import ./fractions { sum_of }
import ./ingredients { Ingredient, Ingredients }
import ./meaning { can_measure, usable_at }
import ./packs
import ./ranges { End, Range, end_of }
import ./sheets { CellError, Problem, Row, Sheet, is_reported }
import ./units { Dimension }

// One row's food, as it was delivered.
pub data Lot { line: Size, code: CheckedPack }

pub data Stock { by_ingredient: Map<Text, List<Lot>> = Map(), problems: List<Problem> = [] }

spec fn Lot.is_read_from(self, row: Row) -> Bool {
  opaque
  @line == row.line and row.cell("have") is some(cell) and checked.reads_as(cell, @code.pack)
}

spec fn says_none(row: Row) -> Bool {
  opaque
  cell = row.cell("have") else return true
  packs.is_zero(cell)
}

// A row that says "none" of an unknown ingredient is reported, and not skipped.
spec fn is_skipped(row: Row, known: Ingredients) -> Bool {
  says_none(row) and row.cell("ingredient") is some(name) and known.find(name) is not none
}

spec fn Stock.lots_of(self, ingredient: Ingredient) -> [Lot] {
  @by_ingredient.get(ingredient.name) else []
}

// True if the row is filed, as it was written, under the ingredient that it names.
spec fn is_filed(row: Row, by_ingredient: Map<Text, List<Lot>>, known: Ingredients) -> Bool {
  row.cell("ingredient") is some(name)
    and known.find(name) is some(ingredient)
    and by_ingredient.get(ingredient.name) is some(lots)
    and any lot in lots { lot.is_read_from(row) }
}

const columns: [Str] = ["ingredient", "have"]

pub fn Stock.parse(text: Str, known: Ingredients) -> Stock {
  Stock.of(Sheet.parse(text, required: columns).rows, known)
}

fn Stock.of(rows: [Row], known: Ingredients) -> Stock {
  // Each row with some food is filed or reported. None is made up or counted twice.
  claim every row in rows {
    is_skipped(row, known)
      or is_filed(row, result.by_ingredient, known)
      or is_reported(row.line, result.problems)
  }

  claim result.by_ingredient.values().sum(lots => lots.size) + result.problems.size
    == rows.count(row => not is_skipped(row, known))

  var by_ingredient = Map<Text, List<Lot>>(), problems = List<Problem>()
  for index, row in rows {
    invariant every done in rows[..index] {
      is_skipped(done, known)
        or is_filed(done, by_ingredient, known)
        or is_reported(done.line, problems)
    }

    invariant by_ingredient.values().sum(lots => lots.size) + problems.size
      == rows[..index].count(done => not is_skipped(done, known))

    (ingredient, held) = (known.named_in(row), Lot.from_row(row)) catch e {
      problems.push(Problem { line: row.line, reason: "{e}" })
      continue
    }

    if held is some(lot) { by_ingredient.get_or_insert(ingredient.name, []).push(lot) }
  }

  Stock { by_ingredient, problems }
}

// Returns none if the row says that there's nothing.
fn Lot.from_row(row: Row) -> Lot? {
  claim if says_none(row) { succeeds }
  claim if succeeds {
    if result is some(lot) { lot.is_read_from(row) and not says_none(row) } else { says_none(row) }
  }

  cell = try row.cell("have")
  if packs.is_zero(cell) { return none }

  // Nobody sells half a sack, but a kitchen may well have one.
  if packs.has_fraction_in_counts(cell) {
    advice = "it may have a fraction, so write the amount, or use an x for nesting"
    fail CellError.quoting("have", cell, advice)
  }

  code = CheckedPack.read(cell) catch e { fail CellError.quoting("have", cell, "{e}") }
  Lot { line: row.line, code }
}

// True if `amount` is the exact sum of the ingredient's lots that can be measured.
pub spec fn Stock.comes_to(
  self,
  amount: Range?,
  ingredient: Ingredient,
  wanted: Dimension,
) -> Bool {
  opaque
  counted =
    @lots_of(ingredient).filter(lot => can_measure(lot.code.pack, ingredient.details, wanted))
  every end: End {
    end_of(amount, end)
      .equals(sum_of(counted.map(lot => usable_at(end, lot.code.pack, ingredient.details, wanted))))
  }
}

pub spec fn Stock.unusable_are_reported(
  self,
  ingredient: Ingredient,
  wanted: Dimension,
  stock_problems: [Problem],
) -> Bool {
  every lot in @lots_of(ingredient) {
    can_measure(lot.code.pack, ingredient.details, wanted) or is_reported(lot.line, stock_problems)
  }
}

// Returns what's left of an ingredient's stock after draining and trimming, if it has any.
pub fn Stock.usable(
  self,
  ingredient: Ingredient,
  wanted: Dimension,
  edit stock_problems: List<Problem>,
) -> Range? {
  claim @comes_to(result, ingredient, wanted)
  claim @unusable_are_reported(ingredient, wanted, stock_problems)
  claim (old stock_problems).is_prefix_of(stock_problems)

  lots = try @by_ingredient.get(ingredient.name)
  var amounts = List<Range>()
  for index, lot in lots {
    invariant every end: End {
      ranges.ends_of(amounts, end)
        == lots[..index]
          .filter(done => can_measure(done.code.pack, ingredient.details, wanted))
          .map(done => usable_at(end, done.code.pack, ingredient.details, wanted))
    }

    amount = contents.usable(lot.code.pack, ingredient.details, wanted) catch e {
      fault = CellError.quoting("have", lot.code.house_code, "{e}")
      stock_problems.push(Problem { line: lot.line, reason: "{fault}" })
      continue
    }

    amounts.push(amount)
  }

  ranges.total(amounts)
}
