// Sorts the rows of a sheet out by ingredient. Offers and stock are both read this way.
import ./ingredients { Ingredients }
import ./sheets { CellError, Problem, Row, is_reported }

// What one row gives, apart from its ingredient.
pub trait Entry: Owned + Copy {
  // Returns none if the row says that there's nothing.
  from_row(row: Row) -> Self? fails CellError
    claim if Self.says_none(row) { succeeds }
    claim if succeeds {
      if result is some(entry) {
        entry.is_read_from(row) and not Self.says_none(row)
      } else {
        Self.says_none(row)
      }
    }

  spec is_read_from(self, row: Row) -> Bool
  spec says_none(row: Row) -> Bool
}

pub data Filed<T: Entry> { by_ingredient: Map<Text, List<T>>, problems: List<Problem> }

// True if the row is filed, as it was written, under the ingredient that it names.
pub spec fn is_filed<T: Entry>(
  row: Row,
  by_ingredient: Map<Text, List<T>>,
  known: Ingredients,
) -> Bool {
  row.cell("ingredient") is some(name)
    and known.find(name) is some(ingredient)
    and by_ingredient.get(ingredient.name) is some(entries)
    and any entry in entries { entry.is_read_from(row) }
}

// A row that says "none" of an unknown ingredient is reported, and not skipped.
pub spec fn is_skipped<T: Entry>(row: Row, known: Ingredients) -> Bool {
  T.says_none(row) and row.cell("ingredient") is some(name) and known.find(name) is not none
}

pub fn file_rows<T: Entry>(rows: [Row], known: Ingredients) -> Filed<T> {
  // Each row that has something is filed or reported. None is made up or counted twice.
  claim every row in rows {
    is_skipped<T>(row, known)
      or is_filed(row, result.by_ingredient, known)
      or is_reported(row.line, result.problems)
  }

  claim result.by_ingredient.values().sum(entries => entries.size) + result.problems.size
    == rows.count(row => not is_skipped<T>(row, known))

  var by_ingredient = Map<Text, List<T>>(), problems = List<Problem>()
  for index, row in rows {
    invariant every done in rows[..index] {
      is_skipped<T>(done, known)
        or is_filed(done, by_ingredient, known)
        or is_reported(done.line, problems)
    }

    invariant by_ingredient.values().sum(entries => entries.size) + problems.size
      == rows[..index].count(done => not is_skipped<T>(done, known))

    (ingredient, given) = (known.named_in(row), T.from_row(row)) catch e {
      problems.push(Problem { line: row.line, reason: "{e}" })
      continue
    }

    if take given is some(entry) { by_ingredient.get_or_insert(ingredient.name, []).push(entry) }
  }

  Filed { by_ingredient, problems }
}
