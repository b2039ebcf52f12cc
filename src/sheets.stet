// Reads CSV files that people keep in a spreadsheet.
import csv
import unicode

// A fault that makes the whole sheet unusable.
pub data SheetError { message: Text }

// A fault in one row.
pub data CellError { column: Text, reason: Text }

pub CellError is Shown {
  fn text(self) -> Text { "{@column}: {@reason}" }
}

// Why a row was left out.
pub data Problem { line: Size, reason: Text }

pub spec fn is_reported(line: Int, problems: [Problem]) -> Bool {
  any problem in problems { problem.line == line }
}

pub type Row { pub readonly line: Size, cells: Map<Text, Text> }

pub data Sheet { columns: List<Text>, rows: List<Row> }

// Headings are put in lower case, cells are trimmed, and rows of empty cells are skipped.
pub fn Sheet.parse(text: Str, required: [Str]) -> Sheet {
  sheet = parse_csv(text) catch e { fail SheetError { message: "{e}" } }
  for column in required {
    if not sheet.columns.has(column) { fail SheetError { message: "there's no {column} column" } }
  }

  sheet
}

fn parse_csv(text: Str) -> Sheet {
  var reader = csv.named_reader(text, ','), rows = List<Row>()
  reader.rename_columns(name => name.trim().lower_ascii())
  while reader.next() {
    var cells = Map<Text, Text>()
    for index, column in reader.names {
      written = if column.is_empty() { reader.row[index] } else { whole_cell(reader, index) }
      cell = unicode.trim(written)
      if not cell.is_empty() { cells[column] = cell }
    }

    if not cells.is_empty() { rows.push(Row { line: reader.line, cells }) }
  }

  Sheet { columns: reader.names, rows }
}

// A comma that's typed between digits, as in 1,250.00, spills the rest of its cell into the next
// column. If that has no heading, this puts the rest back, so that the cell isn't taken for 1.
fn whole_cell(reader: csv.Reader, index: Size) -> Text {
  var cell = copy reader.row[index]
  for next in index + 1..reader.row.size {
    rest = reader.row[next]
    is_between_digits =
      (cell.bytes.last(), rest.bytes.first()) is (some('0'..='9'), some('0'..='9'))
    if not (is_between_digits and reader.names[next].is_empty()) { break }
    cell.add(",{rest}")
  }

  cell
}

// Returns none for an empty cell or a missing column.
pub fn Row.cell(self, column: Str) -> Text? { @cells.get(column) }

pub fn Row.text(self, column: Str) -> Text {
  @cells.get(column) else fail CellError { column, reason: "can't be empty" }
}

// `expected` describes what `parse` accepts, for the message.
pub fn Row.value<T: Owned>(self, column: Str, expected: Str, parse: fn(Str) -> T?) -> T {
  cell = @text(column)
  parse(cell) else fail CellError { column, reason: "\"{cell}\" isn't {expected}" }
}

// Returns none for an empty cell or a missing column, but still fails for a cell that's wrong.
pub fn Row.optional<T: Owned>(self, column: Str, expected: Str, parse: fn(Str) -> T?) -> T? {
  if @cells.has(column) { @value(column, expected, parse) } else { none }
}
