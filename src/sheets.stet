// Reads CSV files that people keep in a spreadsheet.
import csv
import unicode

// A fault that makes the whole sheet unusable.
pub data SheetError { message: Text }

// A fault in one row.
pub data CellError { column: Text, reason: Text }

// For a cell that's there but can't be used. It's shown as in `pack: "0kg": the reason`.
pub fn CellError.quoting(column: Str, cell: Str, reason: Str) -> CellError {
  CellError { column, reason: "\"{cell}\": {reason}" }
}

pub CellError is Shown {
  fn text(self) -> Text { "{@column}: {@reason}" }
}

// Why a row was left out. It doesn't name its sheet, so a list of these is for one sheet. That
// sheet's own type calls it `problems`, and other code names the sheet, as in `offer_problems`.
pub data Problem { line: Size, reason: Text }

pub spec fn is_reported(line: Int, problems: [Problem]) -> Bool {
  any problem in problems { problem.line == line }
}

pub type Row { pub readonly line: Size, cells: Map<Text, Text> }

pub data Sheet { columns: List<Text>, rows: List<Row> }

// Headings and cells are trimmed, headings are put in lower case, and empty rows are skipped.
pub fn Sheet.parse(text: Str, required: [Str]) -> Sheet {
  if find_multiline_row(text) is some(line) {
    fail SheetError {
      message: "line {line}: a cell runs past the end of its line, as it does after a ditto mark "
        + "(\"), so write each cell out, and keep every cell on one line, notes too",
    }
  }

  sheet = parse_csv(text) catch e { fail SheetError { message: "{e}" } }
  for column in required {
    if not sheet.columns.has(column) { fail SheetError { message: "there's no {column} column" } }
  }

  sheet
}

// CSV takes two ditto marks for the quotes around one cell, which swallows the rows between them.
// That can't be told from a note of several lines, so no cell may have a line break. This returns
// the line where such a row starts, even if it's malformed too, and leaves other faults to
// `parse_csv`.
fn find_multiline_row(text: Str) -> Size? {
  var reader = csv.reader(text, ',')
  loop {
    has_row = reader.next() catch e {
      return if e.kind is :unclosed_quote or e.line > reader.line { reader.line } else { none }
    }

    if not has_row { return none }
    if reader.row.any(cell => cell.has('\n') or cell.has('\r')) { return reader.line }
  }
}

// This doesn't use `csv.named_reader`, which compares headings before they can be trimmed, and so
// takes two blank ones for a repeat if each holds a space.
fn parse_csv(text: Str) -> Sheet {
  var reader = csv.reader(text, ','), rows = List<Row>()
  columns = if reader.next() { reader.row.map(read_heading) } else { List<Text>() }
  named = columns.filter(column => not column.is_empty())
  if Set.of(named).size < named.size {
    fail csv.ParseError { line: reader.line, kind: :duplicate_column }
  }

  while reader.next() {
    if reader.row.size != columns.size {
      fail csv.ParseError { line: reader.line, kind: :wrong_cell_count }
    }

    var cells = Map<Text, Text>()
    for index, column in columns {
      written = if column.is_empty() {
        reader.row[index]
      } else {
        whole_cell(reader.row, columns, index)
      }

      cell = unicode.trim(written)
      if not cell.is_empty() { cells[column] = cell }
    }

    if not cells.is_empty() { rows.push(Row { line: reader.line, cells }) }
  }

  Sheet { columns, rows }
}

fn read_heading(cell: Str) -> Text { unicode.trim_where(cell, is_unseen).lower_ascii() }

// Pasted text brings these with it: spaces, zero-width characters and marks of direction.
fn is_unseen(char: Char) -> Bool {
  char.is_space() or char is '\u{200b}'..='\u{200f}' | '\u{2060}' | '\u{feff}'
}

// A comma that's typed between digits, as in 1,250.00, spills the rest of its cell into the next
// column. If that has no heading, this puts the rest back, so that the cell isn't taken for 1.
fn whole_cell(row: [Text], columns: [Text], index: Size) -> Text {
  var cell = copy row[index]
  for next in index + 1..row.size {
    if is_complete(columns[index], cell) { break }
    rest = row[next]
    is_between_digits =
      (cell.bytes.last(), rest.bytes.first()) is (some('0'..='9'), some('0'..='9'))
    if not (is_between_digits and columns[next].is_empty()) { break }
    cell.add(",{rest}")
  }

  cell
}

// True if the next cell can't be the rest of this one. A name isn't a number, and a price ends with
// its cents.
fn is_complete(column: Str, cell: Str) -> Bool {
  match column {
    "ingredient" | "supplier" => true
    "price" => cell.last_bytes(3).bytes is ['.', '0'..='9', '0'..='9']
    else => false
  }
}

// Returns none for an empty cell or a missing column.
pub fn Row.cell(self, column: Str) -> Text? { @cells.get(column) }

pub fn Row.text(self, column: Str) -> Text {
  @cells.get(column) else fail CellError { column, reason: "can't be empty" }
}

// `expected` describes what `parse` accepts, for the message.
pub fn Row.value<T: Owned>(self, column: Str, expected: Str, parse: fn(Str) -> T?) -> T {
  cell = @text(column)
  parse(cell) else fail CellError { column, reason: "\"{cell}\" isn't {expected}" }
}

// Returns none for an empty cell or a missing column, but still fails for a cell that's wrong.
pub fn Row.optional<T: Owned>(self, column: Str, expected: Str, parse: fn(Str) -> T?) -> T? {
  if @cells.has(column) { @value(column, expected, parse) } else { none }
}
