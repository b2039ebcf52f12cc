// Reads CSV files that people keep in a spreadsheet.
import csv
import unicode
import ./spills { Content }

// A fault that makes the whole sheet unusable.
pub data SheetError { message: Text }

// A fault in one row.
pub data CellError { column: Text, reason: Text }

// For a cell that's there but can't be used. It's shown as in `pack: "0kg": the reason`.
pub fn CellError.quoting(column: Str, cell: Str, reason: Str) -> CellError {
  CellError { column, reason: "\"{cell}\": {reason}" }
}

pub CellError is Shown {
  fn text(self) -> Text { "{@column}: {@reason}" }
}

// Why a row was left out. It doesn't name its sheet, so a list of these is for one sheet. That
// sheet's own type calls it `problems`, and other code names the sheet, as in `offer_problems`.
pub data Problem { line: Size, reason: Text }

pub spec fn is_reported(line: Int, problems: [Problem]) -> Bool {
  any problem in problems { problem.line == line }
}

// Empty cells aren't kept.
pub type Row {
  pub readonly line: Size,
  pub readonly unheaded: Text?,  // the last of its cells that has no heading
  cells: Map<Text, Text>,        // the others, by their headings
}

// A column that a sheet has to have. Any other is taken to hold `:other`.
pub data Column { heading: Str, content: Content = :other }

pub data Sheet { headings: List<Text>, rows: List<Row> }

// Headings and cells are trimmed, headings are put in lower case, and empty rows are skipped.
pub fn Sheet.parse(text: Str, required: [Column]) -> Sheet {
  if find_multiline_row(text) is some(line) {
    fail SheetError {
      message: "line {line}: a cell runs past the end of its line, as it does after a ditto mark "
        + "(\"), so write each cell out, and keep every cell on one line, notes too",
    }
  }

  sheet = parse_csv(text, required) catch e { fail SheetError { message: "{e}" } }
  for column in required {
    if not sheet.headings.has(column.heading) {
      fail SheetError { message: "there's no {column.heading} column" }
    }
  }

  sheet
}

// CSV takes two ditto marks for the quotes around one cell, which swallows the rows between them.
// That can't be told from a note of several lines, so no cell may have a line break. This returns
// the line where such a row starts, even if it's malformed too, and leaves other faults to
// `parse_csv`.
fn find_multiline_row(text: Str) -> Size? {
  var reader = csv.reader(text, ',')
  loop {
    has_row = reader.next() catch fault {
      return if has_open_quote_at_line_end(fault, row_start: reader.line) {
        reader.line
      } else {
        none
      }
    }

    if not has_row { return none }
    if reader.row.any(cell => cell.has('\n') or cell.has('\r')) { return reader.line }
  }
}

// A malformed row has no cells to look in. But only a quote can carry a row past the end of its
// line, so one did if the reader had reached a later line by the time that it found the fault.
fn has_open_quote_at_line_end(fault: csv.ParseError, row_start: Size) -> Bool {
  reached_later_line = fault.line > row_start
  reached_later_line or fault.kind is :unclosed_quote
}

fn parse_csv(text: Str, required: [Column]) -> Sheet {
  var reader = csv.reader(text, ','), rows = List<Row>()
  headings = read_headings(edit reader)
  contents = headings.map(heading => content_under(heading, required))
  while next_row(edit reader, headings.size) {
    row = Row.of(reader.line, reader.row, headings, contents)
    if not row.is_blank() { rows.push(row) }
  }

  Sheet { headings, rows }
}

// This doesn't use `csv.named_reader`, which compares headings before they can be trimmed, and so
// takes two blank ones for a repeat if each holds a space.
fn read_headings(edit reader: csv.Reader) -> List<Text> {
  if not reader.next() { return [] }
  headings = reader.row.map(read_heading)
  named = headings.filter(heading => not heading.is_empty())
  if Set.of(named).size < named.size {
    fail csv.ParseError { line: reader.line, kind: :duplicate_column }
  }

  headings
}

fn read_heading(cell: Str) -> Text { unicode.trim_where(cell, is_unseen).lower_ascii() }

// Pasted text brings these with it: spaces, zero-width characters and marks of direction.
fn is_unseen(char: Char) -> Bool {
  char.is_space() or char is '\u{200b}'..='\u{200f}' | '\u{2060}' | '\u{feff}'
}

fn content_under(heading: Str, required: [Column]) -> Content {
  required.first_where(column => column.heading == heading)?.content else :other
}

// Moves on to the next row, which has to have this many cells. Returns false if there's none.
fn next_row(edit reader: csv.Reader, cells: Size) -> Bool {
  if not reader.next() { return false }
  if reader.row.size != cells {
    fail csv.ParseError { line: reader.line, kind: :wrong_cell_count }
  }

  true
}

fn Row.of(line: Size, written: [Text], headings: [Text], contents: [Content]) -> Row {
  var row = Row { line, unheaded: none, cells: Map() }
  for index, heading in headings {
    if heading.is_empty() {
      if trimmed(written[index]) is some(cell) { row.unheaded = cell }
    } else {
      whole = spills.whole_cell(written, headings, index, contents[index])
      if trimmed(whole) is some(cell) { row.cells[heading] = cell }
    }
  }

  row
}

// Returns none if the cell is empty.
fn trimmed(written: Str) -> Str? {
  cell = unicode.trim(written)
  if cell.is_empty() { none } else { cell }
}

fn Row.is_blank(self) -> Bool { @cells.is_empty() and @unheaded is none }

// Returns none for an empty cell or a missing column.
pub fn Row.cell(self, column: Str) -> Text? { @cells.get(column) }

pub fn Row.text(self, column: Str) -> Text {
  @cells.get(column) else fail CellError { column, reason: "can't be empty" }
}

// `expected` describes what `parse` accepts, for the message.
pub fn Row.value<T: Owned>(self, column: Str, expected: Str, parse: fn(Str) -> T?) -> T {
  cell = @text(column)
  parse(cell) else fail CellError { column, reason: "\"{cell}\" isn't {expected}" }
}

// Returns none for an empty cell or a missing column, but still fails for a cell that's wrong.
pub fn Row.optional<T: Owned>(self, column: Str, expected: Str, parse: fn(Str) -> T?) -> T? {
  if @cells.has(column) { @value(column, expected, parse) } else { none }
}
