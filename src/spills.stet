// A comma that's typed between digits, as in 1,250.00, spills the rest of its cell into the next
// column. If that has no heading, the rest is put back, so that the cell isn't taken for 1.

// What a column holds, which says where its cells can end.
pub type Content = name | money | other

// Returns the row's cell at `index`, with whatever has spilled out of it.
pub fn whole_cell(row: [Text], headings: [Text], index: Size, content: Content) -> Text {
  var cell = copy row[index]
  for next in index + 1..row.size {
    if is_complete(cell, content) { break }
    rest = row[next]
    is_between_digits =
      (cell.bytes.last(), rest.bytes.first()) is (some('0'..='9'), some('0'..='9'))
    if not (is_between_digits and headings[next].is_empty()) { break }
    cell.add(",{rest}")
  }

  cell
}

// True if the next cell can't be the rest of this one. A name isn't a number, and money ends with
// its cents.
fn is_complete(cell: Str, content: Content) -> Bool {
  match content {
    :name => true
    :money => cell.last_bytes(3).bytes is ['.', '0'..='9', '0'..='9']
    :other => false
  }
}
