// The ways that a spreadsheet may write a row. `name` is its first cell, once that's been read.
table Written     | text: Str           | lines: Int | is_blank: Bool | name: Str {
  plain           | "rice,1"            | 1          | false          | "rice"
  padded          | "\u{a0}rice ,"      | 1          | false          | "rice"
  quoted          | "\"rice,\nlong\",1" | 2          | false          | "rice,\nlong"
  like_a_comment  | "#rice,1"           | 1          | false          | "#rice"
  like_the_header | "name,"             | 1          | false          | "name"
  no_name         | ",1"                | 1          | false          | ""
  empty_cells     | " ,"                | 1          | true           | ""
  empty_line      | ""                  | 1          | true           | ""
}

test "every row that isn't blank is kept, with its own line" (rows: List<Written>, crlf: Bool) {
  var text = "Name,", line = 2, expected = List<(Int, Text)>()
  for row in rows {
    text.add(if crlf { "\r\n{row.text}" } else { "\n{row.text}" })
    if not row.is_blank { expected.push((line, row.name)) }
    line += row.lines
  }

  sheet = Sheet.parse(text, required: ["name"])
  expect sheet.rows.map(row => (Int(row.line), row.cell("name") else "")) == expected
}
