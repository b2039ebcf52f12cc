// The ways that a spreadsheet may write a row. `name` is its first cell, once that's been read.
table Written     | text: Str           | lines: Int | is_blank: Bool | name: Str {
  plain           | "rice,1"            | 1          | false          | "rice"
  padded          | "\u{a0}rice ,"      | 1          | false          | "rice"
  quoted          | "\"rice,\nlong\",1" | 2          | false          | "rice,\nlong"
  like_a_comment  | "#rice,1"           | 1          | false          | "#rice"
  like_the_header | "name,"             | 1          | false          | "name"
  no_name         | ",1"                | 1          | false          | ""
  empty_cells     | " ,"                | 1          | true           | ""
  empty_line      | ""                  | 1          | true           | ""
}

test "every row that isn't blank is kept, with its own line" (rows: List<Written>, crlf: Bool) {
  var text = "Name,", line = 2, expected = List<(Int, Text)>()
  for row in rows {
    text.add(if crlf { "\r\n{row.text}" } else { "\n{row.text}" })
    if not row.is_blank { expected.push((line, row.name)) }
    line += row.lines
  }

  sheet = Sheet.parse(text, required: ["name"])
  expect sheet.rows.map(row => (Int(row.line), row.cell("name") else "")) == expected
}

test "no part of a number is lost to the spare columns after it" {
  number = each("1,250.00", "12,50", "1.250,00", "1,250,000", "6x1,5kg", "0,5-0,6l")
  (headings, cells) = each(("", ""), (",", "7,"), ("item,", "7,"))
  (spare_heading, remark) = each(("", ""), (",", ","), (",", ",call first"), (",", ", 2 days"))
  header = "{headings}number{",".repeat(number.count(","))}{spare_heading},stock"
  sheet = Sheet.parse("{header}\n{cells}{number}{remark},9", required: [])
  expect sheet.rows[0].cell("number") == number and sheet.rows[0].cell("stock") == "9"
}
