// The ways that a spreadsheet may write a row. `name` is its first cell, once that's been read.
table Written     | text: Str           | is_blank: Bool | name: Str {
  plain           | "rice,1,"           | false          | "rice"
  padded          | "\u{a0}rice ,,"     | false          | "rice"
  quoted          | "\"rice, long\",1," | false          | "rice, long"
  like_a_comment  | "#rice,1,"          | false          | "#rice"
  like_the_header | "name,,"            | false          | "name"
  no_name         | ",1,"               | false          | ""
  empty_cells     | " ,,"               | true           | ""
  empty_line      | ""                  | true           | ""
}

test "every row that isn't blank is kept, with its own line" (rows: List<Written>, crlf: Bool) {
  var text = "Name,,", expected = List<(Int, Text)>()
  for index, row in rows {
    text.add(if crlf { "\r\n{row.text}" } else { "\n{row.text}" })
    if not row.is_blank { expected.push((index + 2, row.name)) }
  }

  sheet = Sheet.parse(text, required: [Column { heading: "name" }])
  expect sheet.rows.map(row => (Int(row.line), row.cell("name") else "")) == expected
}

test "a row keeps the last of its cells that has no heading" {
  sheet = Sheet.parse(",name,,\n1,rice, 2 ,\n,oats,,", required: [])
  expect sheet.rows.map(row => row.unheaded else "none") == ["2", "none"]
}

// Every text that's made of up to `most` of these parts.
fn typings(parts: [Str], most: Int) -> List<Text> {
  if most == 0 { return [""] }
  longer = typings(parts, most - 1).flat_map(text => parts.map(part => "{text}{part}"))
  [""] + longer
}

test "whatever is typed on two lines, the sheet is refused or has just those rows" {
  (header, line_break) = (each("a,b", "a,b,c", "a,b,c,d", "a,b,\"c"), each("\n", "\r\n"))
  key_by_key = typings(["w", ",", "\""], 4)
  cell_by_cell = typings(["w,", ",", "\","], 4).map(line => "{line.trim_suffix(",")}")
  lines = each(key_by_key, cell_by_cell, cell_by_cell.map(line => line.replace("\",", "\" ,")))
  for upper in lines {
    for lower in lines {
      text = "{header}{line_break}{upper}{line_break}{lower}"
      sheet = Sheet.parse(text, required: []) catch _ { continue }
      typed = [(2, upper), (3, lower)].filter(((_, line)) => not is_blank_line(line))
      expect (text, sheet.rows.map(row => Int(row.line))) == (text, typed.map(row => row.0))
    }
  }
}

fn is_blank_line(line: Str) -> Bool { line.split(',').all(cell => cell is "" | "\"\"") }

// Returns a line of headings, a row with this cell in quotes and the cell's heading, for each place
// in sheets of two to five columns.
fn placings(cell: Str) -> List<(Text, Text, Text)> {
  (headings, quoted) = (["a", "", "c", "", "e"], "\"{cell.replace("\"", "\"\"")}\"")
  var placed = List<(Text, Text, Text)>()
  for columns in 2..=5 {
    for column in 0..columns {
      row = "{"x,".repeat(column)}{quoted}{",x".repeat(columns - 1 - column)}"
      placed.push((headings[..columns].join(","), row, headings[column]))
    }
  }

  placed
}

test "a quoted cell on one line is read as written, with its commas and quotes" {
  for cell in typings(["w", ",", "\""], 5) {
    for (header, row, heading) in placings(cell) {
      sheet = Sheet.parse("{header}\n\n{row}\n{row}", required: [])
      expect sheet.rows.map(read => read.line) == [3, 4]
      if not heading.is_empty() {
        expect sheet.rows.all(read => (read.cell(heading) else "") == cell)
      }
    }
  }
}

// Returns the line that's named if the sheet is refused, which has to be for a line break.
fn ditto_line(text: Str) -> Text? {
  _ = Sheet.parse(text, required: []) catch e {
    expect e.message.contains("ditto")
    return e.message.cut(':').0
  }

  none
}

test "a line break in any cell or heading is refused, with the line where its row starts" (
  before: Text,
  after: Text,
) {
  for line_break in ["\n", "\r\n", "\r"] {
    for (header, row, _) in placings("{before}{line_break}{after}") {
      expect ditto_line("{header}\n\n{row}") == "line 3"
      expect ditto_line("{header},notes\n\n{row}\nx,x,x") == "line 3"  // in a short row
      expect ditto_line("\n{row}\nx,x,x") == "line 2"                  // among the headings
    }
  }
}

test ditto_line {
  "a,b,\"\nrice,1kg,\"\noats,1kg,x"                 => "line 1"  // among the headings
  "a,b,c\nrice,\",x\noats,1kg,\""                   => "line 2"  // in different columns
  "a,b,c,d,e\nrice,1kg,\",\",\"\noats,1kg,\",\",\"" => "line 2"  // in neighboring cells
  "a,b,c\nrice,1kg,\"\noats,1kg,a pan of 9\""       => "line 2"  // closed by an inch mark
  "a,b,c\nrice,1kg,\"\ntortilla 12\",5dz"           => "line 2"  // closed in a short row
  "a,b,c\nrice,1kg,\"\noats,1kg,\" pm"              => "line 2"  // with text after the second
  "a,b,c\nrice,1kg,\"\noats,1kg,x"                  => "line 2"  // never closed
  "a,b,c\n\"Hill, Dale, Co\",x,\"call,\nfirst\""    => "line 2"  // a note after a quoted name
  "a,b,c\nrice,1kg,\"\ncall first, today\n\""       => "line 2"  // a note with blank lines around it
  "a,b\nx,\"call,,,,,\nfirst\""                     => "line 2"  // a note that looks like a row
}

test "a fault within one line isn't blamed on a line break" {
  row = each("x,9\" pan", "x,\"a\" b", "x,a\rb")
  expect Sheet.parse("a,b\n{row}\nx,x", required: []) fails SheetError(e)
    and not e.message.contains("ditto")
    and e.message.contains("on line 2")
}

// Every space in Unicode but CR and LF, and then the characters that can't be seen.
const paddings: List<Char> = (
  "\t\u{b}\u{c} \u{85}\u{a0}\u{1680}\u{2000}\u{2001}\u{2002}\u{2003}\u{2004}\u{2005}\u{2006}"
    + "\u{2007}\u{2008}\u{2009}\u{200a}\u{2028}\u{2029}\u{202f}\u{205f}\u{3000}"
    + "\u{200b}\u{200c}\u{200d}\u{200e}\u{200f}\u{2060}\u{feff}"
).char_list()

// What comes of a sheet with these headings, whether it's read or refused.
fn outcome_under(headings: [Text]) -> (Sheet?, Text) {
  text = "price,{headings.join(",")}\n1{",250".repeat(headings.size)}"
  (Sheet.parse(text, required: [Column { heading: "price", content: :money }]), "") catch e {
    (none, e.message)
  }
}

test "no space or unseen character around a heading changes how a sheet is read" {
  (pad, quote) = ("{paddings[each(0..paddings.size)]}", each("", "\""))
  for (before, after) in [(pad[..], ""), ("", pad[..]), (pad[..], pad[..])] {
    for header in ["Per", "price per", "", ",", ",per,", "per,PER", "price"] {
      headings = header.split(',').map(heading => "{heading}")
      padded = headings.map(heading => "{quote}{before}{heading}{after}{quote}")
      expect outcome_under(padded) == outcome_under(headings)
    }
  }
}

fn padding(picks: [u8]) -> Text {
  picks.map(pick => "{paddings[pick % paddings.size]}").join("")
}

test "no mix of spaces and unseen characters around a heading changes how a sheet is read" (
  before: List<u8>,
  after: List<u8>,
) {
  for heading in ["Per", ""] {
    expect outcome_under(["{padding(before)}{heading}{padding(after)}"]) == outcome_under([heading])
  }
}

test "nothing else is taken out of a heading" {
  heading = each("p\u{200b}er", "price\u{a0}per", "per\u{2010}", "\u{2061}per", "per\u{ad}")
  expect Sheet.parse("{heading}\nlb", required: []).headings == [heading]
}

test "two columns can't have one heading" {
  expect Sheet.parse("\nper,price,{each("per", "PER ")}", required: []) fails SheetError {
    message: "two columns have the same name, on line 2",
  }
}
