import ./catalog
import ./sheets { Sheet }

// Reads a sheet that has this column, which holds what it does in the sheet of offers.
fn parse_with(heading: Str, text: Str) -> Sheet {
  Sheet.parse(
    text,
    required: catalog.columns.filter(column => column.heading == heading.lower_ascii()),
  )
}

test "no part of a number is lost to the spare columns after it" {
  number = each("1,250.00", "12,50", "1.250,00", "1,250,000", "6x1,5kg", "0,5-0,6l")
  column = each("price", "pack", "need")
  (headings, cells) = each(("", ""), (",", "7,"), ("item,", "7,"))
  (spare_heading, remark) = each(("", ""), (",", ","), (",", ",call first"), (",", ", 2 days"))
  header = "{headings}{column}{",".repeat(number.count(","))}{spare_heading},stock"
  sheet = parse_with(column, "{header}\n{cells}{number}{remark},9")
  expect sheet.rows[0].cell(column) == number and sheet.rows[0].cell("stock") == "9"
}

// With so few characters, most cells begin or end as a number does.
table Key | text: Str {
  seven   | "7"
  zeros   | "00"
  point   | "."
  letter  | "k"
  space   | " "
}

fn typed(keys: [Key]) -> Text { keys.map(key => key.text).join("") }

// Reads a cell that's followed by others with no heading.
fn read_before(spare: [Text], column: Str, cell: Str) -> Text {
  text = "{column}{",".repeat(spare.size)},stock\n{cell},{spare.map(next => "{next},").join("")}9"
  parse_with(column, text).rows[0].cell(column.lower_ascii()) else ""
}

test "a name is read as written, whatever is after it" (name: List<Key>, spare: List<List<Key>>) {
  column = each("ingredient", "supplier", "Supplier")
  expect read_before(spare.map(keys => typed(keys)), column, typed(name)) == typed(name).trim()
}

test "a price with its cents is read as written, whatever is after it" (
  whole: u32,
  cents: u8,
  spare: List<List<Key>>,
) {
  price = "{whole}.{(cents % 100).zero_pad(2)}"
  expect read_before(spare.map(keys => typed(keys)), "price", price) == price
}

test "any other number may have been cut at a comma" {
  (column, cell) = each(
    ("price", "40"),
    ("price", "40.5"),
    ("price", "1.250"),
    ("pack", "6x1.25"),
    ("need", "1.25"),
  )
  expect read_before(["5"], column, cell) == "{cell},5"
}
