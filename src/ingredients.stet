// The buyer's sheet of ingredients. Every answer rests on it, so any fault in it stops the command.
import unicode
import ./details { Details, Form, Percent }
import ./packs { Measure, Millionths, Number }
import ./ranges { Range }
import ./ratios { Ratio }
import ./sheets { Column, Row, Sheet, SheetError }
import ./units { Unit, WrittenUnit }

// Its offers are compared in `unit`.
pub data Ingredient { name: Text, unit: Unit, details: Details }

pub type Ingredients { by_key: Map<Text, Ingredient> }

// Every sheet says which ingredient a row is about in this column.
pub const name_column = Column { heading: "ingredient", content: :name }

const known_headings: List<Text> = [
  "ingredient", "unit", "form", "bare_unit", "density", "piece_weight", "yield_percent", "notes",
]

pub fn Ingredients.parse(text: Str) -> Ingredients {
  sheet = Sheet.parse(text, required: [name_column, Column { heading: "unit" }])

  // Ignoring a misspelled yield_percent would make every order too small.
  if sheet.headings.first_where(column => not column.is_empty() and not known_headings.has(column))
      is some(column) {
    fail SheetError { message: "the column \"{column}\" isn't one of {known_headings.join(", ")}" }
  }

  var by_key = Map<Text, Ingredient>()
  for row in sheet.rows {
    if row.unheaded is some(cell) {
      fail SheetError { message: "line {row.line}: \"{cell}\" is in a column that has no heading" }
    }

    ingredient = read_ingredient(row) catch e {
      fail SheetError { message: "line {row.line}: {e}" }
    }

    key = unicode.name_key(ingredient.name)
    if by_key.has(key) {
      fail SheetError { message: "line {row.line}: {ingredient.name} is listed twice" }
    }

    by_key[key] = ingredient
  }

  Ingredients { by_key }
}

pub fn Ingredients.find(self, name: Str) -> Ingredient? { @by_key.get(unicode.name_key(name)) }

pub spec fn Ingredients.is_named_in(self, row: Row, ingredient: Ingredient) -> Bool {
  row.cell("ingredient") is some(name) and @find(name) == ingredient
}

// Returns the ingredient that a row of another sheet is about.
pub fn Ingredients.named_in(self, row: Row) -> Ingredient {
  claim if succeeds { @is_named_in(row, result) }

  row.value("ingredient", "in the sheet of ingredients", name => @find(name))
}

pub fn Ingredients.all(self) -> List<Ingredient> { @by_key.values() }

fn read_ingredient(row: Row) -> Ingredient {
  // A yield is the number that was written, and one that could be a fraction had its % sign.
  claim if succeeds and row.cell("yield_percent") is some(cell) {
    Millionths.read(cell.trim_suffix("%")) == result.details.yield_percent
      and (result.details.yield_percent > 1 or cell.ends_with("%"))
  }

  a_unit = "a clear unit, such as kg, l, wtoz, floz or ct"
  a_yield = "a number above 0 and up to 100, with a % sign if it's 1 or less (write 80 for 80%)"
  Ingredient {
    name: row.text("ingredient"),
    unit: row.value("unit", a_unit, read_unit),
    details: Details {
      form: row.optional("form", "solid or liquid", cell => Form.from_name(cell.lower_ascii())),
      bare_unit: row.optional("bare_unit", a_unit, read_unit),
      density: row.optional("density", "a number of grams per ml above 0", read_density),
      piece_grams: row.optional("piece_weight", "a weight, such as 60g or 50-60g", read_grams),
      yield_percent: row.optional("yield_percent", a_yield, read_percent) else 100,
    },
  }
}

fn read_unit(cell: Str) -> Unit? {
  if WrittenUnit.read(cell) is some(:clear(unit)) { unit } else { none }
}

fn read_density(cell: Str) -> Ratio? {
  Ratio.from_decimal(try Number.of(try Millionths.read(cell)))
}

fn read_grams(cell: Str) -> Range? {
  details.grams_in(Measure.parse(cell)) catch _ { none }
}

// A plain 0.8 may mean 80%, and taking it for 0.8% would order a hundred times too much.
fn read_percent(cell: Str) -> Percent? {
  number = try Millionths.read(cell.trim_suffix("%"))
  if number <= 1 and not cell.ends_with("%") { return none }
  Percent.of(number)
}
