// A pack as its code describes it, and the parser of the house shorthand:
//
//     code    = { count ("/" | "x" | "×" | "*") } measure [ "(" ("dr" | "drained") measure ")" ]
//     measure = number [ "-" number ] [ unit ]
import scan
import ./units { WrittenUnit }

pub type Count = Int where it >= 1
pub type Millionths = Decimal(6)
pub type Number = Millionths where it > 0

// An amount as it was written. A fixed amount has equal ends.
pub data Measure { low: Number, high: Number, unit: WrittenUnit } where low <= high

// `counts` is the nesting from the outside in, so 4/6x400g has 4 inner packs of 6 items. `size` and
// `drained` describe one item.
pub data Pack { counts: List<Count>, size: Measure, drained: Measure? = none }

pub table SyntaxError | message: Str {
  expected_number     | "a number is missing or malformed"
  too_many_digits     | "a number is too large, or has more than 6 decimal places"
  zero                | "a count or an amount is zero"
  broken_count        | "a count of packs isn't a whole number"
  backward_range      | "a range runs from high to low"
  unknown_unit        | "the unit isn't known"
  may_be_fraction     | "the last slash may be a fraction, so write it like 1x2gal or like 0.5gal"
  may_be_grade        | "it looks like a size grade, so give the case's weight, or use an x if it really is nesting"
  expected_drained    | "a drained weight is written like (dr 240g)"
  period_after_dr     | "a period after dr or drained may be a decimal point, so write it like (dr 240g)"
  trailing_text       | "there's unexpected text after the amount"
}

const spaces = ascii_set(" ")
pub const number_chars = ascii_set("0123456789.")
const letters = ascii_set_where(c => c.is_letter())
const unit_chars = ascii_set_where(c => c.is_letter() or c is '#' | '.' | ' ')

pub fn parse(code: Str) -> Pack {
  // (dr.5kg) may be 5 kg, or half of one.
  lower = code.lower_ascii()
  if lower.contains("dr.") or lower.contains("drained.") { fail SyntaxError.period_after_dr }

  var input = scan.new(code), levels = List<Level>()
  while parse_level(edit input) is some(level) { levels.push(level) }

  size = parse_measure(edit input)
  drained = parse_drained(edit input)
  if not input.is_at_end() { fail SyntaxError.trailing_text }
  if may_be_fraction(levels, size) { fail SyntaxError.may_be_fraction }
  if may_be_grade(levels, size) { fail SyntaxError.may_be_grade }

  Pack { counts: levels.map(level => level.count), size, drained }
}

// Reads an amount that stands alone, such as a need of "25kg".
pub fn Measure.parse(text: Str) -> Measure {
  var input = scan.new(text)
  measure = parse_measure(edit input)
  if not input.is_at_end() { fail SyntaxError.trailing_text }

  measure
}

data Level { count: Count, has_slash: Bool }

const kitchen_fractions: List<(Count, Number)> = [
  (1, 2),
  (1, 3),
  (2, 3),
  (1, 4),
  (3, 4),
  (1, 8),
  (3, 8),
  (5, 8),
  (7, 8),
]

const max_portions_in_unit: Number = 16  // an ounce, of a pound

// Whoever writes 1/2gal may mean half a gallon, and not one jug of two gallons. And 40x1/5lb
// may be patties at five to the pound, though 1/5lb by itself is an everyday five-pound bag.
fn may_be_fraction(levels: [Level], size: Measure) -> Bool {
  last = levels.last() else return false
  (top, bottom) = (last.count, size.low)
  is_portion = top == 1 and 2 <= bottom <= max_portions_in_unit and bottom.round(0, :down) == bottom
  last.has_slash and (kitchen_fractions.has((top, bottom)) or (levels.size > 1 and is_portion))
}

// True if two neighboring counts are typed as a fraction, as in 1/2 x 25kg. `parse` takes them for
// nesting, and has to, since the old formatter puts a slash between any two counts.
pub fn has_fraction_in_counts(code: Str) -> Bool {
  var input = scan.new(code), outer: Level? = none
  while (parse_level(edit input) catch _ { none }) is some(inner) {
    if outer is some(top) and top.has_slash and Number.of(inner.count) is some(bottom) {
      if kitchen_fractions.has((top.count, bottom)) { return true }
    }

    outer = inner
  }

  false
}

const shrimp_grades: List<(Count, Number)> = [
  (13, 15),
  (16, 20),
  (21, 25),
  (26, 30),
  (31, 35),
  (31, 40),
  (36, 40),
  (41, 50),
  (51, 60),
  (61, 70),
  (71, 90),
]

// 16/20ct means 16 to 20 shrimp in a pound, and says nothing of the case.
fn may_be_grade(levels: [Level], size: Measure) -> Bool {
  last = levels.last() else return false
  last.has_slash
    and size.low == size.high
    and size.unit is :clear(:ct) | :bare
    and shrimp_grades.has((last.count, size.low))
}

// Consumes a count and its separator, or nothing if what comes next has no separator.
fn parse_level(edit input: scan.Scanner) -> Level? {
  var ahead = input
  digits = eat_run(edit ahead, number_chars)
  has_slash = ahead.eat("/")
  if not (has_slash or ahead.eat("x") or ahead.eat("X") or ahead.eat("×") or ahead.eat("*")) {
    return none
  }

  if digits.is_empty() { fail SyntaxError.expected_number }
  if digits.has('.') { fail SyntaxError.broken_count }
  number = digits.to_int() else fail SyntaxError.too_many_digits
  count = Count.of(number) else fail SyntaxError.zero
  input = ahead
  Level { count, has_slash }
}

fn parse_measure(edit input: scan.Scanner) -> Measure {
  low = parse_number(edit input)
  high = if input.eat("-") { parse_number(edit input) } else { low }
  if low > high { fail SyntaxError.backward_range }

  // A period can follow a unit's letters, but can't begin a unit.
  if input.peek_byte() == '.' { fail SyntaxError.trailing_text }
  unit = WrittenUnit.read(input.eat_while(unit_chars)) else fail SyntaxError.unknown_unit
  Measure { low, high, unit }
}

fn parse_number(edit input: scan.Scanner) -> Number {
  digits = eat_run(edit input, number_chars)
  if digits.is_empty() or digits.ends_with(".") or digits.count(".") > 1 {
    fail SyntaxError.expected_number
  }

  number = Millionths.read(digits) else fail SyntaxError.too_many_digits
  Number.of(number) else fail SyntaxError.zero
}

fn parse_drained(edit input: scan.Scanner) -> Measure? {
  if not input.eat("(") { return none }
  if eat_run(edit input, letters).lower_ascii() is not "dr" | "drained" {
    fail SyntaxError.expected_drained
  }

  drained = parse_measure(edit input)
  if not input.eat(")") { fail SyntaxError.expected_drained }
  input.skip_while(spaces)
  drained
}

// Consumes a run of these characters, along with the spaces on both sides of it.
fn eat_run(edit input: scan.Scanner, chars: AsciiSet) -> Text {
  input.skip_while(spaces)
  run: Text = input.eat_while(chars)
  input.skip_while(spaces)
  run
}
