// A pack as its code describes it, and the parser of the house shorthand:
//
//     code    = { count ("/" | "x" | "×" | "*") } measure [ "(" ("dr" | "drained") measure ")" ]
//     measure = number [ "-" number ] [ unit ]
//
// Some codes that fit this grammar are still refused, and doubts.stet lists them.
import scan
import ./doubts { Source }
import ./units { WrittenUnit }

pub type Count = Int where it >= 1
pub type Millionths = Decimal(6)
pub type Number = Millionths where it > 0

// An amount as it was written. A fixed amount has equal ends.
pub data Measure { low: Number, high: Number, unit: WrittenUnit } where low <= high

// `counts` is the nesting from the outside in, so 4/6x400g has 4 inner packs of 6 items. `size` and
// `drained` describe one item.
pub data Pack { counts: List<Count>, size: Measure, drained: Measure? = none }

pub table SyntaxError | message: Str {
  expected_number     | "a number is missing or malformed"
  too_many_digits     | "a number is too large, or has more than 6 decimal places"
  zero                | "a count or an amount is zero"
  broken_count        | "a count of packs isn't a whole number"
  backward_range      | "a range runs from high to low"
  unknown_unit        | "the unit isn't known"
  expected_drained    | "a drained weight is written like (dr 240g)"
  trailing_text       | "there's unexpected text after the amount"
}

pub SyntaxError is Shown {
  fn text(self) -> Text { @message }
}

const spaces = ascii_set(" ")
pub const number_chars = ascii_set("0123456789.")
const letters = ascii_set_where(c => c.is_letter())
const unit_chars = ascii_set_where(c => c.is_letter() or c is '#' | '.' | ' ')

// Fails with a Doubt, or else with a SyntaxError.
pub fn parse(code: Str, source: Source = :supplier) -> Pack {
  reading = Reading.of(code)
  if doubts.find(code, reading, source) is some(doubt) { fail doubt }

  match take reading.outcome {
    :well_formed(pack) => pack
    :malformed(fault) => fail fault
  }
}

// Reads an amount that stands alone, such as a need of "25kg".
pub fn Measure.parse(text: Str) -> Measure {
  var input = scan.new(text)
  measure = parse_measure(edit input)
  if not input.is_at_end() { fail SyntaxError.trailing_text }

  measure
}

// What the grammar alone makes of a code. If it's malformed, `levels` are those before the fault.
pub data Reading { levels: List<Level>, outcome: Outcome }

pub data Level { count: Count, has_slash: Bool }
pub type Outcome = well_formed(Pack) | malformed(SyntaxError)

fn Reading.of(code: Str) -> Reading {
  var levels = List<Level>()
  outcome = Outcome.well_formed(parse_pack(code, edit levels)) catch fault { :malformed(fault) }
  Reading { levels, outcome }
}

fn parse_pack(code: Str, edit levels: List<Level>) -> Pack {
  var input = scan.new(code)
  while parse_level(edit input) is some(level) { levels.push(level) }

  size = parse_measure(edit input)
  drained = parse_drained(edit input)
  if not input.is_at_end() { fail SyntaxError.trailing_text }

  Pack { counts: levels.map(level => level.count), size, drained }
}

// Consumes a count and its separator, or nothing if what comes next has no separator.
fn parse_level(edit input: scan.Scanner) -> Level? {
  var ahead = input
  digits = eat_run(edit ahead, number_chars)
  has_slash = ahead.eat("/")
  if not (has_slash or ahead.eat("x") or ahead.eat("X") or ahead.eat("×") or ahead.eat("*")) {
    return none
  }

  if digits.is_empty() { fail SyntaxError.expected_number }
  if digits.has('.') { fail SyntaxError.broken_count }
  number = digits.to_int() else fail SyntaxError.too_many_digits
  count = Count.of(number) else fail SyntaxError.zero
  input = ahead
  Level { count, has_slash }
}

fn parse_measure(edit input: scan.Scanner) -> Measure {
  low = parse_number(edit input)
  high = if input.eat("-") { parse_number(edit input) } else { low }
  if low > high { fail SyntaxError.backward_range }

  // A period can follow a unit's letters, but can't begin a unit.
  if input.peek_byte() == '.' { fail SyntaxError.trailing_text }
  unit = WrittenUnit.read(input.eat_while(unit_chars)) else fail SyntaxError.unknown_unit
  Measure { low, high, unit }
}

fn parse_number(edit input: scan.Scanner) -> Number {
  digits = eat_run(edit input, number_chars)
  if digits.is_empty() or digits.ends_with(".") or digits.count(".") > 1 {
    fail SyntaxError.expected_number
  }

  number = Millionths.read(digits) else fail SyntaxError.too_many_digits
  Number.of(number) else fail SyntaxError.zero
}

// This reads (dr.5kg) as half a kilogram, which is why `parse` doubts it.
fn parse_drained(edit input: scan.Scanner) -> Measure? {
  if not input.eat("(") { return none }
  if eat_run(edit input, letters).lower_ascii() is not "dr" | "drained" {
    fail SyntaxError.expected_drained
  }

  drained = parse_measure(edit input)
  if not input.eat(")") { fail SyntaxError.expected_drained }
  input.skip_while(spaces)
  drained
}

// Consumes a run of these characters, along with the spaces on both sides of it.
fn eat_run(edit input: scan.Scanner, chars: AsciiSet) -> Text {
  input.skip_while(spaces)
  run: Text = input.eat_while(chars)
  input.skip_while(spaces)
  run
}
