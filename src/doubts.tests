import ./packs { parse }

test "what may be a fraction is refused" {
  expect parse(each("1/2gal", "6/1/2gal", "40x1/4lb", "3/4 lb", "1/2-3lb")) fails :may_be_fraction
  expect parse(each("30x1/3lb", "2/3lb", "1/8gal")) fails :may_be_fraction
  expect parse(each("1x2gal", "1/5lb", "1/25lb")).counts == [1]
}

test "no portion that's written as a fraction is read as nesting" {
  (top, bottom) = (each(1..8), each(2..=16))
  is_on_a_measuring_cup = top < bottom and top.gcd(bottom) == 1 and bottom is 2 | 3 | 4 | 8
  if top == 1 or is_on_a_measuring_cup {
    (outer, unit) = (each("40x", "40/", "4/10 * "), each("lb", " GAL", ""))
    expect parse("{outer}{top}/{bottom}{unit}") fails :may_be_fraction
  }
}

test "nesting that can't be a fraction is accepted" {
  (count, size) = (each(1..=16), each(1..=16))
  expect parse("4/{count}x{size}lb").counts == [4, count]
  if count >= size or count.gcd(size) > 1 {
    expect parse("4/{count}/{size}oz").counts == [4, count]
  }
}

test "a fraction between two counts is only doubted in stock" {
  expect parse("1/2x25kg").counts == [1, 2]
  expect parse("1/2x25kg", :stock) fails :fraction_in_counts
}

// The count is too large to be an amount, and the fraction comes after it.
expect parse("1/9223372036854775807/1/2x5g", :stock) fails :fraction_in_counts

const listed_grades = "13/15 16/20 21/25 26/30 31/35 31/40 36/40 41/50 51/60 61/70 71/90"

fn is_refused_with(words: Str, code: Str) -> Bool {
  _ = parse(code) catch problem { return "{problem}".contains(words) }
  false
}

test "no listed grade is counted as a pack, however it's written" {
  outer = each("", "5/", "4/10 x 0")
  (unit, drained) = (each("", "ct", " EA", "each", "pc", " pcs."), each("", " (dr 500g)"))
  for grade in listed_grades.words() {
    for written in ["{grade}", grade.replace("/", " / "), "{grade}.0"] {
      expect is_refused_with("grade", "{outer}{written}{unit}{drained}")
    }
  }
}

test "no other pair of numbers is taken for a grade" {
  for count in 1..=100 {
    for size in 1..=100 {
      pair = "{count}/{size}"
      expect is_refused_with("grade", "{pair}ct") == listed_grades.words().has(pair)
    }
  }
}

test "a grade's numbers are nesting with another separator, unit or size" {
  ending = each("xNct", "×N", "*Nea", "/Ng", "/Noz", "/Ndz", "/N-99ct", "/N.5", "/Nx5ct")
  for grade in listed_grades.words() {
    (count, some(size)) = grade.cut('/') else panic("a grade has a slash")
    expect "{parse("{count}{ending.replace("N", size)}").counts[0]}" == count
  }
}

test "a period directly after dr or drained is refused, and the message shows the form" {
  word = each("dr", "DR", "Dr", "dR", "drained", "DRAINED", "Drained")
  before = each("3kg (", "4/6x3kg( ", "3 (", "3kg ", "")
  for after in ["240g)", "5kg)", "2-3lb)", "66oz.)", "1.5kg)", " 240g)", ".5kg)", "wt 2kg)", ""] {
    expect is_refused_with("(dr 240g)", "{before}{word}.{after}")
  }
}

test "a period that's added to a code changes no amount, unless it's plainly in a number" {
  code = each("4/6x400g(dr240g)", "2 x 45-55 fl oz (drained 1-2 wt oz)", "6x3lbs (Drained2#)")
  for position in 1..=code.size {
    (before, after) = (code[..position], code[position..])
    is_in_number = before.bytes.last() is some('0'..='9' | ' ' | '-' | '/' | 'x')
      and after.bytes.first() is some('0'..='9')
    if is_in_number { continue }
    typed = "{before}.{after}"
    pack = parse(typed) catch _ { continue }
    expect (typed, pack) == (typed, parse(code))
  }
}

test "a code with two faults is refused for the one that has the better advice" {
  expect parse(
    each("1/2x0x5kg", "1/2 x sack", "1/2x5kg (dr.2kg)"),
    :stock,
  ) fails :fraction_in_counts
  expect parse(each("0x5kg (dr.2kg)", "1/2gal (dr.2kg)")) fails :period_after_dr

  // The counts after a bad one aren't read, and the last slash only matters in a whole code.
  expect parse("0x1/2x5kg", :stock) fails :zero
  expect parse(each("1/2 sacks", "16/20 shrimp")) fails :unknown_unit
}
