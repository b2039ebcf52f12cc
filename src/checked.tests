// These tests call the real Python, except where `answer_next` stands in for a fault in it.

import glue

test "a code is rewritten in the house style" {
  expect CheckedPack.read("4 X 6 / 400.0 G").house_code == "4/6x400g"
}

test "any pack comes back unchanged from the old formatter" (pack: Pack) {
  code = OldReader.format(to_old_pack(pack))
  expect CheckedPack.read(code).pack == pack
}

test "both parsers know every other spelling of a unit" {
  for spelling in "gm gram grams kgs kilo kilos lbs # oz.wt lt ltr ea each pc pcs doz dozen".words() {
    expect CheckedPack.read("6×5 {spelling}").pack.counts == [6]
  }
}

// Generated text is hardly ever a code, so this damages good ones.
test "the parsers agree on damaged codes" {
  good = each("4/6x400g (dr 240g)", "2 * 4.5 - 5.5 fl. oz", "1/12").char_list()
  for position in 0..good.size {
    for char in "02./x×*- ()#g,\t\n\u{212a}٣".chars {
      var replaced = copy good, inserted = copy good
      replaced[position] = char
      inserted.insert(position, char)
      expect_agreement(replaced.map(c => "{c}").join(""))
      expect_agreement(inserted.map(c => "{c}").join(""))
    }
  }
}

fn expect_agreement(code: Str) {
  _ = CheckedPack.read(code) catch problem {
    expect problem is :syntax(_) | :doubtful(_)

    // Only the new parser looks out for fractions, and for the period of dr.
    if problem is not :doubtful(:may_be_fraction | :period_after_dr) {
      expect OldReader.parse(code) fails _
    }
  }
}

// This period can't be a decimal point, so both parsers refuse it.
expect OldReader.parse("4/6x400g (dr. 240g)") fails _

test "a rewrite that changes the pack is refused, even if the total is the same" {
  rewritten = each("24x400g", "6/4x400g", "1/4/6x400g", "4/6x0.4kg", "4/6x400", "?")
  OldReader.format.answer_next(rewritten)
  expect CheckedPack.read("4/6x400g") fails :changed_by_rewriting(_)
}

test "a code that the old parser reads differently is refused" {
  OldReader.parse.answer_next(to_old_pack(packs.parse("6x400g")))
  expect CheckedPack.read("4/6x400g") fails :old_parser_differs
}

test "a rewrite that the old parser reads differently is refused" {
  OldReader.parse.answer_next(to_old_pack(packs.parse("4/6x400g")))
  OldReader.parse.answer_next(to_old_pack(packs.parse("6x400g")))
  expect CheckedPack.read("4x6x400g") fails :changed_by_rewriting(_)
}

test "a code is refused if the old parser raises an exception" {
  OldReader.parse.answer_next(glue.LibraryError { message: "ValueError" })
  expect CheckedPack.read("4/6x400g") fails :old_parser_differs
}

test "a code is refused if the old formatter raises an exception" {
  OldReader.format.answer_next(glue.LibraryError { message: "ValueError" })
  expect CheckedPack.read("4/6x400g") fails :old_formatter_fails
}
