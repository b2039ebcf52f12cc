// Suppliers' offers, and their ranking.
import big { Nat }
import ./billing { Money, Per, Price }
import ./checked { CheckedPack }
import ./contents
import ./details { Details }
import ./filing { Entry }
import ./fractions { Fraction, whole }
import ./meaning { can_measure, usable_at, usable_if_fullest }
import ./ranges { End, Range }
import ./ratios { Ratio }
import ./sheets { CellError, Row }
import ./units { Dimension }

// `line` is its place in the sheet, and `price` is for one `per`.
pub data Offer { line: Size, supplier: Text, code: CheckedPack, price: Price, per: Per }

pub Offer is Entry {
  spec fn is_read_from(self, row: Row) -> Bool {
    opaque
    @line == row.line
      and row.cell("supplier") == @supplier
      and row.cell("pack") is some(code)
      and checked.reads_as(code, @code.pack)
      and row.cell("price") is some(price)
      and Money.read(price) == @price
      and if row.cell("per") is some(per) { Per.read(per) == @per } else { @per is :case }
  }

  spec fn says_none(_row: Row) -> Bool { false }

  fn from_row(row: Row) -> Offer? {
    cell = row.text("pack")
    code = CheckedPack.read(cell) catch e { fail CellError.quoting("pack", cell, "{e}") }

    price =
      row.value("price", "a price above 0, such as 12.50", text => Price.of(try Money.read(text)))
    a_per = "case, cs, or a unit of weight or volume, such as lb, kg or gal"
    per = row.optional("per", a_per, Per.read) else :case
    Offer { line: row.line, supplier: row.text("supplier"), code, price, per }
  }
}

// True if it can be both measured and priced.
pub spec fn Offer.is_usable(self, known: Details, wanted: Dimension) -> Bool {
  can_measure(@code.pack, known, wanted) and billing.can_price(@per, @code.pack, known)
}

// The price of one case in cents, by the offer as it was written.
pub spec fn Offer.budget(self, known: Details) -> Int {
  billing.budget(@price, @per, @code.pack, known)
}

spec fn Offer.paid_for_at(self, end: End, known: Details, wanted: Dimension) -> Fraction {
  match @per {
    :case => usable_at(end, @code.pack, known, wanted)
    :unit(_) => usable_if_fullest(end, @code.pack, known, wanted)
  }
}

// An offer with the price of one case, and the usable amount in it, in the dimension that it's
// being compared in.
pub data Quote {
  offer: Offer,
  cents: Nat,
  usable: Range,
  in_fullest: Range?,  // what's usable in the fullest case, if the price is by a unit
} where not cents.is_zero()

pub spec fn Quote.is_measured_in(self, wanted: Dimension, known: Details) -> Bool {
  @offer.is_usable(known, wanted)
    and @cents.value() == @offer.budget(known)
    and @usable.at(:low) == usable_at(:low, @offer.code.pack, known, wanted)
    and @usable.at(:high) == usable_at(:high, @offer.code.pack, known, wanted)
    and @paid_for().at(:low) == @offer.paid_for_at(:low, known, wanted)
    and @paid_for().at(:high) == @offer.paid_for_at(:high, known, wanted)
}

pub fn Quote.of(offer: Offer, known: Details, wanted: Dimension) -> Quote {
  claim succeeds == offer.is_usable(known, wanted)
  claim if succeeds {
    result.offer == offer and result.is_measured_in(wanted, known)
  }

  usable = contents.usable(offer.code.pack, known, wanted) catch e {
    fail CellError.quoting("pack", offer.code.house_code, "{e}")
  }

  cents = billing.case_cents(offer.price, offer.per, offer.code.pack, known) catch e {
    fail CellError { column: "per", reason: "\"{offer.code.house_code}\" can't be priced: {e}" }
  }

  in_fullest: Range? = match offer.per {
    :case => none
    :unit(_) => billing.usable_in_fullest(offer.code.pack, known, wanted) catch _ {
      panic("the pack was just measured")
    }
  }

  Quote { offer, cents, usable, in_fullest }
}

pub spec fn is_quoted(offer: Offer, quotes: [Quote]) -> Bool {
  any quote in quotes { quote.offer == offer }
}

// What's usable in a case that's billed the whole price.
pub fn Quote.paid_for(self) -> read Range { @in_fullest else @usable }

// The price of one usable base unit. A light case raises it only if it's billed the same.
pub fn Quote.unit_price(self) -> Range {
  spec price = whole(@cents.value()).over(whole(100))
  claim result.at(:low) == price.over(@paid_for().at(:high))
  claim result.at(:high) == price.over(@paid_for().at(:low))

  Range.exactly(Ratio.from_nat(@cents).over(Ratio(100))).over(@paid_for())
}

pub type RankBy =
  | price     // the lowest price for a usable unit
  | quantity  // the most that's usable in a case

// True if no offer is below a worse one. A comparison returns unless memory runs out.
pub spec fn is_ranked(quotes: [Quote], by: RankBy) -> Bool {
  can_compare = every a in quotes {
    every b in quotes { a.beats(b, by) returns _ }
  }

  not can_compare or every later in 0..quotes.size {
    every earlier in 0..later { not is_better_buy(quotes[later], quotes[earlier], by) }
  }
}

// Puts the best first, judging each case at its low end. Ties keep their order.
pub fn rank(edit quotes: List<Quote>, by: RankBy) {
  claim is_permutation(quotes, old quotes)
  claim is_ranked(quotes, by)

  prove every a in quotes {
    every b in quotes {
      every c in quotes {
        not is_better_buy(a, c, by) or is_better_buy(a, b, by) or is_better_buy(b, c, by)
      }
    }
  } by {
    buys_are_ordered(a, b, c, by)
  }

  quotes.sort_with((a, b) => a.beats(b, by))
}

fn Quote.beats(self, other: Quote, by: RankBy) -> Bool {
  claim result == is_better_buy(self, other, by)

  other.merit(by).is_below(@merit(by))
}

fn Quote.merit(self, by: RankBy) -> Ratio {
  match by {
    :price => @paid_for().low.over(Ratio.from_nat(@cents))
    :quantity => @usable.low
  }
}

// True if `a` is sure to give more food than `b` is, for the same money or in one case.
spec fn is_better_buy(a: Quote, b: Quote, by: RankBy) -> Bool {
  opaque
  food_in_a = least_food(a, by).top * least_food(b, by).bottom
  food_in_b = least_food(b, by).top * least_food(a, by).bottom
  match by {
    :price => food_in_a * b.cents.value() > food_in_b * a.cents.value()
    :quantity => food_in_a > food_in_b
  }
}

spec fn least_food(quote: Quote, by: RankBy) -> Fraction {
  if by is :price { quote.paid_for().at(:low) } else { quote.usable.at(:low) }
}

// Sorting needs this: if `a` beats `c`, then any `b` loses to `a` or beats `c`.
proof fn buys_are_ordered(a: Quote, b: Quote, c: Quote, by: RankBy) {
  claim not is_better_buy(a, c, by) or is_better_buy(a, b, by) or is_better_buy(b, c, by)

  fractions_are_ordered(
    (least_food(a, by).top, merit_bottom(a, by)),
    (least_food(b, by).top, merit_bottom(b, by)),
    (least_food(c, by).top, merit_bottom(c, by)),
  )
}

spec fn merit_bottom(quote: Quote, by: RankBy) -> Int {
  least_food(quote, by).bottom * if by is :price { quote.cents.value() } else { 1 }
}

proof fn fractions_are_ordered(a: (Int, Int), b: (Int, Int), c: (Int, Int)) {
  require a.1 > 0 and b.1 > 0 and c.1 > 0

  claim a.0 * c.1 <= c.0 * a.1 or a.0 * b.1 > b.0 * a.1 or b.0 * c.1 > c.0 * b.1
}
