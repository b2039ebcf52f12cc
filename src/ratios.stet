// Exact fractions above zero. Nothing is rounded until it's printed, so a need of exactly three
// cases never turns into four, and no nesting is deep enough to overflow.
import big { Nat }
import ./fractions { Fraction, whole_products_keep_order }

// It isn't kept in lowest terms, so use `is_below` to compare two.
pub type Ratio { pub readonly top: Nat, pub readonly bottom: Nat }
  claim @top.value() > 0 and @bottom.value() > 0

pub spec fn Ratio.value(self) -> Fraction {
  Fraction { top: @top.value(), bottom: @bottom.value() }
}

pub spec fn less(a: Ratio, b: Ratio) -> Bool {
  a.top.value() * b.bottom.value() < b.top.value() * a.bottom.value()
}

pub spec fn at_most(a: Ratio, b: Ratio) -> Bool { not less(b, a) }

pub fn Ratio.new(top: Int, bottom: Int = 1) -> Ratio {
  require top > 0 and bottom > 0
  claim result.top.value() == top and result.bottom.value() == bottom

  Ratio { top: Nat.from_u64(u64(top)), bottom: Nat.from_u64(u64(bottom)) }
}

pub fn Ratio.from_nat(whole: Nat) -> Ratio {
  require not whole.is_zero()

  Ratio { top: whole, bottom: Nat.from_u64(1) }
}

pub fn Ratio.from_decimal<D: Decimal>(number: D) -> Ratio {
  require number.units > 0
  claim result.value() == fractions.decimal(number)

  Ratio(number.units, 10.pow(D.places))
}

pub spec fn Ratio.is_product(self, a: Ratio, b: Ratio) -> Bool {
  @top.value() == a.top.value() * b.top.value()
    and @bottom.value() == a.bottom.value() * b.bottom.value()
}

pub fn Ratio.times(self, other: Ratio) -> Ratio {
  claim result.is_product(self, other)

  Ratio { top: @top.mul(other.top), bottom: @bottom.mul(other.bottom) }
}

// If a <= b and c <= d, then ac <= bd, and they're equal only if both pairs are.
pub proof fn products_keep_order(a: Ratio, b: Ratio, c: Ratio, d: Ratio, ac: Ratio, bd: Ratio) {
  require at_most(a, b) and at_most(c, d) and ac.is_product(a, c) and bd.is_product(b, d)

  claim at_most(ac, bd)
  claim less(ac, bd) == (less(a, b) or less(c, d))

  whole_products_keep_order(
    a.top.value() * b.bottom.value(),
    b.top.value() * a.bottom.value(),
    c.top.value() * d.bottom.value(),
    d.top.value() * c.bottom.value(),
  )
}

pub fn Ratio.inverse(self) -> Ratio { Ratio { top: @bottom, bottom: @top } }

pub fn Ratio.over(self, other: Ratio) -> Ratio { @times(other.inverse()) }

pub fn Ratio.plus(self, other: Ratio) -> Ratio {
  claim result.value().equals(@value().plus(other.value()))

  // A long sum has only a few different bottoms. Multiplying by each just once keeps it short.
  scale = Ratio { top: @bottom, bottom: other.bottom }.divided()
  if scale.remainder.is_zero() {
    return Ratio { top: @top.add(other.top.mul(scale.quotient)), bottom: @bottom }
  }

  Ratio {
    top: @top.mul(other.bottom).add(other.top.mul(@bottom)),
    bottom: @bottom.mul(other.bottom),
  }
}

// Returns none if nothing is left.
pub fn Ratio.minus(self, other: Ratio) -> Ratio? {
  claim (result is none) == at_most(self, other)
  claim if result is some(left) { left.value() == @value().minus(other.value()) }

  top = try @top.mul(other.bottom).checked_sub(other.top.mul(@bottom))
  if top.is_zero() { none } else { Ratio { top, bottom: @bottom.mul(other.bottom) } }
}

pub fn Ratio.is_below(self, other: Ratio) -> Bool {
  claim result == less(self, other)

  @top.mul(other.bottom).compare(other.top.mul(@bottom)) < 0
}

pub fn Ratio.is_whole(self) -> Bool {
  claim result == @value().is_whole()

  @divided().remainder.is_zero()
}

// Returns the smallest whole number that's at least this.
pub fn Ratio.ceiling(self) -> Nat {
  claim (result.value() - 1) * @bottom.value() < @top.value() <= result.value() * @bottom.value()
  claim result.value() == @value().rounded_up()

  division = @divided()
  if division.remainder.is_zero() {
    division.quotient
  } else {
    division.quotient.add(Nat.from_u64(1))
  }
}

fn Ratio.divided(self) -> big.NatDivision {
  @top.div_rem(@bottom) else panic("the bottom is above zero")
}

// Writes the number to this many decimal places. A half is rounded up.
pub fn Ratio.to_fixed(self, places: Places) -> Text {
  scaled = @top.mul(Nat.from_u64(10).pow(places)).to_integer()
  rounded =
    scaled.div_rounded(@bottom.to_integer(), :half_up) else panic("the bottom is above zero")
  with_point(rounded.magnitude, places)
}

// Like `to_fixed`, but a small number gets the places that it takes to show three of its digits.
pub fn Ratio.rounded(self, min_places: Places) -> Text {
  // Three digits show once 10^places is at least `scale`, so once it's above scale - 1.
  scale = Ratio(100).over(self).ceiling()
  below_scale = scale.checked_sub(Nat.from_u64(1)) else panic("a ratio is above zero")
  @to_fixed(max(min_places, below_scale.decimal().size))
}

pub type Places = Size where it >= 1

// Writes 1250 with two places as 12.50.
pub fn with_point(units: Nat, places: Places) -> Text {
  digits = units.decimal().pad_start(places + 1, '0')
  "{digits.first_bytes(digits.size - places)}.{digits.last_bytes(places)}"
}
