// Fractions for claims to work with. They share no code with Ratio, which they're there to check.

// It isn't kept in lowest terms, so `==` says that the tops and the bottoms are both equal.
pub spec data Fraction { top: Int, bottom: Int }

pub spec fn whole(number: Int) -> Fraction { Fraction { top: number, bottom: 1 } }

pub spec fn decimal<D: Decimal>(number: D) -> Fraction {
  Fraction { top: number.units, bottom: 10.power(D.places) }
}

pub spec fn Fraction.times(self, other: Fraction) -> Fraction {
  opaque
  Fraction { top: @top * other.top, bottom: @bottom * other.bottom }
}

pub spec fn Fraction.over(self, other: Fraction) -> Fraction {
  opaque
  Fraction { top: @top * other.bottom, bottom: @bottom * other.top }
}

// Both bottoms have to be above zero.
pub spec fn Fraction.at_most(self, other: Fraction) -> Bool {
  @top * other.bottom <= other.top * @bottom
}

pub spec fn Fraction.is_positive(self) -> Bool { @top > 0 and @bottom > 0 }

// True if 0 < a <= b.
pub spec fn rising(a: Fraction, b: Fraction) -> Bool {
  opaque
  a.is_positive() and b.is_positive() and a.at_most(b)
}

pub spec fn between(low: Fraction, middle: Fraction, high: Fraction) -> Bool {
  rising(low, middle) and rising(middle, high)
}

pub spec fn Fraction.is_whole(self) -> Bool { @bottom > 0 and @top % @bottom == 0 }

pub proof fn products_regroup(a: Fraction, b: Fraction, c: Fraction) {
  claim a.times(b).over(c) == a.times(b.over(c))
}

pub proof fn factors_swap(a: Fraction, b: Fraction, c: Fraction) {
  claim a.times(b).times(c) == a.times(c).times(b)
}

pub proof fn divide_both_sides(a: Fraction, b: Fraction, c: Fraction) {
  require a.is_positive() and b.is_positive() and c.is_positive() and a.at_most(b.times(c))

  claim rising(a.times(whole(1).over(c)), b)
}

pub proof fn times_keeps_order(a: Fraction, b: Fraction, c: Fraction, d: Fraction) {
  require rising(a, b) and rising(c, d)

  claim rising(a.times(c), b.times(d))
}

pub proof fn over_turns_order(a: Fraction, b: Fraction, c: Fraction, d: Fraction) {
  require rising(a, b) and rising(c, d)

  claim rising(a.over(d), b.over(c))
}

pub proof fn whole_products_keep_order(a: Int, b: Int, c: Int, d: Int) {
  require 0 < a <= b and 0 < c <= d

  claim a * c <= b * d
  claim (a * c < b * d) == (a < b or c < d)
}
