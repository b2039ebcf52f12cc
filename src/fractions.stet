// Fractions for claims to work with. They share no code with Ratio, which they're there to check.

// It isn't kept in lowest terms, so `==` says that the tops and the bottoms are both equal.
pub spec data Fraction { top: Int, bottom: Int }

pub spec fn whole(number: Int) -> Fraction { Fraction { top: number, bottom: 1 } }

pub spec fn decimal<D: Decimal>(number: D) -> Fraction {
  Fraction { top: number.units, bottom: 10.power(D.places) }
}

pub spec fn Fraction.times(self, other: Fraction) -> Fraction {
  opaque
  Fraction { top: @top * other.top, bottom: @bottom * other.bottom }
}

pub spec fn Fraction.over(self, other: Fraction) -> Fraction {
  opaque
  Fraction { top: @top * other.bottom, bottom: @bottom * other.top }
}

pub spec fn Fraction.plus(self, other: Fraction) -> Fraction {
  opaque
  Fraction { top: @top * other.bottom + other.top * @bottom, bottom: @bottom * other.bottom }
}

pub spec fn Fraction.minus(self, other: Fraction) -> Fraction {
  opaque
  Fraction { top: @top * other.bottom - other.top * @bottom, bottom: @bottom * other.bottom }
}

pub spec fn sum_of(parts: [Fraction]) -> Fraction {
  last = parts.last() else return whole(0)
  sum_of(parts[..parts.size - 1]).plus(last)
}

// True if they're the same number, in any terms.
pub spec fn Fraction.equals(self, other: Fraction) -> Bool {
  opaque
  @bottom > 0 and other.bottom > 0 and @top * other.bottom == other.top * @bottom
}

// Both bottoms have to be above zero.
pub spec fn Fraction.at_most(self, other: Fraction) -> Bool {
  @top * other.bottom <= other.top * @bottom
}

pub spec fn Fraction.is_positive(self) -> Bool { @top > 0 and @bottom > 0 }

// True if 0 < a <= b.
pub spec fn rising(a: Fraction, b: Fraction) -> Bool {
  opaque
  a.is_positive() and b.is_positive() and a.at_most(b)
}

pub spec fn between(low: Fraction, middle: Fraction, high: Fraction) -> Bool {
  rising(low, middle) and rising(middle, high)
}

pub spec fn Fraction.is_whole(self) -> Bool { @bottom > 0 and @top % @bottom == 0 }

pub spec fn Fraction.rounded_up(self) -> Int {
  opaque
  if @bottom > 0 { @top.ceil_div(@bottom) } else { 0 }
}

pub proof fn products_regroup(a: Fraction, b: Fraction, c: Fraction) {
  claim a.times(b).over(c) == a.times(b.over(c))
}

pub proof fn factors_swap(a: Fraction, b: Fraction, c: Fraction) {
  claim a.times(b).times(c) == a.times(c).times(b)
}

pub proof fn divide_both_sides(a: Fraction, b: Fraction, c: Fraction) {
  require a.is_positive() and b.is_positive() and c.is_positive() and a.at_most(b.times(c))

  claim rising(a.times(whole(1).over(c)), b)
}

pub proof fn times_keeps_order(a: Fraction, b: Fraction, c: Fraction, d: Fraction) {
  require rising(a, b) and rising(c, d)

  claim rising(a.times(c), b.times(d))
}

pub proof fn over_turns_order(a: Fraction, b: Fraction, c: Fraction, d: Fraction) {
  require rising(a, b) and rising(c, d)

  claim rising(a.over(d), b.over(c))
}

// The quotients a/b and c/d, which are being compared.
pub spec data Quotients { a: Fraction, b: Fraction, c: Fraction, d: Fraction }

pub spec fn Quotients.are_rising(self) -> Bool { rising(@a.over(@b), @c.over(@d)) }

pub spec fn Quotients.times(self, other: Quotients) -> Quotients {
  Quotients {
    a: @a.times(other.a),
    b: @b.times(other.b),
    c: @c.times(other.c),
    d: @d.times(other.d),
  }
}

pub proof fn quotients_keep_order(x: Quotients, y: Quotients) {
  require x.are_rising() and y.are_rising()

  claim x.times(y).are_rising()

  times_keeps_order(x.a.over(x.b), x.c.over(x.d), y.a.over(y.b), y.c.over(y.d))
}

pub proof fn whole_products_keep_order(a: Int, b: Int, c: Int, d: Int) {
  require 0 < a <= b and 0 < c <= d

  claim a * c <= b * d
  claim (a * c < b * d) == (a < b or c < d)
}

pub proof fn sums_keep_order(
  a: Fraction,
  b: Fraction,
  c: Fraction,
  d: Fraction,
  ac: Fraction,
  bd: Fraction,
) {
  require rising(a, b) and rising(c, d) and ac.equals(a.plus(c)) and bd.equals(b.plus(d))

  claim ac.at_most(bd)

  prove a.plus(c).at_most(b.plus(d)) by {
    prove a.top * b.bottom * (c.bottom * d.bottom) <= b.top * a.bottom * (c.bottom * d.bottom)
    prove c.top * d.bottom * (a.bottom * b.bottom) <= d.top * c.bottom * (a.bottom * b.bottom)
  }
}

// If `before` is the sum of some parts, and `after` adds one to it, then that's the sum of them
// all.
pub proof fn sum_grows(parts: [Fraction], before: Fraction, part: Fraction, after: Fraction) {
  require before.equals(sum_of(parts)) and after.equals(before.plus(part))

  claim after.equals(sum_of(parts + [part]))

  prove sum_of(parts + [part]) == sum_of(parts).plus(part)
}

pub proof fn subtract_from_both_sides(a: Fraction, b: Fraction, c: Fraction) {
  claim a.at_most(b.plus(c)) == a.minus(b).at_most(c)
}

pub proof fn multiples_add_up(a: Fraction, m: Int, n: Int, bound: Fraction) {
  require a.bottom > 0

  claim bound.at_most(a.times(whole(m)).plus(a.times(whole(n))))
    == bound.at_most(a.times(whole(m + n)))
}

pub proof fn zero_adds_nothing(a: Fraction, zero: Fraction, bound: Fraction) {
  require zero.top == 0 and zero.bottom > 0

  claim bound.at_most(a.plus(zero)) == bound.at_most(a)
}
