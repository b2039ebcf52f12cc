// Fractions for claims to work with. They share no code with Ratio, which they're there to check.

// It isn't kept in lowest terms, so `==` says that the tops and the bottoms are both equal.
pub spec data Fraction { top: Int, bottom: Int }

pub spec fn whole(number: Int) -> Fraction { Fraction { top: number, bottom: 1 } }

pub spec fn decimal<D: Decimal>(number: D) -> Fraction {
  Fraction { top: number.units, bottom: 10.power(D.places) }
}

pub spec fn Fraction.times(self, other: Fraction) -> Fraction {
  opaque
  Fraction { top: @top * other.top, bottom: @bottom * other.bottom }
}

pub spec fn Fraction.over(self, other: Fraction) -> Fraction {
  opaque
  Fraction { top: @top * other.bottom, bottom: @bottom * other.top }
}

// Both bottoms have to be above zero.
pub spec fn Fraction.at_most(self, other: Fraction) -> Bool {
  @top * other.bottom <= other.top * @bottom
}

pub spec fn Fraction.is_whole(self) -> Bool { @bottom > 0 and @top % @bottom == 0 }

pub proof fn products_regroup(a: Fraction, b: Fraction, c: Fraction) {
  claim a.times(b).over(c) == a.times(b.over(c))
}
