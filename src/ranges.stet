// A number that's only known to lie between two ends. A fixed number has equal ends.
import ./fractions { Fraction, sum_grows, sum_of, sums_keep_order, whole }
import ./ratios { Ratio, at_most, less, products_keep_order }

pub type Range { pub readonly low: Ratio, pub readonly high: Ratio }
  claim at_most(@low, @high)

pub type End = low | high

pub spec fn Range.at(self, end: End) -> Fraction {
  if end is :low { @low.value() } else { @high.value() }
}

spec fn Range.holds(self, actual: Ratio) -> Bool {
  at_most(@low, actual) and at_most(actual, @high)
}

pub spec fn Range.varies(self) -> Bool { less(@low, @high) }

pub fn Range.between(low: Ratio, high: Ratio) -> Range {
  require not high.is_below(low)

  Range { low, high }
}

pub fn Range.exactly(number: Ratio) -> Range { Range { low: number, high: number } }

pub fn Range.times(self, other: Range) -> Range {
  claim result.low.value() == @low.value().times(other.low.value())
  claim result.high.value() == @high.value().times(other.high.value())
  claim result.varies() == (@varies() or other.varies())

  low = @low.times(other.low)
  high = @high.times(other.high)
  proof products_keep_order(@low, @high, other.low, other.high, low, high)
  Range { low, high }
}

pub fn Range.over(self, other: Range) -> Range {
  claim result.low.value() == @low.value().over(other.high.value())
  claim result.high.value() == @high.value().over(other.low.value())
  claim result.varies() == (@varies() or other.varies())

  @times(other.inverse())
}

fn Range.inverse(self) -> Range {
  claim every actual: Ratio {
    if @holds(actual) { result.holds(actual.inverse()) }
  }

  Range { low: @high.inverse(), high: @low.inverse() }
}

fn Range.plus(self, other: Range) -> Range {
  claim every end: End { result.at(end).equals(@at(end).plus(other.at(end))) }

  (low, high) = (@low.plus(other.low), @high.plus(other.high))
  proof sums_keep_order(
    @at(:low),
    @at(:high),
    other.at(:low),
    other.at(:high),
    low.value(),
    high.value(),
  )
  Range { low, high }
}

// One end of an amount, or zero if there's none.
pub spec fn end_of(amount: Range?, end: End) -> Fraction { amount?.at(end) else whole(0) }

pub spec fn ends_of(amounts: [Range], end: End) -> [Fraction] {
  amounts.map(amount => amount.at(end))
}

// Adds up the low ends and the high ends. Returns none if there's nothing to add.
pub fn total(amounts: [Range]) -> Range? {
  claim (result is none) == amounts.is_empty()
  claim every end: End { end_of(result, end).equals(sum_of(ends_of(amounts, end))) }

  var sum: Range? = none
  for index, amount in amounts {
    invariant (sum is none) == (index == 0)

    // The sum may be in smaller terms than the spec's, so they're equal only in value.
    invariant every end: End {
      end_of(sum, end).equals(sum_of(ends_of(amounts[..index], end)))
    }

    spec before = sum
    sum = sum?.plus(amount) else amount
    prove every end: End {
      end_of(sum, end).equals(sum_of(ends_of(amounts[..index + 1], end)))
    } by {
      prove ends_of(amounts[..index + 1], end) == ends_of(amounts[..index], end) + [amount.at(end)]
      sum_grows(
        ends_of(amounts[..index], end),
        end_of(before, end),
        amount.at(end),
        end_of(sum, end),
      )
    }
  }

  sum
}

// Writes "9-11", or "9" for a fixed number. Ends that differ are both shown, even if they round
// alike.
pub fn Range.written(self, write: fn(Ratio) -> Text) -> Text {
  if @low.is_below(@high) { "{write(@low)}-{write(@high)}" } else { write(@low) }
}
