// What the buyer knows about an ingredient. It settles unclear units, and is the only way from one
// dimension to another.
import ./fractions { products_regroup }
import ./meaning { as_weight, can_convert, in_base_units, is_clear, piece_at, rate, unit_meant }
import ./packs { Measure }
import ./ranges { End, Range }
import ./ratios { Ratio }
import ./units { Dimension, Unit, WrittenUnit }

pub table Form | ounce: Unit {
  solid        | :wtoz
  liquid       | :floz
}

pub type Percent = packs.Millionths where 0 < it <= 100

pub data Details {
  form: Form? = none,
  bare_unit: Unit? = none,  // what a number with no unit means
  density: Ratio? = none,   // grams in a milliliter
  piece_grams: Range? = none,
  yield_percent: Percent = 100,  // what's left after trimming
}

// An amount in its dimension's base unit.
pub data Quantity { dimension: Dimension, amount: Range }

pub spec fn Quantity.is_meant_by(self, measure: Measure, known: Details) -> Bool {
  unit_meant(measure.unit, known) is some(unit)
    and @dimension == unit.dimension
    and @amount.low.value() == in_base_units(measure.low, unit)
    and @amount.high.value() == in_base_units(measure.high, unit)
}

pub table QuantityError | message: Str {
  unclear_ounce         | "oz may be a weight or a volume, so the ingredient's form is needed"
  unclear_bare          | "there's no unit, so the ingredient's bare_unit is needed"
  no_density            | "weight and volume can't be compared without the ingredient's density"
  no_piece_weight       | "pieces can't be converted without the ingredient's piece_weight"
  part_of_a_piece       | "a count of pieces isn't a whole number"
  drained_not_weight    | "the drained weight needs a unit of weight"
  drained_above_net     | "the drained weight is more than the net weight"
}

pub QuantityError is Shown {
  fn text(self) -> Text { @message }
}

pub fn Details.settle_unit(self, written: WrittenUnit) -> Unit {
  claim if written is :clear(unit) { succeeds and result == unit }
  claim fails
    == ((written is :ounce and @form is none) or (written is :bare and @bare_unit is none))
  claim if succeeds { unit_meant(written, self) == result }

  match written {
    :clear(unit) => unit
    :ounce => @form?.ounce else fail QuantityError.unclear_ounce
    :bare => @bare_unit else fail QuantityError.unclear_bare
  }
}

pub fn Details.settle(self, measure: Measure) -> Quantity {
  claim if succeeds { result.amount.varies() == (measure.low < measure.high) }
  claim succeeds == is_clear(measure, self)
  claim if succeeds { result.is_meant_by(measure, self) }

  unit = @settle_unit(measure.unit)
  written = Range.between(Ratio.from_decimal(measure.low), Ratio.from_decimal(measure.high))
  amount = written.times(Range.exactly(Ratio.from_decimal(unit.base_units)))
  if unit.dimension is :count and not (amount.low.is_whole() and amount.high.is_whole()) {
    fail QuantityError.part_of_a_piece
  }

  Quantity { dimension: unit.dimension, amount }
}

// The details for an amount that has to be a weight, so that its ounces can't be fluid ones.
pub const weighed = Details { form: :solid }

// Returns none if the unit is missing, or isn't one of weight.
pub fn grams_in(measure: Measure) -> Range? {
  claim (result is none) == (as_weight(measure) is none)
  claim if result is some(grams) and as_weight(measure) is some(weight) {
    grams.at(:low) == weight.at(:low) and grams.at(:high) == weight.at(:high)
  }

  quantity = weighed.settle(measure) catch _ { return none }
  if quantity.dimension is :weight { quantity.amount } else { none }
}

pub fn Details.convert(self, quantity: Quantity, wanted: Dimension) -> Range {
  claim succeeds == can_convert(quantity.dimension, wanted, self)
  claim if succeeds and quantity.amount.varies() { result.varies() }

  claim if succeeds {
    every end: End {
      result.at(end) == quantity.amount.at(end)
        .times(rate(quantity.dimension, wanted, self, piece_at(end, wanted, self)))
    }
  }

  if quantity.dimension == wanted { return quantity.amount }
  given_grams = @grams_per_base_unit(quantity.dimension)
  wanted_grams = @grams_per_base_unit(wanted)
  proof products_regroup(quantity.amount.at(:low), given_grams.at(:low), wanted_grams.at(:high))
  proof products_regroup(quantity.amount.at(:high), given_grams.at(:high), wanted_grams.at(:low))
  quantity.amount.times(given_grams).over(wanted_grams)
}

fn Details.grams_per_base_unit(self, dimension: Dimension) -> Range {
  match dimension {
    :weight => Range.exactly(Ratio(1))
    :volume => Range.exactly(@density else fail QuantityError.no_density)
    :count => @piece_grams else fail QuantityError.no_piece_weight
  }
}
