// What a label means, worked out for one number at a time and with no arithmetic on ranges. Claims
// hold the code to this, so it mustn't call the code that it checks.
import ./details { Details }
import ./fractions { Fraction, decimal, whole }
import ./packs { Measure, Number }
import ./ranges { End }
import ./units { Dimension, Unit, WrittenUnit }

// Returns none if the ingredient lacks the detail that settles the unit.
pub spec fn unit_meant(written: WrittenUnit, known: Details) -> Unit? {
  match (written, known.form) {
    (:clear(unit), _) => unit
    (:ounce, some(:solid)) => Unit.wtoz
    (:ounce, some(:liquid)) => Unit.floz
    (:ounce, none) => none
    (:bare, _) => known.bare_unit
  }
}

pub spec fn in_base_units(number: Number, unit: Unit) -> Fraction {
  decimal(number).times(decimal(unit.base_units))
}

// True if the measure's unit can be settled, and it holds no part of a piece.
pub spec fn is_clear(measure: Measure, known: Details) -> Bool {
  unit = unit_meant(measure.unit, known) else return false
  unit.dimension is not :count
    or (in_base_units(measure.low, unit).is_whole()
      and in_base_units(measure.high, unit).is_whole())
}

pub spec fn can_convert(given: Dimension, wanted: Dimension, known: Details) -> Bool {
  ((given is :volume) == (wanted is :volume) or known.density is not none)
    and ((given is :count) == (wanted is :count) or known.piece_grams is not none)
}

// How many of the wanted base unit one of the given makes, if a piece turns out to weigh `piece`
// grams. It only has a meaning where `can_convert` holds.
pub spec fn rate(given: Dimension, wanted: Dimension, known: Details, piece: Fraction) -> Fraction {
  if given == wanted { return whole(1) }
  grams_in_one(given, known, piece).over(grams_in_one(wanted, known, piece))
}

pub spec fn grams_in_one(dimension: Dimension, known: Details, piece: Fraction) -> Fraction {
  match dimension {
    :weight => whole(1)
    :volume => known.density?.value() else whole(1)
    :count => piece
  }
}

// The weight of a piece that leads to this end. Heavy pieces are the worst if pieces are wanted,
// since a kilogram has fewer of them.
pub spec fn piece_at(end: End, wanted: Dimension, known: Details) -> Fraction {
  grams = known.piece_grams else return whole(1)
  if (end is :low) == (wanted is :count) { grams.high.value() } else { grams.low.value() }
}
