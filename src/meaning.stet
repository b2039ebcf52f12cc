// What a label means, worked out for one number at a time and with no arithmetic on ranges. Claims
// hold the code to this, so it mustn't call the code that it checks.
part meaning_bills, meaning_lemmas

import ./details { Details }
import ./fractions {
  Fraction, Quotients, between, decimal, over_turns_order, quotients_keep_order, rising,
  times_keeps_order, whole,
}
import ./packs { Count, Measure, Number, Pack }
import ./ranges { End }
import ./units { Dimension, Unit, WrittenUnit }

// Returns none if the ingredient lacks the detail that settles the unit.
pub spec fn unit_meant(written: WrittenUnit, known: Details) -> Unit? {
  match (written, known.form) {
    (:clear(unit), _) => unit
    (:ounce, some(:solid)) => Unit.wtoz
    (:ounce, some(:liquid)) => Unit.floz
    (:ounce, none) => none
    (:bare, _) => known.bare_unit
  }
}

pub spec fn in_base_units(number: Number, unit: Unit) -> Fraction {
  decimal(number).times(decimal(unit.base_units))
}

// True if the measure's unit can be settled, and it holds no part of a piece.
pub spec fn is_clear(measure: Measure, known: Details) -> Bool {
  unit = unit_meant(measure.unit, known) else return false
  unit.dimension is not :count
    or (in_base_units(measure.low, unit).is_whole()
      and in_base_units(measure.high, unit).is_whole())
}

pub spec fn can_convert(given: Dimension, wanted: Dimension, known: Details) -> Bool {
  ((given is :volume) == (wanted is :volume) or known.density is not none)
    and ((given is :count) == (wanted is :count) or known.piece_grams is not none)
}

// How many of the wanted base unit one of the given makes, if a piece turns out to weigh `piece`
// grams. It only has a meaning where `can_convert` holds.
pub spec fn rate(given: Dimension, wanted: Dimension, known: Details, piece: Fraction) -> Fraction {
  if given == wanted { return whole(1) }
  grams_in_one(given, known, piece).over(grams_in_one(wanted, known, piece))
}

pub spec fn grams_in_one(dimension: Dimension, known: Details, piece: Fraction) -> Fraction {
  match dimension {
    :weight => whole(1)
    :volume => known.density?.value() else whole(1)
    :count => piece
  }
}

// The weight of a piece that leads to this end. Heavy pieces are the worst if pieces are wanted,
// since a kilogram has fewer of them.
pub spec fn piece_at(end: End, wanted: Dimension, known: Details) -> Fraction {
  grams = known.piece_grams else return whole(1)
  if (end is :low) == (wanted is :count) { grams.high.value() } else { grams.low.value() }
}

pub spec fn product(counts: [Count]) -> Int {
  claim result >= 1

  last = counts.last() else return 1
  product(counts[..counts.size - 1]) * last
}

// A measure whose unit has been settled.
pub spec data Amount { low: Number, high: Number, unit: Unit }

pub spec fn Amount.at(self, end: End) -> Fraction {
  in_base_units(if end is :low { @low } else { @high }, @unit)
}

pub spec fn net_in_item(pack: Pack, known: Details) -> Amount? {
  if not is_clear(pack.size, known) { return none }
  Amount { low: pack.size.low, high: pack.size.high, unit: try unit_meant(pack.size.unit, known) }
}

// Returns none unless the measure names a weight. Its ounces can't be fluid ones.
pub spec fn as_weight(measure: Measure) -> Amount? {
  unit = match measure.unit {
    :clear(named) if named.dimension is :weight => named
    :ounce => Unit.wtoz
    else => return none
  }

  Amount { low: measure.low, high: measure.high, unit }
}

// True if the size is clear, and any drained weight is a weight that an item could hold.
pub spec fn makes_sense(pack: Pack, known: Details) -> Bool {
  net = net_in_item(pack, known) else return false
  written = pack.drained else return true
  drained = as_weight(written) else return false
  fits(drained.at(:low), net.at(:low), net.unit, known)
    and fits(drained.at(:high), net.at(:high), net.unit, known)
}

// False if `grams` is known to be more than `net`, which is in the base of this unit.
spec fn fits(grams: Fraction, net: Fraction, unit: Unit, known: Details) -> Bool {
  match (unit.dimension, known.density) {
    (:weight, _) => grams.at_most(net)
    (:volume, some(density)) => grams.at_most(net.times(density.value()))
    (:volume, none) | (:count, _) => true
  }
}

// The food in one item is its drained weight, if it has one, except that draining loses no pieces.
pub spec fn food_in_item(pack: Pack, known: Details, wanted: Dimension) -> Amount? {
  net = try net_in_item(pack, known)
  drained = pack.drained else return net
  if wanted is :count and net.unit.dimension is :count { net } else { as_weight(drained) }
}

pub spec fn can_measure(pack: Pack, known: Details, wanted: Dimension) -> Bool {
  opaque
  makes_sense(pack, known)
    and food_in_item(pack, known, wanted) is some(food)
    and can_convert(food.unit.dimension, wanted, known)
}

// How a case turns out: the food in an item, in base units, and the grams in a piece, on average.
pub spec data Delivery { item: Fraction, piece: Fraction }

// What's usable in a case that turns out this way, in the wanted dimension's base unit.
pub spec fn usable_if(
  delivery: Delivery,
  pack: Pack,
  known: Details,
  wanted: Dimension,
) -> Fraction {
  food = food_in_item(pack, known, wanted) else return whole(0)
  delivery.item
    .times(whole(product(pack.counts)))
    .times(rate(food.unit.dimension, wanted, known, delivery.piece))
    .times(share_kept(known))
}

pub spec fn share_kept(known: Details) -> Fraction { decimal(known.yield_percent).over(whole(100)) }

// What's usable in a case at its worst or at its best.
pub spec fn usable_at(end: End, pack: Pack, known: Details, wanted: Dimension) -> Fraction {
  opaque
  food = food_in_item(pack, known, wanted) else return whole(0)
  usable_if(
    Delivery { item: food.at(end), piece: piece_at(end, wanted, known) },
    pack,
    known,
    wanted,
  )
}

// True if the label and the ingredient's piece weight both allow this delivery.
pub spec fn may_arrive(delivery: Delivery, pack: Pack, known: Details, wanted: Dimension) -> Bool {
  food_in_item(pack, known, wanted) is some(food)
    and between(food.at(:low), delivery.item, food.at(:high))
    and between(
      known.piece_grams?.at(:low) else whole(1),
      delivery.piece,
      known.piece_grams?.at(:high) else whole(1),
    )
}
