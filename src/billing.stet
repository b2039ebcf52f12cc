// What a supplier bills for a case.
import big { Nat }
import ./contents { Contents }
import ./details { Details }
import ./fractions { decimal, rising, whole }
import ./meaning {
  Delivery, bill_if, can_bill, can_measure, fullest, may_be_packed, usable_if_fullest,
}
import ./packs { Measure, Pack }
import ./ranges { End, Range }
import ./ratios { Ratio }
import ./units { Dimension, WrittenUnit }

pub type Money = Decimal(2)
pub type Price = Money where it > 0

// What a price is for.
pub type Per = case | unit(WeightOrVolume)

pub type WeightOrVolume = WrittenUnit where is_weight_or_volume(it)

fn is_weight_or_volume(written: WrittenUnit) -> Bool {
  match written {
    :clear(unit) => unit.dimension is :weight | :volume
    :ounce => true
    :bare => false
  }
}

pub fn Per.read(cell: Str) -> Per? {
  if cell.lower_ascii() is "case" | "cs" { return :case }
  if cell.starts_with(".") { return none }  // As in a code, a period can't begin a unit.
  :unit(try WeightOrVolume.of(try WrittenUnit.read(cell)))
}

pub spec fn can_price(per: Per, pack: Pack, known: Details) -> Bool {
  if per is :unit(unit) { can_bill(unit, pack, known) }
}

pub spec fn budget(price: Price, per: Per, pack: Pack, known: Details) -> Int {
  opaque
  :unit(unit) = per else return price.units
  bill_if(fullest(pack, known), price.units, unit, pack, known).rounded_up()
}

// Returns the most that a case can be billed, rounded up to a whole cent.
pub fn case_cents(price: Price, per: Per, pack: Pack, known: Details) -> Nat {
  claim succeeds == can_price(per, pack, known)
  claim if succeeds {
    result.value() == budget(price, per, pack, known) and result.value() > 0
  }

  claim if per is :case { succeeds and result.value() == price.units }

  // No case that the label allows is billed more.
  claim every packed: Delivery {
    if succeeds and per is :unit(billed) and may_be_packed(packed, pack, known) {
      rising(bill_if(packed, price.units, billed, pack, known), whole(result.value()))
    }
  } by {
    if succeeds and per is :unit(billed) and may_be_packed(packed, pack, known) {
      meaning.fullest_costs_most(packed, price.units, billed, pack, known)
    }
  }

  // A cent less wouldn't pay for one that it allows.
  claim if succeeds and per is :unit(billed) {
    may_be_packed(fullest(pack, known), pack, known)
      and not bill_if(fullest(pack, known), price.units, billed, pack, known)
        .at_most(whole(result.value() - 1))
  }

  :unit(written) = per else return Nat.from_u64(u64(price.units))
  unit = known.settle_unit(written)
  net = known.convert(Contents.of(pack, known).net, unit.dimension)
  base_price = Ratio(price.units).over(Ratio.from_decimal(unit.base_units))
  most = net.high.times(base_price)
  prove unit.dimension is not :count
  prove base_price.value() == whole(price.units).over(decimal(unit.base_units))
  prove most.value() == net.at(:high).times(base_price.value())
  prove most.value() == bill_if(fullest(pack, known), price.units, written, pack, known)
  proof meaning.fullest_may_be_packed(pack, known)
  most.ceiling()
}

// Returns what's usable in a case whose net weight or volume is at its highest.
pub fn usable_in_fullest(pack: Pack, known: Details, wanted: Dimension) -> Range {
  claim if can_measure(pack, known, wanted) {
    succeeds and every end: End {
      result.at(end) == usable_if_fullest(end, pack, known, wanted)
    }
  }

  size = Measure { ..pack.size, low: pack.size.high }

  // Heavy pieces only make a case fuller if it's packed by count.
  piece_grams = match (known.settle_unit(size.unit).dimension, known.piece_grams) {
    (:count, some(grams)) => some(Range.exactly(grams.high))
    else => known.piece_grams
  }

  contents.usable(Pack { ..pack, size }, Details { ..known, piece_grams }, wanted)
}
