// What a supplier bills for a case.
import big { Nat }
import ./contents { Contents }
import ./details { Details }
import ./packs { Measure, Pack }
import ./ranges { Range }
import ./ratios { Ratio }
import ./units { Dimension, WrittenUnit }

pub type Money = Decimal(2)
pub type Price = Money where it > 0

// What a price is for.
pub type Per = case | unit(WeightOrVolume)

pub type WeightOrVolume = WrittenUnit where is_weight_or_volume(it)

fn is_weight_or_volume(written: WrittenUnit) -> Bool {
  match written {
    :clear(unit) => unit.dimension is :weight | :volume
    :ounce => true
    :bare => false
  }
}

pub fn Per.read(cell: Str) -> Per? {
  if cell.lower_ascii() is "case" | "cs" { return :case }
  if cell.starts_with(".") { return none }  // As in a code, a period can't begin a unit.
  :unit(try WeightOrVolume.of(try WrittenUnit.read(cell)))
}

// Returns the most that a case can be billed, rounded up to a whole cent.
pub fn case_cents(price: Price, per: Per, pack: Pack, known: Details) -> Nat {
  :unit(written) = per else return Nat.from_u64(u64(price.units))
  unit = known.settle_unit(written)
  net = known.convert(Contents.of(pack, known).net, unit.dimension)
  net.high.times(Ratio(price.units).over(Ratio.from_decimal(unit.base_units))).ceiling()
}

// Returns what's usable in a case whose net weight or volume is at its highest.
pub fn usable_in_fullest(pack: Pack, known: Details, wanted: Dimension) -> Range {
  size = Measure { ..pack.size, low: pack.size.high }

  // Heavy pieces only make a case fuller if it's packed by count.
  piece_grams = match (known.settle_unit(size.unit).dimension, known.piece_grams) {
    (:count, some(grams)) => some(Range.exactly(grams.high))
    else => known.piece_grams
  }

  contents.usable(Pack { ..pack, size }, Details { ..known, piece_grams }, wanted)
}
