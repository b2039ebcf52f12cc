// The codes that are refused even if they fit the grammar, since their writer may mean something
// else. `find` has them all, and the old parser has no such doubts. After this, a code is only
// refused if the Python disagrees (checked.stet) or it can't be measured (details.QuantityError).
import ./packs { Count, Level, Measure, Number, Reading }

// Who wrote a code. `read` takes its codes for a supplier's.
pub type Source = supplier | stock

pub table Doubt      | message: Str {
  fraction_in_counts | "it may have a fraction, so write the amount, or use an x for nesting"
  period_after_dr    | "a period after dr or drained may be a decimal point, so write it like (dr 240g)"
  may_be_fraction    | "the last slash may be a fraction, so write it like 1x2gal or like 0.5gal"
  may_be_grade       | "it looks like a size grade, so give the case's weight, or use an x if it really is nesting"
}

pub Doubt is Shown {
  fn text(self) -> Text { @message }
}

// Returns the first doubt about a code. The first two are raised even if it's malformed too, since
// their advice is of more use than the grammar's.
pub fn find(code: Str, reading: Reading, source: Source) -> Doubt? {
  levels = reading.levels
  if source is :stock and has_fraction_in_counts(levels) { return :fraction_in_counts }  // 1/2x25kg
  if has_period_after_dr(code) { return :period_after_dr }  // 400g (dr.240g)

  :well_formed(pack) = reading.outcome else return none
  if may_be_fraction(levels, pack.size) { return :may_be_fraction }  // 1/2gal
  if may_be_grade(levels, pack.size) { return :may_be_grade }        // 16/20ct
  none
}

const kitchen_fractions: List<(Count, Number)> = [
  (1, 2),
  (1, 3),
  (2, 3),
  (1, 4),
  (3, 4),
  (1, 8),
  (3, 8),
  (5, 8),
  (7, 8),
]

// Nobody sells half a sack, but a kitchen may well have 1/2 x 25kg. Anywhere else that has to be
// nesting, since the old formatter puts a slash between any two counts.
fn has_fraction_in_counts(levels: [Level]) -> Bool {
  any inner in 1..levels.size {
    top = levels[inner - 1]
    top.has_slash
      and Number.of(levels[inner].count) is some(bottom)
      and kitchen_fractions.has((top.count, bottom))
  }
}

// (dr.5kg) may be 5 kg, or half of one. The whole text is searched, since the grammar would give
// up on a code such as 3kg dr.5kg before it came to the period.
fn has_period_after_dr(code: Str) -> Bool {
  lower = code.lower_ascii()
  lower.contains("dr.") or lower.contains("drained.")
}

const max_portions_in_unit: Number = 16  // an ounce, of a pound

// Whoever writes 1/2gal may mean half a gallon, and not one jug of two gallons. And 40x1/5lb
// may be patties at five to the pound, though 1/5lb by itself is an everyday five-pound bag.
fn may_be_fraction(levels: [Level], size: Measure) -> Bool {
  last = levels.last() else return false
  (top, bottom) = (last.count, size.low)
  is_portion = top == 1 and 2 <= bottom <= max_portions_in_unit and bottom.round(0, :down) == bottom
  last.has_slash and (kitchen_fractions.has((top, bottom)) or (levels.size > 1 and is_portion))
}

const shrimp_grades: List<(Count, Number)> = [
  (13, 15),
  (16, 20),
  (21, 25),
  (26, 30),
  (31, 35),
  (31, 40),
  (36, 40),
  (41, 50),
  (51, 60),
  (61, 70),
  (71, 90),
]

// 16/20ct means 16 to 20 shrimp in a pound, and says nothing of the case.
fn may_be_grade(levels: [Level], size: Measure) -> Bool {
  last = levels.last() else return false
  last.has_slash
    and size.low == size.high
    and size.unit is :clear(:ct) | :bare
    and shrimp_grades.has((last.count, size.low))
}
