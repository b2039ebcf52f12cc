// What each command prints.
import ./checked { CheckedPack }
import ./contents { Contents }
import ./details { Details }
import ./packs
import ./ranges { Range }
import ./ratios { Ratio }
import ./units { Unit }

// `problems` has a line for each code or row that had to be left out of the output.
pub data Report { output: Text = "", problems: List<Text> = [] }

pub fn read(codes: [Text], known: Details) -> Report {
  var report = Report {}
  for code in codes {
    description = describe(CheckedPack.read(code), known) catch problem {
      report.problems.push("\"{code}\": {problem}")
      continue
    }

    report.output.add(description)
  }

  report
}

fn describe(code: CheckedPack, known: Details) -> Text {
  held = Contents.of(code.pack, known)
  var text = "{code.house_code}\n  nesting  {nesting(code.pack.counts)}\n"
  text.add("  net      {in_unit(held.net.amount, known.settle_unit(code.pack.size.unit))}\n")
  if code.pack.drained is some(drained) and held.drained_grams is some(grams) {
    text.add("  drained  {in_unit(grams, details.weighed.settle_unit(drained.unit))}\n")
  }

  text
}

fn nesting(counts: [packs.Count]) -> Text {
  items = counts.last() else return "1 item"
  outer = counts[..counts.size - 1].map(count => "{count.with_noun("pack", "packs")} of ")
  outer.join("") + items.with_noun("item", "items")
}

// Writes an amount that's in base units, as in "9-11 kg".
fn in_unit(amount: Range, unit: Unit) -> Text {
  unit_size = Ratio.from_decimal(unit.base_units)
  number = amount.written(end => end.over(unit_size).to_fixed(3).without_trailing_zeros())
  "{number} {unit.name}"
}
