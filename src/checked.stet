// Accepts a code only if both of the old Python functions agree with the new parser. Nothing can be
// proved about the Python, so it's checked for each code, and no CheckedPack can skip the check.
import ./doubts { Doubt, Source }
import ./old_reader { OldMeasure, OldPack, OldReader }
import ./packs { Measure, Pack, SyntaxError }

// `house_code` is the code as the old formatter rewrote it.
pub type CheckedPack { pub readonly pack: Pack, pub readonly house_code: Text }
  claim reads_as(@house_code, @pack)

pub type CodeError =
  | syntax(SyntaxError)
  | doubtful(Doubt)
  | old_parser_differs
  | old_formatter_fails
  | changed_by_rewriting(Text)

pub CodeError is Shown {
  fn text(self) -> Text {
    match self {
      :syntax(problem) => problem.message
      :doubtful(doubt) => doubt.message
      :old_parser_differs => "the old parser doesn't read it the same way"
      :old_formatter_fails => "the old formatter can't write it"
      :changed_by_rewriting(code) => "the old formatter's \"{code}\" doesn't read as the same pack"
    }
  }
}

pub fn CheckedPack.read(code: Str, source: Source = :supplier) -> CheckedPack {
  claim if succeeds { reads_as(code, result.pack) }

  // Rewriting keeps every count in its place, and not just their product.
  claim if succeeds {
    packs.parse(result.house_code).counts == packs.parse(code).counts
  }

  // The rewrite really is the old formatter's, and the old parser agreed about both codes.
  claim if succeeds {
    last OldReader.format returned rewritten and rewritten == result.house_code
  }

  claim if succeeds {
    any OldReader.parse(asked) returned answer {
      asked == code and answer == to_old_pack(result.pack)
    }
  }

  claim if succeeds {
    any OldReader.parse(asked) returned answer {
      asked == result.house_code and answer == to_old_pack(result.pack)
    }
  }

  pack = packs.parse(code, source) catch e {
    match e {
      SyntaxError(problem) => fail CodeError.syntax(problem)
      Doubt(doubt) => fail CodeError.doubtful(doubt)
    }
  }

  old_pack = to_old_pack(pack)
  if not old_parser_reads_as(code, old_pack) { fail CodeError.old_parser_differs }

  house_code = OldReader.format(old_pack) catch _ { fail CodeError.old_formatter_fails }
  if not reads_as(house_code, pack) or not old_parser_reads_as(house_code, old_pack) {
    fail CodeError.changed_by_rewriting(house_code)
  }

  CheckedPack { pack, house_code }
}

pub fn reads_as(code: Str, pack: Pack) -> Bool {
  // Other claims use this too, so they wouldn't notice if it overlooked a part of the pack.
  claim result == (packs.parse(code) returns parsed and parsed == pack)

  (packs.parse(code) == pack) catch _ { false }
}

fn old_parser_reads_as(code: Str, pack: OldPack) -> Bool {
  (OldReader.parse(code) == pack) catch _ { false }
}

fn to_old_pack(pack: Pack) -> OldPack {
  OldPack {
    counts: pack.counts.map(count => "{count}"),
    size: to_old_measure(pack.size),
    drained: pack.drained.map(to_old_measure),
  }
}

fn to_old_measure(measure: Measure) -> OldMeasure {
  OldMeasure {
    low: measure.low.text().without_trailing_zeros(),
    high: measure.high.text().without_trailing_zeros(),
    unit: measure.unit.spelling(),
  }
}
