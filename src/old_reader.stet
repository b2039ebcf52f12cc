// The older Python parser and formatter in legacy/. old_reader.py answers the port.
import glue

// These types are loose on purpose, so that a wrong answer from Python is a mismatch that can be
// reported, and not a panic. Numbers cross as text, with no zeros at the end of a fraction.
pub data OldMeasure { low: Text, high: Text, unit: Text }
pub data OldPack { counts: List<Text>, size: OldMeasure, drained: OldMeasure? }

pub port OldReader {
  parse(code: Str) readonly -> OldPack fails glue.LibraryError
  format(pack: OldPack) readonly -> Text fails glue.LibraryError
}
