"""Converts between old_reader.stet's records and the older reader's dicts."""

from decimal import Decimal

from pack_codes import format_number, format_pack, parse_pack
from stet import OldMeasure, OldPack


def parse(code):
    pack = parse_pack(code)
    counts = [str(count) for count in pack["counts"]]
    drained = to_measure(*pack["drained"]) if pack["drained"] else None
    return OldPack(counts, to_measure(*pack["size"]), drained)


def format(pack):
    counts = [int(count) for count in pack.counts]
    drained = from_measure(pack.drained) if pack.drained else None
    return format_pack({"counts": counts, "size": from_measure(pack.size), "drained": drained})


def to_measure(low, high, unit):
    return OldMeasure(format_number(low), format_number(high), unit)


def from_measure(measure):
    return Decimal(measure.low), Decimal(measure.high), measure.unit
