"""The older reader and writer of pack size codes, such as "4/6x400g (dr 240g)".

A pack is a dict:

    {"counts": [4, 6], "size": (low, high, "g"), "drained": (low, high, "g") or None}

The counts run from the outside in. Low and high are Decimals, which are equal for a fixed size.
The unit is "" if the code gives none. Nothing here knows what a unit means.
"""

import re
from decimal import Decimal

# Each unit's house spelling, and the others that buyers use.
SPELLINGS = {
    "": [],
    "g": ["gm", "gram", "grams"],
    "kg": ["kgs", "kilo", "kilos"],
    "lb": ["lbs", "#"],
    "oz": [],
    "wtoz": ["ozwt"],
    "ml": [],
    "cl": [],
    "l": ["lt", "ltr"],
    "floz": [],
    "pt": [],
    "qt": [],
    "gal": [],
    "ct": ["ea", "each", "pc", "pcs"],
    "dz": ["doz", "dozen"],
}
UNITS = {word: unit for unit, others in SPELLINGS.items() for word in [unit, *others]}

NUMBER = r"([0-9]+(?:\.[0-9]+)?|\.[0-9]+)"
SIZE = rf"{NUMBER} *(?:- *{NUMBER} *)?([a-z#][a-z#. ]*)?"
LEVEL = re.compile(r" *([0-9]+) *[/x×*]", re.IGNORECASE | re.ASCII)
ITEM = re.compile(rf" *{SIZE}(?:\( *(?:drained|dr) *{SIZE}\) *)?", re.IGNORECASE | re.ASCII)


def parse_pack(code):
    """Returns the pack that a code describes, or raises ValueError."""
    counts, position = [], 0
    while level := LEVEL.match(code, position):
        counts.append(int(level[1]))
        position = level.end()
    if 0 in counts:
        raise ValueError("a count is zero")

    item = ITEM.fullmatch(code, position)
    if not item:
        raise ValueError("not a pack code")

    size = _parse_size(*item.group(1, 2, 3))
    drained = _parse_size(*item.group(4, 5, 6)) if item[4] else None
    return {"counts": counts, "size": size, "drained": drained}


def _parse_size(low, high, unit):
    low, high = Decimal(low), Decimal(high or low)
    if not 0 < low <= high:
        raise ValueError("a size is zero or runs backward")

    word = re.sub(r"[. ]", "", unit or "").lower()
    if word not in UNITS:
        raise ValueError("unknown unit")
    return low, high, UNITS[word]


def format_pack(pack):
    """Writes a pack in the house style: slashes between the counts, and an x before the size."""
    code = _format_size(*pack["size"])
    if pack["counts"]:
        code = "/".join(map(str, pack["counts"])) + "x" + code
    if pack["drained"]:
        code += f" (dr {_format_size(*pack['drained'])})"
    return code


def _format_size(low, high, unit):
    ends = [low] if low == high else [low, high]
    return "-".join(map(format_number, ends)) + unit


def format_number(number):
    """Writes a Decimal in full, with no exponent and no zeros at the end of its fraction."""
    digits = f"{number:f}"
    return digits.rstrip("0").rstrip(".") if "." in digits else digits
