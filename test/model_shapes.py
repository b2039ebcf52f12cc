"""The rows that model.py's sheets are made of, and the units that they can name."""

from collections import namedtuple
from fractions import Fraction

POUND, GALLON = Fraction("453.59237"), 231 * Fraction("2.54") ** 3
WEIGHTS = {"g": 1, "kg": 1000, "lb": POUND, "wtoz": POUND / 16}
US_VOLUMES = {"gal": GALLON, "qt": GALLON / 4, "pt": GALLON / 8, "floz": GALLON / 128}
VOLUMES = {"ml": 1, "cl": 10, "l": 1000, **US_VOLUMES}
SIZES = {**WEIGHTS, **VOLUMES, "ct": 1, "dz": 12}
PER_CASE, UNREADABLE_PERS = ["", "case", "cs"], ["ct", "dz", "box", "100g"]

Ingredient = namedtuple("Ingredient", "ingredient unit form bare_unit density piece_weight yield_percent")
Measure = namedtuple("Measure", "amount unit")
Pack = namedtuple("Pack", "counts separators size drained")

# In these rows, `item` is an Ingredient.
Offer = namedtuple("Offer", "line item supplier pack cents per")  # The cents are for one `per`.
Need = namedtuple("Need", "line item measure")
Lot = namedtuple("Lot", "line item pack")  # The pack is None if the row says that there's none.
