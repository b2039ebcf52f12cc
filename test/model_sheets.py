"""Draws random rows for model.py, and saves them as a buyer might type them."""

import csv
import random

from model_shapes import PER_CASE, SIZES, UNREADABLE_PERS, VOLUMES, WEIGHTS
from model_shapes import Ingredient, Lot, Measure, Need, Offer, Pack

WRITTEN_UNITS = [*SIZES, "oz", ""]
SPELLINGS = {
    "g": ["gm", "gram", "grams"],
    "kg": ["kgs", "kilo", "kilos"],
    "lb": ["lbs", "#"],
    "wtoz": ["oz. wt."],
    "l": ["lt", "ltr"],
    "floz": ["fl. oz."],
    "ct": ["ea", "each", "pc", "pcs"],
    "dz": ["doz", "dozen"],
}
rng = random.Random(1)


def random_ingredient(number):
    return Ingredient(
        f"food{number}",
        unit=rng.choice(list(SIZES)),
        form=rng.choice(["", "solid", "liquid"]),
        bare_unit=rng.choice(["", "g", "ml", "ct", "lb"]),
        density=rng.choice(["", "0.91", "1.42"]),
        piece_weight=rng.choice(["", "50g", "100-125g"]),
        yield_percent=rng.choice(["", "100", "80", "33", "62.5", "1.5", "0.8%"]),
    )


def random_pack():
    depth = rng.randrange(4)
    drained_unit = rng.choice([*WEIGHTS, "g", "oz", rng.choice(WRITTEN_UNITS)])
    drained = Measure(rng.choice(["240", "70-90", "2", "0.05-4.5"]), drained_unit)
    amount = rng.choice(["0.1", "2", "3", "4", "5", "8", "17", "20", "400", "2-3", "4.5-5.5", "20-25", "80-100"])
    return Pack(
        counts=rng.choices([1, 2, 3, 6, 12, 16], k=depth),
        separators=rng.choices("///xX×*", k=depth),
        size=Measure(amount, rng.choice(WRITTEN_UNITS)),
        drained=rng.choice([None, None, None, drained, drained]),
    )


def random_lines(items, rows_each):
    """Returns a line of a sheet and its ingredient for each row."""
    return enumerate(rng.choices(items, k=rows_each * len(items)), start=2)


def random_offers(items, has_per):
    pers = [*PER_CASE * 2, *WEIGHTS, *VOLUMES, "oz", *UNREADABLE_PERS] if has_per else [""]
    return [
        Offer(
            line,
            item,
            supplier=in_any_case(f"dépôt {rng.randrange(40)}"),
            pack=random_pack(),
            cents=rng.choice([1200, 2400, rng.randrange(1, 30_000)]),
            per=rng.choice(pers),
        )
        for line, item in random_lines(items, 10)
    ]


def random_needs_to_order(items):
    """Each ingredient gets one row, or two in the same unit."""
    needs = []
    for item in rng.sample(items, len(items)):
        unit = rng.choice(WRITTEN_UNITS)
        for amount in rng.choices(["12", "4800", "18-21", "2.5"], k=rng.choice([1, 1, 2])):
            needs.append(Need(len(needs) + 2, item, Measure(amount, unit)))
    return needs


def random_needs_to_buy(items):
    """An ingredient's rows are scattered through the sheet, and may mix their units."""
    amounts = ["12", "4800", "18-21", "2.5", "0.5-300", "9000000000000"]
    return [
        Need(line, item, Measure(rng.choice(amounts), rng.choice(WRITTEN_UNITS)))
        for line, item in random_lines(items, 2)
    ]


def random_stock(items):
    return [Lot(line, item, None if rng.random() < 0.2 else random_pack()) for line, item in random_lines(items, 2)]


def in_any_case(text):
    return rng.choice([text, text.upper()])


def any_spelling(unit):
    return rng.choice([unit, *SPELLINGS.get(unit, [])])


def typed_measure(measure):
    spelling = any_spelling(measure.unit)
    return measure.amount + rng.choice(["", " "]) + in_any_case(spelling)


def typed_code(pack):
    gap = rng.choice(["", " "])
    code = "".join(f"{count}{gap}{mark}{gap}" for count, mark in zip(pack.counts, pack.separators))
    code += typed_measure(pack.size)
    if pack.drained:
        code += f"{gap}({in_any_case(rng.choice(['dr', 'drained']))}{gap}{typed_measure(pack.drained)})"
    return code


def typed_none():
    return rng.choice(["", "0", typed_measure(Measure("0.0", "kg"))])


def save(name, header, rows):
    with open(name, "w", newline="", encoding="utf-8") as file:
        csv.writer(file).writerows([header, *rows])


def save_ingredients(items):
    save("ingredients", Ingredient._fields, items)


def save_offers(offers, has_per):
    rows = []
    for offer in offers:
        price = f"{offer.cents / 100:.2f}"
        per = [in_any_case(any_spelling(offer.per))] if has_per else []
        rows.append([in_any_case(offer.item.ingredient), offer.supplier, typed_code(offer.pack), price, *per])
    save("offers", ["ingredient", "supplier", "pack", "price"] + (["per"] if has_per else []), rows)


def save_needs(needs):
    rows = [(in_any_case(need.item.ingredient), typed_measure(need.measure)) for need in needs]
    save("needs", ["ingredient", "need"], rows)


def save_stock(lots):
    rows = [(in_any_case(lot.item.ingredient), typed_code(lot.pack) if lot.pack else typed_none()) for lot in lots]
    save("stock", ["ingredient", "have"], rows)
