#!/usr/bin/env python3
"""Compares the built program with a plain model, on a large random price list.

The model never parses a code. It makes up each pack's numbers, and writes the code from them.
An argument sets the number of ingredients, which have ten offers each.
"""

import csv
import math
import os
import random
import re
import subprocess
import sys
from collections import namedtuple
from fractions import Fraction

POUND, GALLON = Fraction("453.59237"), 231 * Fraction("2.54") ** 3
WEIGHTS = {"g": 1, "kg": 1000, "lb": POUND, "wtoz": POUND / 16}
VOLUMES = {"ml": 1, "cl": 10, "l": 1000, "gal": GALLON, "qt": GALLON / 4, "floz": GALLON / 128}
SIZES = {**WEIGHTS, **VOLUMES, "ct": 1, "dz": 12}

Ingredient = namedtuple("Ingredient", "ingredient unit form bare_unit density piece_weight yield_percent")
Offer = namedtuple("Offer", "line counts size unit drained cents")
rng = random.Random(1)


def kind(unit):
    return "weight" if unit in WEIGHTS else "volume" if unit in VOLUMES else "count"


def ends(amount):
    return [Fraction(end) for end in amount.rstrip("g").split("-") if end]


def outcomes(item, offer, wanted):
    """Lists a case's usable amount for every mix of extremes. It's empty if that can't be known."""
    ounce = {"solid": "wtoz", "liquid": "floz"}.get(item.form)
    unit = {"oz": ounce, "": item.bare_unit}.get(offer.unit, offer.unit)
    if not unit:
        return []
    given, amounts = kind(unit), [end * SIZES[unit] for end in ends(offer.size)]
    if given == "count" and any(amount % 1 for amount in amounts):
        return []
    if drained := ends(offer.drained):
        if given == "weight" and (drained[0] > amounts[0] or drained[-1] > amounts[-1]):
            return []
        if not given == kind(wanted) == "count":
            given, amounts = "weight", drained
    if given != kind(wanted):
        grams = {"weight": [1], "volume": ends(item.density), "count": ends(item.piece_weight)}
        amounts = [a * b / c for a in amounts for b in grams[given] for c in grams[kind(wanted)]]
    return [a * math.prod(offer.counts) * item.yield_percent / 100 / SIZES[wanted] for a in amounts]


def random_ingredient(number):
    return Ingredient(
        f"food{number}",
        unit=rng.choice(list(SIZES)),
        form=rng.choice(["", "solid", "liquid"]),
        bare_unit=rng.choice(["", "g", "ml", "ct"]),
        density=rng.choice(["", "0.91", "1.42"]),
        piece_weight=rng.choice(["", "50g", "100-125g"]),
        yield_percent=rng.choice([100, 80, 33]),
    )


def random_offer(line):
    return Offer(
        line,
        counts=rng.choices([1, 2, 6, 12], k=rng.randrange(4)),
        size=rng.choice(["0.1", "2", "400", "4.5-5.5", "80-100"]),
        unit=rng.choice([*SIZES, "oz", ""]),
        drained=rng.choice(["", "", "", "240", "70-90"]),
        cents=rng.choice([1200, 2400, rng.randrange(1, 30_000)]),
    )


def offer_row(item, offer):
    code = "".join(f"{count} x " for count in offer.counts) + offer.size + offer.unit
    code += f" (dr {offer.drained}g)" if offer.drained else ""
    return item.ingredient, f"s{offer.line}", code, money(offer.cents)


def money(cents):
    return f"{cents // 100}.{cents % 100:02}"


def shown(amounts, unit):
    rounded = [int(end * 1000 + Fraction(1, 2)) for end in sorted({min(amounts), max(amounts)})]
    return "-".join(f"{n // 1000}.{n % 1000:03}".rstrip("0").rstrip(".") for n in rounded) + f" {unit}"


def save(name, header, rows):
    with open(name, "w", newline="") as file:
        csv.writer(file).writerows([header, *rows])


def check(arguments, columns, expected_rows, expected_problems):
    ran = subprocess.run([os.environ["PROGRAM"], *arguments], capture_output=True, text=True)
    assert ran.returncode == 1, ran.stderr[-500:]
    for line, expected in zip(ran.stdout.splitlines()[1:], expected_rows, strict=True):
        cells = re.split("  +", line)
        assert (cells if cells[0] == "total" else [cells[i] for i in columns]) == expected, (line, expected)
    assert [line.split(": ")[1] for line in ran.stderr.splitlines()] == expected_problems


def usable_offers(item, offers, unit, problems):
    measured = [(offer, outcomes(item, offer, unit)) for offer in offers]
    problems += [f"offers, line {offer.line}" for offer, amounts in measured if not amounts]
    return [(offer, amounts) for offer, amounts in measured if amounts]


def check_rank(market):
    rows, problems = [], []
    for item, offers in market.items():
        quotes = usable_offers(item, offers, item.unit, problems)
        for offer, amounts in sorted(quotes, key=lambda quote: quote[0].cents / min(quote[1])):
            rows.append([item.ingredient, f"s{offer.line}", shown(amounts, item.unit)])
    check(["rank", "ingredients", "offers"], [0, 2, 5], rows, problems)


def check_order(market):
    needs, rows, problems, unmet, total = [], [], [], [], 0
    for line, (item, offers) in enumerate(market.items(), start=2):
        amount, unit = rng.choice(["12", "4800", "18-21"]), rng.choice(list(SIZES))
        needs.append((item.ingredient, amount + unit))
        choices = []
        for offer, amounts in usable_offers(item, offers, unit, problems):
            cases = math.ceil(max(ends(amount)) / min(amounts))
            choices.append((cases * offer.cents, offer.line, cases, [cases * a for a in amounts]))
        if not choices:
            unmet.append(f"needs, line {line}")
            continue
        cents, offer_line, cases, amounts = min(choices)
        rows.append([f"s{offer_line}", str(cases), shown(amounts, unit), money(cents)])
        total += cents
    save("needs", ["ingredient", "need"], needs)
    rows.append(["total", money(total)])
    check(["order", "ingredients", "offers", "needs"], [2, 4, 5, 6], rows, problems + unmet)


def main(size):
    market = {random_ingredient(n): [random_offer(2 + 10 * n + i) for i in range(10)] for n in range(size)}
    save("ingredients", Ingredient._fields, market)
    rows = [offer_row(item, offer) for item, offers in market.items() for offer in offers]
    save("offers", ["ingredient", "supplier", "pack", "price"], rows)
    check_rank(market)
    check_order(market)


main(int(sys.argv[1]) if len(sys.argv) > 1 else 2000)
