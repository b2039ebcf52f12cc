#!/usr/bin/env python3
"""Compares every cell that rank, order and buy print with a plain model, on a large random price list.

The model never parses a code. It makes up each pack's numbers, and writes the code from them.
An argument sets the number of ingredients, which have ten offers each on average.
"""

import csv
import itertools
import math
import os
import random
import re
import subprocess
import sys
from collections import namedtuple
from fractions import Fraction

POUND, GALLON = Fraction("453.59237"), 231 * Fraction("2.54") ** 3
WEIGHTS = {"g": 1, "kg": 1000, "lb": POUND, "wtoz": POUND / 16}
US_VOLUMES = {"gal": GALLON, "qt": GALLON / 4, "pt": GALLON / 8, "floz": GALLON / 128}
VOLUMES = {"ml": 1, "cl": 10, "l": 1000, **US_VOLUMES}
SIZES = {**WEIGHTS, **VOLUMES, "ct": 1, "dz": 12}
WRITTEN_UNITS = [*SIZES, "oz", ""]
SPELLINGS = {
    "g": ["gm", "gram", "grams"],
    "kg": ["kgs", "kilo", "kilos"],
    "lb": ["lbs", "#"],
    "wtoz": ["oz. wt."],
    "l": ["lt", "ltr"],
    "floz": ["fl. oz."],
    "ct": ["ea", "each", "pc", "pcs"],
    "dz": ["doz", "dozen"],
}
FRACTIONS = {Fraction(top, bottom).as_integer_ratio() for bottom in (3, 8) for top in range(1, bottom)}
PER_CASE, UNREADABLE_PERS = ["", "case", "cs"], ["ct", "dz", "box", "100g"]
PORTIONS = {(1, bottom) for bottom in range(2, 17)}
GRADES = "13/15 16/20 21/25 26/30 31/35 31/40 36/40 41/50 51/60 61/70 71/90".split()

Ingredient = namedtuple("Ingredient", "ingredient unit form bare_unit density piece_weight yield_percent")
Measure = namedtuple("Measure", "amount unit")
Offer = namedtuple("Offer", "line supplier counts separators size drained cents per paid_for", defaults=["", None])
rng = random.Random(1)


class Refused(Exception):
    """A row can't be used. This holds some words that the program's message has to have."""


def kind(unit):
    return "weight" if unit in WEIGHTS else "volume" if unit in VOLUMES else "count"


def ends(amount):
    return [Fraction(end) for end in amount.rstrip("g").split("-") if end]


def settle(item, measure):
    """Returns a measure's kind, and its ends in grams, milliliters or pieces."""
    ounce = {"solid": "wtoz", "liquid": "floz"}.get(item.form)
    unit = {"oz": ounce, "": item.bare_unit}.get(measure.unit, measure.unit)
    if not unit:
        raise Refused("form is needed" if measure.unit else "bare_unit is needed")
    amounts = [end * SIZES[unit] for end in ends(measure.amount)]
    if kind(unit) == "count" and any(amount % 1 for amount in amounts):
        raise Refused("pieces isn't a whole number")
    return kind(unit), amounts


def grams_in_one(item, measured):
    grams = {"weight": [1], "volume": ends(item.density), "count": ends(item.piece_weight)}[measured]
    if not grams:
        raise Refused("density" if measured == "volume" else "piece_weight")
    return grams


def outcomes(item, offer, wanted):
    """Lists a case's usable amount for every mix of extremes."""
    given, amounts = settle(item, offer.size)
    if offer.drained:
        unit = "wtoz" if offer.drained.unit == "oz" else offer.drained.unit
        if unit not in WEIGHTS:
            raise Refused("needs a unit of weight")
        drained = [end * WEIGHTS[unit] for end in ends(offer.drained.amount)]
        if given == "weight" or (given == "volume" and item.density):
            net = [amount * grams_in_one(item, given)[0] for amount in amounts]
            if drained[0] > net[0] or drained[-1] > net[-1]:
                raise Refused("more than the net weight")
        if not given == kind(wanted) == "count":
            given, amounts = "weight", drained
    if given != kind(wanted):
        into, out_of = grams_in_one(item, given), grams_in_one(item, kind(wanted))
        amounts = [a * b / c for a in amounts for b in into for c in out_of]
    share = Fraction(item.yield_percent.rstrip("%") or 100) / 100
    return [a * math.prod(offer.counts) * share / SIZES[wanted] for a in amounts]


def priced(item, offer, wanted):
    """Returns the offer with its case's price, and what may be usable in a case that's billed that."""
    if offer.per in PER_CASE:
        return offer._replace(paid_for=outcomes(item, offer, wanted))
    unit, bills = unit_of_need(item, Measure("1", offer.per)), []
    for amount, piece in itertools.product(offer.size.amount.split("-"), item.piece_weight.split("-")):
        food, case = item._replace(piece_weight=piece), offer._replace(size=Measure(amount, offer.size.unit))
        [net] = outcomes(food._replace(yield_percent=""), case._replace(drained=None), unit)
        bills.append((net * offer.cents, food, case))
    most = max(bill for bill, *_ in bills)
    paid_for = [usable for bill, food, case in bills if bill == most for usable in outcomes(food, case, wanted)]
    return offer._replace(cents=math.ceil(most), paid_for=paid_for)


def may_be_fraction(offer):
    fractions = FRACTIONS | PORTIONS if len(offer.counts) > 1 else FRACTIONS
    return offer.separators[-1:] == ["/"] and (offer.counts[-1], ends(offer.size.amount)[0]) in fractions


def has_part_of_a_pack(lot):
    neighbors = zip(lot.counts, lot.separators, lot.counts[1:])
    return any(mark == "/" and (top, bottom) in FRACTIONS for top, mark, bottom in neighbors)


def is_grade(offer):
    is_in_pieces = offer.size.unit in ("ct", "")
    return offer.separators[-1:] == ["/"] and is_in_pieces and f"{offer.counts[-1]}/{offer.size.amount}" in GRADES


def random_ingredient(number):
    return Ingredient(
        f"food{number}",
        unit=rng.choice(list(SIZES)),
        form=rng.choice(["", "solid", "liquid"]),
        bare_unit=rng.choice(["", "g", "ml", "ct", "lb"]),
        density=rng.choice(["", "0.91", "1.42"]),
        piece_weight=rng.choice(["", "50g", "100-125g"]),
        yield_percent=rng.choice(["", "100", "80", "33", "62.5", "1.5", "0.8%"]),
    )


def random_offer(line):
    depth = rng.randrange(4)
    drained_unit = rng.choice([*WEIGHTS, "g", "oz", rng.choice(WRITTEN_UNITS)])
    drained = Measure(rng.choice(["240", "70-90", "2", "0.05-4.5"]), drained_unit)
    amount = rng.choice(["0.1", "2", "3", "4", "5", "8", "17", "20", "400", "2-3", "4.5-5.5", "20-25", "80-100"])
    return Offer(
        line,
        supplier=in_any_case(f"dépôt {rng.randrange(40)}"),
        counts=rng.choices([1, 2, 3, 6, 12, 16], k=depth),
        separators=rng.choices("///xX×*", k=depth),
        size=Measure(amount, rng.choice(WRITTEN_UNITS)),
        drained=rng.choice([None, None, None, drained, drained]),
        cents=rng.choice([1200, 2400, rng.randrange(1, 30_000)]),
    )


def in_any_case(text):
    return rng.choice([text, text.upper()])


def any_spelling(unit):
    return rng.choice([unit, *SPELLINGS.get(unit, [])])


def typed_measure(measure):
    spelling = any_spelling(measure.unit)
    return measure.amount + rng.choice(["", " "]) + in_any_case(spelling)


def typed_code(offer):
    gap = rng.choice(["", " "])
    code = "".join(f"{count}{gap}{mark}{gap}" for count, mark in zip(offer.counts, offer.separators))
    code += typed_measure(offer.size)
    if offer.drained:
        code += f"{gap}({in_any_case(rng.choice(['dr', 'drained']))}{gap}{typed_measure(offer.drained)})"
    return code


def house_code(offer):
    nesting = "/".join(map(str, offer.counts)) + "x" if offer.counts else ""
    return nesting + "".join(offer.size) + (f" (dr {''.join(offer.drained)})" if offer.drained else "")


def rounded(number, places):
    while number * 10**places < 100:
        places += 1
    whole, part = divmod(int(number * 10**places + Fraction(1, 2)), 10**places)
    return f"{whole}.{part:0{places}}"


def money(cents):
    return f"{cents // 100}.{cents % 100:02}"


def extremes(numbers):
    return sorted({min(numbers), max(numbers)})


def shown(amounts, unit):
    return "-".join(rounded(end, 3).rstrip("0").rstrip(".") for end in extremes(amounts)) + f" {unit}"


def usable_price(offer, unit):
    prices = [Fraction(offer.cents, 100) / amount for amount in offer.paid_for]
    return "-".join(rounded(end, 4) for end in extremes(prices)) + f"/{unit}"


def save(name, header, rows):
    with open(name, "w", newline="", encoding="utf-8") as file:
        csv.writer(file).writerows([header, *rows])


def check(arguments, expected_rows, left_out, unmet=(), uncounted=()):
    """The last three hold the line and the reason of each offer, need and stock to be reported."""
    ran = subprocess.run([os.environ["PROGRAM"], *arguments], capture_output=True, encoding="utf-8")
    assert ran.returncode == 1, ran.stderr[-500:]
    for line, expected in zip(ran.stdout.splitlines()[1:], expected_rows, strict=True):
        assert re.split("  +", line) == expected, (line, expected)

    problems = [("offers", *p) for p in sorted(set(left_out))] + [("needs", *p) for p in unmet]
    problems += [("stock", *p) for p in uncounted]
    for message, (sheet, line, reason) in zip(ran.stderr.splitlines(), problems, strict=True):
        assert message.startswith(f"packs: {sheet}, line {line}: "), (message, sheet, line)
        assert reason in message, (message, reason)


def usable_offers(item, offers, unit, left_out):
    quotes = []
    for offer in offers:
        try:
            amounts = outcomes(item, offer, unit)
            quotes.append((priced(item, offer, unit), amounts))
        except Refused as reason:
            left_out.append((offer.line, str(reason)))
    return quotes


def check_rank(market, unread, options, key):
    rows, left_out = [], list(unread)
    for item, offers in market.items():
        quotes = usable_offers(item, offers, item.unit, left_out)
        for rank, (offer, amounts) in enumerate(sorted(quotes, key=lambda quote: key(*quote)), start=1):
            sold = [f"s{offer.line}", house_code(offer), money(offer.cents)]
            usable = [shown(amounts, item.unit), usable_price(offer, item.unit)]
            rows.append([item.ingredient, str(rank), *sold, *usable])
    check(["rank", "ingredients", "offers", *options], rows, left_out)


def unit_of_need(item, need):
    if not need.unit:
        raise Refused("there's no unit")
    measured, _ = settle(item, need)
    return {"weight": "wtoz", "volume": "floz"}[measured] if need.unit == "oz" else need.unit


def best_order(item, offers, need, left_out):
    """Returns the cost of covering a need, and its row of the output."""
    unit = unit_of_need(item, need)
    choices = []
    for offer, amounts in usable_offers(item, offers, unit, left_out):
        cases = math.ceil(max(ends(need.amount)) / min(amounts))
        choices.append((cases * offer.cents, offer.line, offer, cases, [cases * a for a in amounts]))
    if not choices:
        raise Refused(f"no offer of {item.ingredient} can be used")
    cents, line, offer, cases, amounts = min(choices)
    bought = [f"s{line}", house_code(offer), str(cases), shown(amounts, unit), money(cents)]
    return cents, [item.ingredient, shown(ends(need.amount), unit), *bought]


def check_order(market, unread):
    needs, rows, left_out, unmet, total = [], [], list(unread), [], 0
    for item in rng.sample(list(market), len(market)):
        unit = rng.choice(WRITTEN_UNITS)
        for amount in rng.choices(["12", "4800", "18-21", "2.5"], k=rng.choice([1, 1, 2])):
            need = Measure(amount, unit)
            needs.append((in_any_case(item.ingredient), typed_measure(need)))
            try:
                cents, row = best_order(item, market[item], need, left_out)
            except Refused as reason:
                unmet.append((len(needs) + 1, str(reason)))
                continue
            rows.append(row)
            total += cents
    save("needs", ["ingredient", "need"], needs)
    rows.append(["total", money(total)])
    check(["order", "ingredients", "offers", "needs"], rows, left_out, unmet)


def added_up(rows):
    """Returns both ends of a sum, given the amounts that each row may turn out to be."""
    return [sum(map(min, rows)), sum(map(max, rows))]


def usable_needs(item, needs, unmet):
    """Returns the unit that an ingredient is measured in, and each usable row's amounts by its line."""
    readable = []
    for line, need in needs:
        try:
            readable.append((line, need, unit_of_need(item, need)))
        except Refused as reason:
            unmet.append((line, str(reason)))
    unit = readable[0][2] if len({kind(unit) for *_, unit in readable}) == 1 else item.unit
    untrimmed, usable = item._replace(yield_percent=""), {}
    for line, need, _ in readable:
        try:
            usable[line] = outcomes(untrimmed, Offer(line, "", [], [], need, None, 0), unit)
        except Refused as reason:
            unmet.append((line, str(reason)))
    return unit, usable


def best_mix(quotes, shortfall):
    """Returns the cases to buy of each quote."""
    least = [min(amounts) for _, amounts in quotes]
    ways = [{only: math.ceil(shortfall / least[only])} for only in range(len(quotes))]
    for few, many in itertools.permutations(range(len(quotes)), 2):
        for cases in range(1, 21):
            ways.append({few: cases, many: max(1, math.ceil((shortfall - cases * least[few]) / least[many]))})

    def preference(way):
        cents = sum(cases * quotes[index][0].cents for index, cases in way.items())
        return cents, len(way), [-way.get(index, 0) for index in range(len(quotes))]

    return [(*quotes[index], cases) for index, cases in min(ways, key=preference).items()]


def supplier_rows(bought):
    by_supplier, rows = {}, ["supplier ingredient pack cases price cost".split()]
    for offer, item, cases in sorted(bought):
        by_supplier.setdefault(offer.supplier.casefold(), []).append((offer, item, cases))
    for lines in by_supplier.values():
        for offer, item, cases in lines:
            costs = [money(offer.cents), money(cases * offer.cents)]
            rows.append([offer.supplier, item.ingredient, house_code(offer), str(cases), *costs])
        rows.append([lines[0][0].supplier, "subtotal", money(sum(n * offer.cents for offer, _, n in lines))])
    return [*rows, ["total", money(sum(cases * offer.cents for offer, _, cases in bought))]]


def random_needs(items):
    needs, rows = {item: [] for item in items}, []
    for line, item in enumerate(rng.choices(items, k=2 * len(items)), start=2):
        amount = rng.choice(["12", "4800", "18-21", "2.5", "0.5-300", "9000000000000"])
        need = Measure(amount, rng.choice(WRITTEN_UNITS))
        needs[item].append((line, need))
        rows.append((in_any_case(item.ingredient), typed_measure(need)))
    save("needs", ["ingredient", "need"], rows)
    return needs


def random_stock(items, uncounted):
    stock, rows = {item: [] for item in items}, []
    for line, item in enumerate(rng.choices(items, k=2 * len(items)), start=2):
        lot, zero = random_offer(line), rng.choice(["", "0", typed_measure(Measure("0.0", "kg"))])
        is_none = rng.random() < 0.2
        rows.append((in_any_case(item.ingredient), zero if is_none else typed_code(lot)))
        if is_none:
            continue
        if has_part_of_a_pack(lot):
            uncounted.append((line, "fraction, so write the amount, or use an x for nesting"))
        else:
            file_pack(lot, stock[item], uncounted)
    save("stock", ["ingredient", "have"], rows)
    return stock


def check_buy(market, unread):
    left_out, unmet, uncounted, rows, bought = list(unread), [], [], {}, []
    needs, stock = random_needs(list(market)), random_stock(list(market), uncounted)
    for item, offers in market.items():
        unit, usable = usable_needs(item, needs[item], unmet)
        if not usable:
            continue
        needed = added_up(usable.values())
        held = added_up([amounts for _, amounts in usable_offers(item, stock[item], unit, uncounted)])
        mix = []
        if needed[1] > held[0]:
            quotes = usable_offers(item, offers, unit, left_out)
            if not quotes:
                unmet += [(line, f"no offer of {item.ingredient} can be used") for line in usable]
                continue
            mix = best_mix(quotes, needed[1] - held[0])
        bought += [(offer, item, cases) for offer, _, cases in mix]
        coming = added_up([[cases * amount for amount in amounts] for _, amounts, cases in mix])
        cells = [shown(amounts, unit) if any(amounts) else "-" for amounts in (needed, held, coming)]
        rows[min(usable)] = [item.ingredient, *cells]
    tables = [*(rows[line] for line in sorted(rows)), [""], *supplier_rows(bought)]
    arguments = ["buy", "ingredients", "offers", "needs", "--stock", "stock"]
    check(arguments, tables, left_out, sorted(unmet), sorted(uncounted))


def file_pack(offer, readable, unread):
    if may_be_fraction(offer):
        unread.append((offer.line, "may be a fraction"))
    elif is_grade(offer):
        unread.append((offer.line, "grade"))
    elif offer.per in UNREADABLE_PERS:
        unread.append((offer.line, "isn't case, cs, or a unit"))
    else:
        readable.append(offer)


def main(size, has_per):
    columns = ["ingredient", "supplier", "pack", "price"] + (["per"] if has_per else [])
    items = [random_ingredient(number) for number in range(size)]
    market, rows, shared_rows, unread = {item: [] for item in items}, [], [], []
    for line, item in enumerate(rng.choices(items, k=10 * size), start=2):
        offer, per_cell = random_offer(line), []
        if has_per:
            offer = offer._replace(per=rng.choice([*PER_CASE * 2, *WEIGHTS, *VOLUMES, "oz", *UNREADABLE_PERS]))
            per_cell = [in_any_case(any_spelling(offer.per))]
        rows.append((in_any_case(item.ingredient), f"s{line}", typed_code(offer), money(offer.cents), *per_cell))
        shared_rows.append((rows[-1][0], offer.supplier, *rows[-1][2:]))
        file_pack(offer, market[item], unread)
    save("ingredients", Ingredient._fields, items)
    save("offers", columns, rows)
    check_rank(market, unread, [], key=lambda offer, _: offer.cents / min(offer.paid_for))
    check_rank(market, unread, ["--by", "quantity"], key=lambda _, amounts: -min(amounts))
    check_order(market, unread)

    # Until now each offer had a supplier of its own, which tells ties apart. buy needs some shared.
    save("offers", columns, shared_rows)
    check_buy(market, unread)


for has_per in (False, True):
    main(int(sys.argv[1]) if len(sys.argv) > 1 else 2000, has_per)
