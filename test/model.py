#!/usr/bin/env python3
"""Compares every cell that rank, order and buy print with a plain model, on a large random price list.

The model never parses a code. It makes up each pack's numbers, and writes the code from them.
An argument sets the number of ingredients, which have ten offers each on average.
"""

import csv
import itertools
import math
import os
import random
import re
import subprocess
import sys
from collections import namedtuple
from fractions import Fraction

POUND, GALLON = Fraction("453.59237"), 231 * Fraction("2.54") ** 3
WEIGHTS = {"g": 1, "kg": 1000, "lb": POUND, "wtoz": POUND / 16}
US_VOLUMES = {"gal": GALLON, "qt": GALLON / 4, "pt": GALLON / 8, "floz": GALLON / 128}
VOLUMES = {"ml": 1, "cl": 10, "l": 1000, **US_VOLUMES}
SIZES = {**WEIGHTS, **VOLUMES, "ct": 1, "dz": 12}
WRITTEN_UNITS = [*SIZES, "oz", ""]
SPELLINGS = {
    "g": ["gm", "gram", "grams"],
    "kg": ["kgs", "kilo", "kilos"],
    "lb": ["lbs", "#"],
    "wtoz": ["oz. wt."],
    "l": ["lt", "ltr"],
    "floz": ["fl. oz."],
    "ct": ["ea", "each", "pc", "pcs"],
    "dz": ["doz", "dozen"],
}
FRACTIONS = {Fraction(top, bottom).as_integer_ratio() for bottom in (3, 8) for top in range(1, bottom)}
PER_CASE, UNREADABLE_PERS = ["", "case", "cs"], ["ct", "dz", "box", "100g"]
PORTIONS = {(1, bottom) for bottom in range(2, 17)}
GRADES = "13/15 16/20 21/25 26/30 31/35 31/40 36/40 41/50 51/60 61/70 71/90".split()

Ingredient = namedtuple("Ingredient", "ingredient unit form bare_unit density piece_weight yield_percent")
Measure = namedtuple("Measure", "amount unit")
Pack = namedtuple("Pack", "counts separators size drained")
Offer = namedtuple("Offer", "line supplier pack cents per")  # The cents are for one `per`.
Need = namedtuple("Need", "line measure")
Lot = namedtuple("Lot", "line pack")
# `usable` lists what may be usable in a case, and `paid_for` in one that's billed `case_cents`.
Quote = namedtuple("Quote", "offer case_cents usable paid_for")
rng = random.Random(1)


class Refused(Exception):
    """A row can't be used. This holds some words that the program's message has to have."""


def kind(unit):
    return "weight" if unit in WEIGHTS else "volume" if unit in VOLUMES else "count"


def ends(amount):
    return [Fraction(end) for end in amount.rstrip("g").split("-") if end]


def unit_meant(item, written):
    ounce = {"solid": "wtoz", "liquid": "floz"}.get(item.form)
    unit = {"oz": ounce, "": item.bare_unit}.get(written, written)
    if not unit:
        raise Refused("form is needed" if written else "bare_unit is needed")
    return unit


def settle(item, measure):
    """Returns a measure's kind, and its ends in grams, milliliters or pieces."""
    unit = unit_meant(item, measure.unit)
    amounts = [end * SIZES[unit] for end in ends(measure.amount)]
    if kind(unit) == "count" and any(amount % 1 for amount in amounts):
        raise Refused("pieces isn't a whole number")
    return kind(unit), amounts


def grams_in_one(item, measured):
    grams = {"weight": [1], "volume": ends(item.density), "count": ends(item.piece_weight)}[measured]
    if not grams:
        raise Refused("density" if measured == "volume" else "piece_weight")
    return grams


def convert(item, given, amounts, wanted):
    """Takes amounts of one kind to the wanted unit, for every weight of a piece."""
    if given != kind(wanted):
        into, out_of = grams_in_one(item, given), grams_in_one(item, kind(wanted))
        amounts = [a * b / c for a in amounts for b in into for c in out_of]
    return [amount / SIZES[wanted] for amount in amounts]


def outcomes(item, pack, wanted):
    """Lists a case's usable amount for every mix of extremes."""
    given, amounts = settle(item, pack.size)
    if pack.drained:
        unit = "wtoz" if pack.drained.unit == "oz" else pack.drained.unit
        if unit not in WEIGHTS:
            raise Refused("needs a unit of weight")
        drained = [end * WEIGHTS[unit] for end in ends(pack.drained.amount)]
        if given == "weight" or (given == "volume" and item.density):
            net = [amount * grams_in_one(item, given)[0] for amount in amounts]
            if drained[0] > net[0] or drained[-1] > net[-1]:
                raise Refused("more than the net weight")
        if not given == kind(wanted) == "count":
            given, amounts = "weight", drained
    share = Fraction(item.yield_percent.rstrip("%") or 100) / 100
    return [amount * math.prod(pack.counts) * share for amount in convert(item, given, amounts, wanted)]


def quote_for(item, offer, wanted):
    pack, usable = offer.pack, outcomes(item, offer.pack, wanted)
    if offer.per in PER_CASE:
        return Quote(offer, offer.cents, usable, paid_for=usable)
    billed_unit, bills = unit_meant(item, offer.per), []
    for amount, piece in itertools.product(pack.size.amount.split("-"), item.piece_weight.split("-")):
        food, case = item._replace(piece_weight=piece), pack._replace(size=Measure(amount, pack.size.unit))
        [net] = convert(food, *settle(food, case.size), billed_unit)
        bills.append((net * math.prod(pack.counts) * offer.cents, food, case))
    most = max(bill for bill, *_ in bills)
    paid_for = [amount for bill, food, case in bills if bill == most for amount in outcomes(food, case, wanted)]
    return Quote(offer, math.ceil(most), usable, paid_for)


def may_be_fraction(pack):
    fractions = FRACTIONS | PORTIONS if len(pack.counts) > 1 else FRACTIONS
    return pack.separators[-1:] == ["/"] and (pack.counts[-1], ends(pack.size.amount)[0]) in fractions


def has_part_of_a_pack(pack):
    neighbors = zip(pack.counts, pack.separators, pack.counts[1:])
    return any(mark == "/" and (top, bottom) in FRACTIONS for top, mark, bottom in neighbors)


def is_grade(pack):
    is_in_pieces = pack.size.unit in ("ct", "")
    return pack.separators[-1:] == ["/"] and is_in_pieces and f"{pack.counts[-1]}/{pack.size.amount}" in GRADES


def read_pack(pack):
    if may_be_fraction(pack):
        raise Refused("may be a fraction")
    if is_grade(pack):
        raise Refused("grade")


def read_offer(offer):
    read_pack(offer.pack)
    if offer.per in UNREADABLE_PERS:
        raise Refused("isn't case, cs, or a unit")
    return offer


def read_lot(lot):
    if has_part_of_a_pack(lot.pack):
        raise Refused("fraction, so write the amount, or use an x for nesting")
    read_pack(lot.pack)
    return lot


def unless_refused(rows, work, problems):
    """Returns what `work` makes of each row. A row that it refuses adds a line and a reason instead."""
    results = []
    for row in rows:
        try:
            results.append(work(row))
        except Refused as reason:
            problems.append((row.line, str(reason)))
    return results


def random_ingredient(number):
    return Ingredient(
        f"food{number}",
        unit=rng.choice(list(SIZES)),
        form=rng.choice(["", "solid", "liquid"]),
        bare_unit=rng.choice(["", "g", "ml", "ct", "lb"]),
        density=rng.choice(["", "0.91", "1.42"]),
        piece_weight=rng.choice(["", "50g", "100-125g"]),
        yield_percent=rng.choice(["", "100", "80", "33", "62.5", "1.5", "0.8%"]),
    )


def random_pack():
    depth = rng.randrange(4)
    drained_unit = rng.choice([*WEIGHTS, "g", "oz", rng.choice(WRITTEN_UNITS)])
    drained = Measure(rng.choice(["240", "70-90", "2", "0.05-4.5"]), drained_unit)
    amount = rng.choice(["0.1", "2", "3", "4", "5", "8", "17", "20", "400", "2-3", "4.5-5.5", "20-25", "80-100"])
    return Pack(
        counts=rng.choices([1, 2, 3, 6, 12, 16], k=depth),
        separators=rng.choices("///xX×*", k=depth),
        size=Measure(amount, rng.choice(WRITTEN_UNITS)),
        drained=rng.choice([None, None, None, drained, drained]),
    )


def random_offer(line, has_per):
    pers = [*PER_CASE * 2, *WEIGHTS, *VOLUMES, "oz", *UNREADABLE_PERS] if has_per else [""]
    return Offer(
        line,
        supplier=in_any_case(f"dépôt {rng.randrange(40)}"),
        pack=random_pack(),
        cents=rng.choice([1200, 2400, rng.randrange(1, 30_000)]),
        per=rng.choice(pers),
    )


def in_any_case(text):
    return rng.choice([text, text.upper()])


def any_spelling(unit):
    return rng.choice([unit, *SPELLINGS.get(unit, [])])


def typed_measure(measure):
    spelling = any_spelling(measure.unit)
    return measure.amount + rng.choice(["", " "]) + in_any_case(spelling)


def typed_code(pack):
    gap = rng.choice(["", " "])
    code = "".join(f"{count}{gap}{mark}{gap}" for count, mark in zip(pack.counts, pack.separators))
    code += typed_measure(pack.size)
    if pack.drained:
        code += f"{gap}({in_any_case(rng.choice(['dr', 'drained']))}{gap}{typed_measure(pack.drained)})"
    return code


def house_code(pack):
    nesting = "/".join(map(str, pack.counts)) + "x" if pack.counts else ""
    return nesting + "".join(pack.size) + (f" (dr {''.join(pack.drained)})" if pack.drained else "")


def rounded(number, places):
    while number * 10**places < 100:
        places += 1
    whole, part = divmod(int(number * 10**places + Fraction(1, 2)), 10**places)
    return f"{whole}.{part:0{places}}"


def money(cents):
    return f"{cents // 100}.{cents % 100:02}"


def extremes(numbers):
    return sorted({min(numbers), max(numbers)})


def shown(amounts, unit):
    return "-".join(rounded(end, 3).rstrip("0").rstrip(".") for end in extremes(amounts)) + f" {unit}"


def usable_price(quote, unit):
    prices = [Fraction(quote.case_cents, 100) / amount for amount in quote.paid_for]
    return "-".join(rounded(end, 4) for end in extremes(prices)) + f"/{unit}"


def save(name, header, rows):
    with open(name, "w", newline="", encoding="utf-8") as file:
        csv.writer(file).writerows([header, *rows])


def check(arguments, expected_rows, left_out, unmet=(), uncounted=()):
    """The last three hold the line and the reason of each offer, need and stock to be reported."""
    ran = subprocess.run([os.environ["PROGRAM"], *arguments], capture_output=True, encoding="utf-8")
    assert ran.returncode == 1, ran.stderr[-500:]
    for line, expected in zip(ran.stdout.splitlines()[1:], expected_rows, strict=True):
        assert re.split("  +", line) == expected, (line, expected)

    problems = [("offers", *p) for p in sorted(set(left_out))] + [("needs", *p) for p in unmet]
    problems += [("stock", *p) for p in uncounted]
    for message, (sheet, line, reason) in zip(ran.stderr.splitlines(), problems, strict=True):
        assert message.startswith(f"packs: {sheet}, line {line}: "), (message, sheet, line)
        assert reason in message, (message, reason)


def quotes_for(item, offers, unit, offer_problems):
    return unless_refused(offers, lambda offer: quote_for(item, offer, unit), offer_problems)


def check_rank(market, unread, options, key):
    rows, left_out = [], list(unread)
    for item, offers in market.items():
        for rank, quote in enumerate(sorted(quotes_for(item, offers, item.unit, left_out), key=key), start=1):
            sold = [f"s{quote.offer.line}", house_code(quote.offer.pack), money(quote.case_cents)]
            usable = [shown(quote.usable, item.unit), usable_price(quote, item.unit)]
            rows.append([item.ingredient, str(rank), *sold, *usable])
    check(["rank", "ingredients", "offers", *options], rows, left_out)


def unit_of_need(item, need):
    if not need.measure.unit:
        raise Refused("there's no unit")
    settle(item, need.measure)  # This refuses part of a piece.
    return unit_meant(item, need.measure.unit)


def best_order(item, offers, need, left_out):
    """Returns the cost of covering a need, and its row of the output."""
    unit, needed = unit_of_need(item, need), ends(need.measure.amount)
    quotes = quotes_for(item, offers, unit, left_out)
    choices = [(quote, math.ceil(max(needed) / min(quote.usable))) for quote in quotes]
    if not choices:
        raise Refused(f"no offer of {item.ingredient} can be used")
    quote, cases = min(choices, key=lambda choice: (choice[0].case_cents * choice[1], choice[0].offer.line))
    cents, amounts = cases * quote.case_cents, [cases * amount for amount in quote.usable]
    bought = [f"s{quote.offer.line}", house_code(quote.offer.pack), str(cases), shown(amounts, unit), money(cents)]
    return cents, [item.ingredient, shown(needed, unit), *bought]


def check_order(market, unread):
    needs, rows, left_out, unmet, total = [], [], list(unread), [], 0
    for item in rng.sample(list(market), len(market)):
        unit = rng.choice(WRITTEN_UNITS)
        for amount in rng.choices(["12", "4800", "18-21", "2.5"], k=rng.choice([1, 1, 2])):
            need = Need(len(needs) + 2, Measure(amount, unit))
            needs.append((in_any_case(item.ingredient), typed_measure(need.measure)))
            try:
                cents, row = best_order(item, market[item], need, left_out)
            except Refused as reason:
                unmet.append((need.line, str(reason)))
                continue
            rows.append(row)
            total += cents
    save("needs", ["ingredient", "need"], needs)
    rows.append(["total", money(total)])
    check(["order", "ingredients", "offers", "needs"], rows, left_out, unmet)


def added_up(rows):
    """Returns both ends of a sum, given the amounts that each row may turn out to be."""
    return [sum(map(min, rows)), sum(map(max, rows))]


def usable_needs(item, needs, unmet):
    """Returns the unit that an ingredient is measured in, and each usable row's amounts by its line."""
    readable = unless_refused(needs, lambda need: (need, unit_of_need(item, need)), unmet)
    unit = readable[0][1] if len({kind(unit) for _, unit in readable}) == 1 else item.unit

    def converted(need):
        return need.line, convert(item, *settle(item, need.measure), unit)

    return unit, dict(unless_refused([need for need, _ in readable], converted, unmet))


def best_mix(quotes, shortfall):
    """Returns the cases to buy of each quote."""
    least = [min(quote.usable) for quote in quotes]
    ways = [{only: math.ceil(shortfall / least[only])} for only in range(len(quotes))]
    for few, many in itertools.permutations(range(len(quotes)), 2):
        for cases in range(1, 21):
            ways.append({few: cases, many: max(1, math.ceil((shortfall - cases * least[few]) / least[many]))})

    def preference(way):
        cents = sum(cases * quotes[index].case_cents for index, cases in way.items())
        return cents, len(way), [-way.get(index, 0) for index in range(len(quotes))]

    return [(quotes[index], cases) for index, cases in min(ways, key=preference).items()]


def supplier_rows(bought):
    by_supplier, rows = {}, ["supplier ingredient pack cases price cost".split()]
    for quote, item, cases in sorted(bought, key=lambda purchase: purchase[0].offer.line):
        by_supplier.setdefault(quote.offer.supplier.casefold(), []).append((quote, item, cases))
    for lines in by_supplier.values():
        for quote, item, cases in lines:
            costs = [money(quote.case_cents), money(cases * quote.case_cents)]
            rows.append([quote.offer.supplier, item.ingredient, house_code(quote.offer.pack), str(cases), *costs])
        rows.append([lines[0][0].offer.supplier, "subtotal", money(sum(n * quote.case_cents for quote, _, n in lines))])
    return [*rows, ["total", money(sum(cases * quote.case_cents for quote, _, cases in bought))]]


def random_needs(items):
    needs, rows = {item: [] for item in items}, []
    for line, item in enumerate(rng.choices(items, k=2 * len(items)), start=2):
        amount = rng.choice(["12", "4800", "18-21", "2.5", "0.5-300", "9000000000000"])
        need = Need(line, Measure(amount, rng.choice(WRITTEN_UNITS)))
        needs[item].append(need)
        rows.append((in_any_case(item.ingredient), typed_measure(need.measure)))
    save("needs", ["ingredient", "need"], rows)
    return needs


def random_stock(items, uncounted):
    stock, rows = {item: [] for item in items}, []
    for line, item in enumerate(rng.choices(items, k=2 * len(items)), start=2):
        lot, zero = Lot(line, random_pack()), rng.choice(["", "0", typed_measure(Measure("0.0", "kg"))])
        is_none = rng.random() < 0.2
        rows.append((in_any_case(item.ingredient), zero if is_none else typed_code(lot.pack)))
        if not is_none:
            stock[item] += unless_refused([lot], read_lot, uncounted)
    save("stock", ["ingredient", "have"], rows)
    return stock


def check_buy(market, unread):
    left_out, unmet, uncounted, rows, bought = list(unread), [], [], {}, []
    needs, stock = random_needs(list(market)), random_stock(list(market), uncounted)
    for item, offers in market.items():
        unit, usable = usable_needs(item, needs[item], unmet)
        if not usable:
            continue
        needed = added_up(usable.values())
        held = added_up(unless_refused(stock[item], lambda lot: outcomes(item, lot.pack, unit), uncounted))
        mix = []
        if needed[1] > held[0]:
            quotes = quotes_for(item, offers, unit, left_out)
            if not quotes:
                unmet += [(line, f"no offer of {item.ingredient} can be used") for line in usable]
                continue
            mix = best_mix(quotes, needed[1] - held[0])
        bought += [(quote, item, cases) for quote, cases in mix]
        coming = added_up([[cases * amount for amount in quote.usable] for quote, cases in mix])
        cells = [shown(amounts, unit) if any(amounts) else "-" for amounts in (needed, held, coming)]
        rows[min(usable)] = [item.ingredient, *cells]
    tables = [*(rows[line] for line in sorted(rows)), [""], *supplier_rows(bought)]
    arguments = ["buy", "ingredients", "offers", "needs", "--stock", "stock"]
    check(arguments, tables, left_out, sorted(unmet), sorted(uncounted))


def main(size, has_per):
    columns = ["ingredient", "supplier", "pack", "price"] + (["per"] if has_per else [])
    items = [random_ingredient(number) for number in range(size)]
    market, rows, shared_rows, unread = {item: [] for item in items}, [], [], []
    for line, item in enumerate(rng.choices(items, k=10 * size), start=2):
        offer = random_offer(line, has_per)
        per_cell = [in_any_case(any_spelling(offer.per))] if has_per else []
        rows.append((in_any_case(item.ingredient), f"s{line}", typed_code(offer.pack), money(offer.cents), *per_cell))
        shared_rows.append((rows[-1][0], offer.supplier, *rows[-1][2:]))
        market[item] += unless_refused([offer], read_offer, unread)
    save("ingredients", Ingredient._fields, items)
    save("offers", columns, rows)
    check_rank(market, unread, [], key=lambda quote: quote.case_cents / min(quote.paid_for))
    check_rank(market, unread, ["--by", "quantity"], key=lambda quote: -min(quote.usable))
    check_order(market, unread)

    # Until now each offer had a supplier of its own, which tells ties apart. buy needs some shared.
    save("offers", columns, shared_rows)
    check_buy(market, unread)


for has_per in (False, True):
    main(int(sys.argv[1]) if len(sys.argv) > 1 else 2000, has_per)
