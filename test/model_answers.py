"""Works out what each command should print, for model.py. It shares nothing with the program."""

import itertools
import math
from collections import defaultdict, namedtuple
from fractions import Fraction

from model_shapes import PER_CASE, SIZES, UNREADABLE_PERS, VOLUMES, WEIGHTS, Measure

FRACTIONS = {Fraction(top, bottom).as_integer_ratio() for bottom in (3, 8) for top in range(1, bottom)}
PORTIONS = {(1, bottom) for bottom in range(2, 17)}
GRADES = "13/15 16/20 21/25 26/30 31/35 31/40 36/40 41/50 51/60 61/70 71/90".split()

# `usable` lists what may be usable in a case, and `paid_for` in one that's billed `case_cents`.
Quote = namedtuple("Quote", "offer case_cents usable paid_for")

# `rows` are the cells below the first line of headings, and a problem is a line with its reason.
Answer = namedtuple("Answer", "rows offer_problems need_problems stock_problems", defaults=[(), ()])


class Refused(Exception):
    """A row can't be used. This holds some words that the program's message has to have."""


def kind(unit):
    return "weight" if unit in WEIGHTS else "volume" if unit in VOLUMES else "count"


def ends(amount):
    return [Fraction(end) for end in amount.rstrip("g").split("-") if end]


def unit_meant(item, written):
    ounce = {"solid": "wtoz", "liquid": "floz"}.get(item.form)
    unit = {"oz": ounce, "": item.bare_unit}.get(written, written)
    if not unit:
        raise Refused("form is needed" if written else "bare_unit is needed")
    return unit


def settle(item, measure):
    """Returns a measure's kind, and its ends in grams, milliliters or pieces."""
    unit = unit_meant(item, measure.unit)
    amounts = [end * SIZES[unit] for end in ends(measure.amount)]
    if kind(unit) == "count" and any(amount % 1 for amount in amounts):
        raise Refused("pieces isn't a whole number")
    return kind(unit), amounts


def grams_in_one(item, measured):
    grams = {"weight": [1], "volume": ends(item.density), "count": ends(item.piece_weight)}[measured]
    if not grams:
        raise Refused("density" if measured == "volume" else "piece_weight")
    return grams


def convert(item, given, amounts, wanted):
    """Takes amounts of one kind to the wanted unit, for every weight of a piece."""
    if given != kind(wanted):
        into, out_of = grams_in_one(item, given), grams_in_one(item, kind(wanted))
        amounts = [a * b / c for a in amounts for b in into for c in out_of]
    return [amount / SIZES[wanted] for amount in amounts]


def outcomes(item, pack, wanted):
    """Lists a case's usable amount for every mix of extremes."""
    given, amounts = settle(item, pack.size)
    if pack.drained:
        unit = "wtoz" if pack.drained.unit == "oz" else pack.drained.unit
        if unit not in WEIGHTS:
            raise Refused("needs a unit of weight")
        drained = [end * WEIGHTS[unit] for end in ends(pack.drained.amount)]
        if given == "weight" or (given == "volume" and item.density):
            net = [amount * grams_in_one(item, given)[0] for amount in amounts]
            if drained[0] > net[0] or drained[-1] > net[-1]:
                raise Refused("more than the net weight")
        if not given == kind(wanted) == "count":
            given, amounts = "weight", drained
    share = Fraction(item.yield_percent.rstrip("%") or 100) / 100
    return [amount * math.prod(pack.counts) * share for amount in convert(item, given, amounts, wanted)]


def quote_for(item, offer, wanted):
    pack, usable = offer.pack, outcomes(item, offer.pack, wanted)
    if offer.per in PER_CASE:
        return Quote(offer, offer.cents, usable, paid_for=usable)
    billed_unit, bills = unit_meant(item, offer.per), []
    for amount, piece in itertools.product(pack.size.amount.split("-"), item.piece_weight.split("-")):
        food, case = item._replace(piece_weight=piece), pack._replace(size=Measure(amount, pack.size.unit))
        [net] = convert(food, *settle(food, case.size), billed_unit)
        bills.append((net * math.prod(pack.counts) * offer.cents, food, case))
    most = max(bill for bill, *_ in bills)
    paid_for = [amount for bill, food, case in bills if bill == most for amount in outcomes(food, case, wanted)]
    return Quote(offer, math.ceil(most), usable, paid_for)


def may_be_fraction(pack):
    fractions = FRACTIONS | PORTIONS if len(pack.counts) > 1 else FRACTIONS
    return pack.separators[-1:] == ["/"] and (pack.counts[-1], ends(pack.size.amount)[0]) in fractions


def has_part_of_a_pack(pack):
    neighbors = zip(pack.counts, pack.separators, pack.counts[1:])
    return any(mark == "/" and (top, bottom) in FRACTIONS for top, mark, bottom in neighbors)


def is_grade(pack):
    is_in_pieces = pack.size.unit in ("ct", "")
    return pack.separators[-1:] == ["/"] and is_in_pieces and f"{pack.counts[-1]}/{pack.size.amount}" in GRADES


def read_pack(pack):
    if may_be_fraction(pack):
        raise Refused("may be a fraction")
    if is_grade(pack):
        raise Refused("grade")


def read_offer(offer):
    read_pack(offer.pack)
    if offer.per in UNREADABLE_PERS:
        raise Refused("isn't case, cs, or a unit")
    return offer


def read_lot(lot):
    if has_part_of_a_pack(lot.pack):
        raise Refused("fraction, so write the amount, or use an x for nesting")
    read_pack(lot.pack)
    return lot


def unless_refused(rows, work, problems):
    """Returns what `work` makes of each row. A row that it refuses adds a line and a reason instead."""
    results = []
    for row in rows:
        try:
            results.append(work(row))
        except Refused as reason:
            problems.append((row.line, str(reason)))
    return results


def by_item(rows):
    grouped = defaultdict(list)
    for row in rows:
        grouped[row.item].append(row)
    return grouped


def quotes_for(item, offers, unit, offer_problems):
    return unless_refused(offers, lambda offer: quote_for(item, offer, unit), offer_problems)


def house_code(pack):
    nesting = "/".join(map(str, pack.counts)) + "x" if pack.counts else ""
    return nesting + "".join(pack.size) + (f" (dr {''.join(pack.drained)})" if pack.drained else "")


def rounded(number, places):
    while number * 10**places < 100:
        places += 1
    whole, part = divmod(int(number * 10**places + Fraction(1, 2)), 10**places)
    return f"{whole}.{part:0{places}}"


def money(cents):
    return f"{cents // 100}.{cents % 100:02}"


def extremes(numbers):
    return sorted({min(numbers), max(numbers)})


def shown(amounts, unit):
    return "-".join(rounded(end, 3).rstrip("0").rstrip(".") for end in extremes(amounts)) + f" {unit}"


def usable_price(quote, unit):
    prices = [Fraction(quote.case_cents, 100) / amount for amount in quote.paid_for]
    return "-".join(rounded(end, 4) for end in extremes(prices)) + f"/{unit}"


def rank(items, offers, by):
    key = {
        "price": lambda quote: quote.case_cents / min(quote.paid_for),
        "quantity": lambda quote: -min(quote.usable),
    }[by]
    rows, offer_problems = [], []
    market = by_item(unless_refused(offers, read_offer, offer_problems))
    for item in items:
        quotes = quotes_for(item, market[item], item.unit, offer_problems)
        for place, quote in enumerate(sorted(quotes, key=key), start=1):
            sold = [quote.offer.supplier, house_code(quote.offer.pack), money(quote.case_cents)]
            usable = [shown(quote.usable, item.unit), usable_price(quote, item.unit)]
            rows.append([item.ingredient, str(place), *sold, *usable])
    return Answer(rows, offer_problems)


def unit_of_need(item, need):
    if not need.measure.unit:
        raise Refused("there's no unit")
    settle(item, need.measure)  # This refuses part of a piece.
    return unit_meant(item, need.measure.unit)


def best_order(item, offers, need, offer_problems):
    """Returns the cost of covering a need, and its row of the output."""
    unit, needed = unit_of_need(item, need), ends(need.measure.amount)
    quotes = quotes_for(item, offers, unit, offer_problems)
    choices = [(quote, math.ceil(max(needed) / min(quote.usable))) for quote in quotes]
    if not choices:
        raise Refused(f"no offer of {item.ingredient} can be used")
    quote, cases = min(choices, key=lambda choice: (choice[0].case_cents * choice[1], choice[0].offer.line))
    cents, amounts = cases * quote.case_cents, [cases * amount for amount in quote.usable]
    bought = [quote.offer.supplier, house_code(quote.offer.pack), str(cases), shown(amounts, unit), money(cents)]
    return cents, [item.ingredient, shown(needed, unit), *bought]


def order(offers, needs):
    offer_problems, need_problems = [], []
    market = by_item(unless_refused(offers, read_offer, offer_problems))
    orders = unless_refused(
        needs, lambda need: best_order(need.item, market[need.item], need, offer_problems), need_problems
    )
    total = ["total", money(sum(cents for cents, _ in orders))]
    return Answer([*(row for _, row in orders), total], offer_problems, need_problems)


def added_up(rows):
    """Returns both ends of a sum, given the amounts that each row may turn out to be."""
    return [sum(map(min, rows)), sum(map(max, rows))]


def usable_needs(item, needs, need_problems):
    """Returns the unit that an ingredient is measured in, and each usable row's amounts by its line."""
    readable = unless_refused(needs, lambda need: (need, unit_of_need(item, need)), need_problems)
    unit = readable[0][1] if len({kind(unit) for _, unit in readable}) == 1 else item.unit

    def converted(need):
        return need.line, convert(item, *settle(item, need.measure), unit)

    return unit, dict(unless_refused([need for need, _ in readable], converted, need_problems))


def best_mix(quotes, shortfall):
    """Returns the cases to buy of each quote."""
    least = [min(quote.usable) for quote in quotes]
    ways = [{only: math.ceil(shortfall / least[only])} for only in range(len(quotes))]
    for few, many in itertools.permutations(range(len(quotes)), 2):
        for cases in range(1, 21):
            ways.append({few: cases, many: max(1, math.ceil((shortfall - cases * least[few]) / least[many]))})

    def preference(way):
        cents = sum(cases * quotes[index].case_cents for index, cases in way.items())
        return cents, len(way), [-way.get(index, 0) for index in range(len(quotes))]

    return [(quotes[index], cases) for index, cases in min(ways, key=preference).items()]


def supplier_rows(bought):
    by_supplier, rows = {}, ["supplier ingredient pack cases price cost".split()]
    for quote, item, cases in sorted(bought, key=lambda purchase: purchase[0].offer.line):
        by_supplier.setdefault(quote.offer.supplier.casefold(), []).append((quote, item, cases))
    for lines in by_supplier.values():
        for quote, item, cases in lines:
            costs = [money(quote.case_cents), money(cases * quote.case_cents)]
            rows.append([quote.offer.supplier, item.ingredient, house_code(quote.offer.pack), str(cases), *costs])
        rows.append([lines[0][0].offer.supplier, "subtotal", money(sum(n * quote.case_cents for quote, _, n in lines))])
    return [*rows, ["total", money(sum(cases * quote.case_cents for quote, _, cases in bought))]]


def buy(offers, needs, lots):
    offer_problems, need_problems, stock_problems, rows, bought = [], [], [], {}, []
    market = by_item(unless_refused(offers, read_offer, offer_problems))
    stock = by_item(unless_refused([lot for lot in lots if lot.pack], read_lot, stock_problems))
    for item, its_needs in by_item(needs).items():
        unit, usable = usable_needs(item, its_needs, need_problems)
        if not usable:
            continue
        needed = added_up(usable.values())
        held = added_up(unless_refused(stock[item], lambda lot: outcomes(item, lot.pack, unit), stock_problems))
        mix = []
        if needed[1] > held[0]:
            quotes = quotes_for(item, market[item], unit, offer_problems)
            if not quotes:
                need_problems += [(line, f"no offer of {item.ingredient} can be used") for line in usable]
                continue
            mix = best_mix(quotes, needed[1] - held[0])
        bought += [(quote, item, cases) for quote, cases in mix]
        coming = added_up([[cases * amount for amount in quote.usable] for quote, cases in mix])
        cells = [shown(amounts, unit) if any(amounts) else "-" for amounts in (needed, held, coming)]
        rows[min(usable)] = [item.ingredient, *cells]
    tables = [*(rows[line] for line in sorted(rows)), [""], *supplier_rows(bought)]
    return Answer(tables, offer_problems, need_problems, stock_problems)
