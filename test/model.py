#!/usr/bin/env python3
"""Compares every cell that rank, order and buy print with a plain model, on a large random price list.

The model never parses a code. It makes up each pack's numbers, and writes the code from them.
model_sheets.py draws the sheets, model_answers.py works out the answers, and this checks the program.
An argument sets the number of ingredients, which have ten offers each on average.
"""

import os
import re
import subprocess
import sys

sys.dont_write_bytecode = True

import model_answers as answers
import model_sheets as sheets


def check(command, answer):
    ran = subprocess.run([os.environ["PROGRAM"], *command.split()], capture_output=True, encoding="utf-8")
    assert ran.returncode == 1, ran.stderr[-500:]
    for line, expected in zip(ran.stdout.splitlines()[1:], answer.rows, strict=True):
        assert re.split("  +", line) == expected, (line, expected)

    # An offer's problem is reported once, however many needs meet it.
    problems = [("offers", *problem) for problem in sorted(set(answer.offer_problems))]
    problems += [("needs", *problem) for problem in sorted(answer.need_problems)]
    problems += [("stock", *problem) for problem in sorted(answer.stock_problems)]
    for message, (sheet, line, reason) in zip(ran.stderr.splitlines(), problems, strict=True):
        assert message.startswith(f"packs: {sheet}, line {line}: "), (message, sheet, line)
        assert reason in message, (message, reason)


def main(size, has_per):
    items = [sheets.random_ingredient(number) for number in range(size)]
    offers = sheets.random_offers(items, has_per)
    needs_to_order, needs_to_buy = sheets.random_needs_to_order(items), sheets.random_needs_to_buy(items)
    lots = sheets.random_stock(items)
    sheets.save_ingredients(items)
    sheets.save_stock(lots)

    # A supplier for each offer tells ties apart. Only buy needs suppliers that are shared.
    told_apart = [offer._replace(supplier=f"s{offer.line}") for offer in offers]
    sheets.save_offers(told_apart, has_per)
    sheets.save_needs(needs_to_order)
    check("rank ingredients offers", answers.rank(items, told_apart, by="price"))
    check("rank ingredients offers --by quantity", answers.rank(items, told_apart, by="quantity"))
    check("order ingredients offers needs", answers.order(told_apart, needs_to_order))

    sheets.save_offers(offers, has_per)
    sheets.save_needs(needs_to_buy)
    check("buy ingredients offers needs --stock stock", answers.buy(offers, needs_to_buy, lots))


for has_per in (False, True):
    main(int(sys.argv[1]) if len(sys.argv) > 1 else 2000, has_per)
