#!/usr/bin/env python3
"""Tests the older Python parser and formatter by themselves."""

import sys
import unittest
from decimal import Decimal
from pathlib import Path

sys.dont_write_bytecode = True
sys.path.insert(0, str(Path(__file__).resolve().parent.parent / "legacy"))

from pack_codes import format_pack, parse_pack


class PackCodes(unittest.TestCase):
    def test_counts_run_from_the_outside_in(self):
        self.assertEqual(
            parse_pack("4/6x400g"), {"counts": [4, 6], "size": (400, 400, "g"), "drained": None}
        )

    def test_ranges_and_drained_weights_are_kept(self):
        pack = parse_pack("2.5-3kg (dr 1500g)")
        self.assertEqual(pack["size"], (Decimal("2.5"), 3, "kg"))
        self.assertEqual(pack["drained"], (1500, 1500, "g"))

    def test_codes_are_rewritten_in_the_house_style(self):
        for code, rewritten in [
            ("4 X 6 × 400 G.", "4/6x400g"),
            ("1/1/50#", "1/1x50lb"),
            ("12/32 fl. oz.", "12x32floz"),
            ("2*.50-1.00kg", "2x0.5-1kg"),
            ("6/400", "6x400"),
            ("6x400g(DRAINED 240g)", "6x400g (dr 240g)"),
        ]:
            with self.subTest(code):
                self.assertEqual(format_pack(parse_pack(code)), rewritten)

    def test_malformed_codes_are_refused(self):
        for code in ["", "4/", "0x5kg", "6x0g", "5-4kg", "1.5x2kg", "6x1,5kg", "2 bags", "1kg (dr)"]:
            with self.subTest(code), self.assertRaises(ValueError):
                parse_pack(code)


unittest.main()
