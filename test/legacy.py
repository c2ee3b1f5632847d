#!/usr/bin/env python3
"""Pins down what the old Python does by itself, since the quotes that we audit come from it."""

import pathlib
import sys
import unittest

sys.dont_write_bytecode = True
sys.path.insert(0, str(pathlib.Path(__file__).resolve().parent.parent / "legacy"))

from solar_sizing import select_kit, size_system


def sizes(panel_watts, battery_wh, inverter_watts):
    return {"panel_watts": panel_watts, "battery_wh": battery_wh, "inverter_watts": inverter_watts}


class Sizing(unittest.TestCase):
    def test_totals_a_day(self):
        television = {"watts": 60, "count": 1, "hours_per_day": 4}
        lights = {"watts": 5, "count": 4, "hours_per_day": 8}
        self.assertEqual(size_system([television, lights], 5), sizes(100, 400, 80))

    def test_rounds_up(self):
        radio = {"watts": 3, "count": 1, "hours_per_day": 0.5}
        self.assertEqual(size_system([radio], 5), sizes(1, 2, 3))


class Selecting(unittest.TestCase):
    large = {**sizes(200, 800, 600), "price": 500}
    small = {**sizes(100, 400, 300), "price": 250}

    def test_takes_the_cheapest_that_is_large_enough(self):
        kits = [self.large, self.small]
        self.assertIs(select_kit(sizes(100, 400, 300), kits), self.small)
        for need in [sizes(101, 400, 300), sizes(100, 401, 300), sizes(100, 400, 301)]:
            self.assertIs(select_kit(need, kits), self.large)

    def test_a_tie_goes_to_the_first(self):
        on_sale = {**self.large, "price": 250}
        self.assertIs(select_kit(sizes(1, 1, 1), [on_sale, self.small]), on_sale)

    def test_may_find_nothing(self):
        self.assertIsNone(select_kit(sizes(201, 1, 1), [self.large, self.small]))


unittest.main()
