"""Passes shortcut.stet's calls to the old Python, in the form that it takes them."""
from __future__ import annotations

from fractions import Fraction

import solar_sizing
from stet import Kit, Sizes, Usage

RATINGS = ("panel_watts", "battery_wh", "inverter_watts")


def size_system(usages: list[Usage], weekly_yields: list[int]) -> Sizes:
    # The old code rounds up, so a float's tiny excess would cost a whole watt. Fractions are exact.
    appliances = [
        {
            "watts": usage.watts,
            "count": usage.count,
            "hours_per_day": Fraction(usage.minutes_per_week, 7 * 60),
        }
        for usage in usages
    ]
    sun_hours = Fraction(sum(weekly_yields), len(weekly_yields) * 7 * 1000)
    return Sizes(**solar_sizing.size_system(appliances, sun_hours))


def select_kit(sizes: Sizes, offered: list[Kit]) -> int | None:
    kits = [{**ratings(kit), "price": kit.price, "position": at} for at, kit in enumerate(offered)]
    chosen = solar_sizing.select_kit(ratings(sizes), kits)
    return None if chosen is None else chosen["position"]


def ratings(record: Kit | Sizes) -> dict[str, int]:
    return {name: getattr(record, name) for name in RATINGS}
