"""The installer's daily energy shortcut, and the kit selector that field agents quote from."""

import math

DAYS_OF_STORAGE = 1
PANEL_MARGIN_PERCENT = 25


def size_system(appliances, sun_hours):
    """Sizes a system from an average day's energy, whenever in the day it's used.

    Each appliance is a dict with watts, count and hours_per_day. sun_hours is the site's hours of
    full sun on an average day.
    """
    daily_wh = sum(a["watts"] * a["count"] * a["hours_per_day"] for a in appliances)
    return {
        "panel_watts": math.ceil(daily_wh * (100 + PANEL_MARGIN_PERCENT) / (100 * sun_hours)),
        "battery_wh": math.ceil(daily_wh * DAYS_OF_STORAGE),
        "inverter_watts": sum(a["watts"] * a["count"] for a in appliances),
    }


def select_kit(need, kits):
    """Returns the cheapest kit that meets a need, or None. A tie goes to the first one listed."""
    large_enough = [
        kit
        for kit in kits
        if kit["panel_watts"] >= need["panel_watts"]
        and kit["battery_wh"] >= need["battery_wh"]
        and kit["inverter_watts"] >= need["inverter_watts"]
    ]
    return min(large_enough, key=lambda kit: kit["price"], default=None)
