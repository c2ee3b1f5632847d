#!/usr/bin/env python3
"""Checks that kits that cost more than the approved one add little to a seasonal list's time."""

import os
import pathlib
import resource
import subprocess

EXAMPLE = pathlib.Path(__file__).resolve().parent.parent / "example"

heading, *rows = (EXAMPLE / "seasons-households.csv").read_text().splitlines()
copies = [f"{copy}-{row}" for copy in range(1000) for row in rows if row.startswith("Okello,")]
pathlib.Path("households.csv").write_text("\n".join([heading, *copies]))


def run(kits):
    """Returns the report and the processor time, which a busy machine changes less than the clock's."""
    kit_heading = "kit,price,panel_watts,battery_wh,inverter_watts,surge_watts"
    pathlib.Path("kits.csv").write_text("\n".join([kit_heading, *kits]))
    sheets = ["households.csv", "--kits", "kits.csv", "--sunshine", EXAMPLE / "seasons-sunshine.csv"]
    before = resource.getrusage(resource.RUSAGE_CHILDREN).ru_utime
    report = subprocess.check_output([os.environ["PROGRAM"], *sheets], text=True)
    return report, resource.getrusage(resource.RUSAGE_CHILDREN).ru_utime - before


kits = [f"K{n},{100 * n},{50 * n},{200 * n},1000,2000" for n in range(1, 41)]
expected, short_time = run(kits[:6])
assert expected.count("K4 is too large. K3 saves 100.00.") == 1000, expected

for catalog in [kits, kits[::-1]]:
    report, time = run(catalog)
    assert report == expected
    assert time < 2.5 * short_time, f"40 kits took {time:.1f} s, and 6 took {short_time:.1f} s"
