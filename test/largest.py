#!/usr/bin/env python3
"""Runs the built program on the largest figures that it accepts, and on a large customer list."""

import os
import pathlib
import subprocess

EXAMPLE = pathlib.Path(__file__).resolve().parent.parent / "example"


def write(name, rows, more_columns=""):
    """Writes the rows under the heading of the example's file of that name."""
    heading = (EXAMPLE / name).read_text().splitlines()[0] + more_columns
    pathlib.Path(name).write_text("\n".join([heading, *rows]) + "\n")


def run(kits, sunshine, *options):
    command = [os.environ["PROGRAM"], "households.csv", "--kits", kits, "--sunshine", sunshine]
    return subprocess.run([*command, *options], check=True, stdout=subprocess.PIPE, text=True).stdout


# Every limit at once: a terawatt, all week.
write("households.csv", ["Giant,furnace,1000,100000,daily,0-24,60,100000,60"] * 10_000)
write("kits.csv", ["Vast,92233720368547758.07" + ",1000000000" * 4])
write("sunshine.csv", [f"{hour},2000,2000" for hour in range(24)])
report = run("kits.csv", "sunshine.csv", "--household", "Giant")
assert "can't replace the week's use of 168,000,000,000,000 Wh" in report, report
assert "too small: panels, inverter, surge" in report, report

# The faintest sun makes the shortcut ask for its largest panels.
write("sunshine.csv", ["12,0,1"])
report = run("kits.csv", "sunshine.csv", "--dull-days", "1")
assert "asked for 210,000,000,000,000,000 W of panels" in report, report

# The largest panels, with no battery, are quoted on every row for a load that's brief enough.
write("households.csv", ["Giant,kettle,1000,10000,daily,0-24,1,,,vast"] * 10_000, ",quoted_kit")
write("kits.csv", ["Vast,1,1000000000,0,1000000000,1000000000"])
write("sunshine.csv", [f"{hour},2000,2000" for hour in range(24)])
report = run("kits.csv", "sunshine.csv", "--household", "Giant")
assert "only 2,000,000,000 W on Monday 00:00, when the load reaches 100,000,000,000 W" in report, report
assert "too small: no battery, inverter, surge" in report, report

# The largest household again, in every month but June, with the faintest sun in every month.
write("households.csv", ["Giant,furnace,1000,100000,daily,0-24,60,100000,60,jul-may"] * 10_000, ",months")
write("sunshine.csv", ["12,0,1,jan-jun", "13,0,1,jul-dec"], ",months")
report = run("kits.csv", "sunshine.csv", "--dull-days", "1", "--household", "Giant")
assert "asked for 210,000,000,000,000,000 W of panels" in report, report
assert "Vast fails in January, February, March, April, May, July, August," in report, report

# The largest panels only just replace the use, so the shortfall across the turn lasts for days.
rows = ["Giant,furnace,1000,100000,sun,0-24,,,,dec", "Giant,kiln,1000,100000,mon,0-24,,,,jan"]
write("households.csv", rows * 140, ",months")
write("sunshine.csv", [f"{hour},2000,2000" for hour in range(24)])
report = run("kits.csv", "sunshine.csv", "--charge-efficiency", "100")
assert "December into January, Vast's 1,000,000,000 W panels leave a shortfall of 576,000,000,000 Wh" in report, report

# Each copy of an example household gets the original's verdict.
COPIES = 2000
rows = (EXAMPLE / "households.csv").read_text().splitlines()[1:]
write("households.csv", [f"{copy}-{row}" for row in rows for copy in range(COPIES)])
report = run(EXAMPLE / "kits.csv", EXAMPLE / "sunshine.csv")


def table(text):
    return [line.split() for line in text.split("\n\n")[0].splitlines()[1:]]


originals = table((EXAMPLE / "report.txt").read_text())
expected = [[f"{copy}-{name}", *rest] for name, *rest in originals for copy in range(COPIES)]
assert table(report) == expected

# A thousand withdrawn kits that are free and would serve anyone change none of those verdicts.
sold = [f"{row},no" for row in (EXAMPLE / "kits.csv").read_text().splitlines()[1:]]
write("kits.csv", [f"Old {at},0{',1000000000' * 4},yes" for at in range(1000)] + sold, ",withdrawn")
assert run("kits.csv", EXAMPLE / "sunshine.csv") == report

# Each of 2,000 copies also gets the original's verdict under twelve different months of sunshine.
MONTHS = "jan feb mar apr may jun jul aug sep oct nov dec".split()
hours = [row.split(",") for row in (EXAMPLE / "sunshine.csv").read_text().splitlines()[1:]]
write(
    "sunshine.csv",
    [f"{hour},{int(clear) + at},{dull},{month}" for at, month in enumerate(MONTHS) for hour, clear, dull in hours],
    ",months",
)
write("households.csv", rows)
originals = table(run(EXAMPLE / "kits.csv", "sunshine.csv"))
copies = range(2000 // len(originals))
write("households.csv", [f"{copy}-{row}" for row in rows for copy in copies])
expected = [[f"{copy}-{name}", *rest] for name, *rest in originals for copy in copies]
assert table(run(EXAMPLE / "kits.csv", "sunshine.csv")) == expected
