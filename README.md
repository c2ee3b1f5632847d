# Batteries for the Evening Load

This command checks the solar kits that an installer has quoted to households. It shows who was quoted
too small or too large a kit, says why, and names the cheapest kit that would do.

Field agents choose a kit from a list of a household's appliances. The installer's old Python, which we
call the *shortcut*, sizes that kit from a day's total energy, so it treats a noon water pump like an
evening television. This command works through the week hour by hour instead, and allows for dull days,
charging losses and motor starts. If the use or the sun changes with the months, it sizes the kit for the
whole year. It judges the kit that was really quoted if you name one, and otherwise the shortcut's choice.

## Running it
You need Stet, Python 3.11 or later and a C compiler to build it. The command reads three spreadsheets:
the households' appliances, the catalog of kits and the sunshine. From this folder, run:

    stet release -o out/evening-load
    out/evening-load example/households.csv --kits example/kits.csv --sunshine example/sunshine.csv

That prints [example/report.txt](example/report.txt), which begins:

    Household  Quoted     Price  Verdict    Approved   Price
    Achieng    Light 50  120.00  right      Light 50  120.00
    Banda      Home 100  260.00  too small  Home 200  480.00
    Chirwa     Shop 400  980.00  too large  Farm 600  750.00
    Diallo     Home 200  480.00  too small  Farm 600  750.00
    Eze        Home 100  260.00  too small  Farm 600  750.00

    Banda: Home 100 is too small. Use Home 200.
      The shortcut asked for 98 W of panels, 320 Wh of battery and 80 W of inverter.
      Home 100's 100 W panels leave a shortfall of 695 Wh, and it stores only 500 Wh.
      That builds up from Sunday 18:00 to Tuesday 22:00, if the dull days start on Monday.

To use it on another machine, copy the whole of out/. The [options](#options-and-exit-codes) and the
[spreadsheets](#the-spreadsheets) are described below. Read the [limits](#limits) before you rely on a
verdict.

## What's proved
The proofs begin with the appliances, kits and sunshine as they were read, and end at the verdict,
before it's printed. So they don't cover a column that's ignored because its heading is misspelled.

Each month is treated as a week that repeats, with one spell of dull days in it. A *turn* is the midnight
when one month gives way to the next. A kit *works* if all of these hold, whichever day the dull spell
starts on:
- Its battery never runs out once it starts full, in any month's repeating week or through any one turn.
- Its inverter carries every hour's load and hardest start, in every month.
- If it has no battery, its panels give that load and start in full, in every hour.

A kit that works can still fail in real life, in the ways that are listed under [Limits](#limits).

These are proved:
- In each hour that it's on, an appliance draws its watts for the minutes that it runs, and a motor's
  extra for three seconds at each start. The panels make what that hour's sunshine gives, and only
  what's stored pays the charging loss.
- Rounding never favors a kit. An hour's sun and an hour's charge are each rounded down to the joule,
  and a need is rounded up to the Wh.
- With the same panels, adding an appliance, or another month to one, never lowers the battery capacity
  that's needed. Nor does it make a failing kit work.
- That capacity is exactly the deepest shortfall over any stretch of time in one month or across one
  turn, however many midnights and week's ends it crosses.
- A quote is called too small only if that kit would fail at some time of year, and right only if it
  works.
- Each fault found for a kit is real, and its figures are the year's worst, for the worst dull spell.
  A failing inverter or surge is never left out, and a kit that runs short of energy always has a
  `panels`, `battery` or `no battery` fault. For `no battery`, the hour is its month's first with the
  widest gap between the load and the panels.
- The months in which a kit is found to fail are just those whose own week it fails. The turns are just
  those that it fails between two months that it doesn't.
- If a quote was read from the sheet, that's the kit that's judged, whatever the options.
- A withdrawn kit is never approved. One is only ever quoted if it's the very kit that the sheet names.
- The search for a shortfall's biggest user finds a row that uses the most in that stretch, counting
  each hour in its own month.
- The search for the largest kit finds one with the most panels among those that are still sold.

## What's checked on every run
Nothing is proved about the Python. Each time that its selector is given hourly figures, its answer
has to be the cheapest kit on offer that meets them, or no kit if none does. A wrong answer stops the
run, and a right one is proved to pass. Given that check, these are proved of every verdict:
- An approved kit is in the catalog, it works, and its panels replace the week's use in every month.
- Its price is that of the cheapest kit that's still sold and works. So a quote is right only if nothing
  cheaper that's still sold would do, and too large only if it works and so does such a kit.
- A household is approved a kit if any that's still sold works, and otherwise none.
- The approved kit's price is the same whichever kit was quoted, and whether or not the sheet names it.

The old code's quote is only checked to be one of the kits that are still sold, since it's whatever it
chooses.

## What's only tested
- Tests alone show that a run reaches a verdict, which of two kits at one price is approved, and that
  kits that cost more than the approved one add little to the time.
- The old Python is only tested, and so are the averages that it's given for the quote.
- Reading the spreadsheets is only tested. That includes `withdrawn`, the days, hours and months, which
  ranges are unclear, and that a `withdrawn` column in which every kit is sold changes nothing.
- Matching names is only tested, whether it's to gather a household's rows, to find its `quoted_kit` or
  to read a heading. So is the warning for each column that's ignored.
- Tests alone show which households are seasonal, which month or turn is named on a tie, and the order
  in which the failing times are listed.
- The report's words are only tested, and so is that it prints the figures and names that were found.

Generated households and catalogs, with and without withdrawn kits, are also compared with a plain
simulation of each kit, as far as the printed verdict, approved kit and needed battery. Seasonal
households are run through every month and turn, and compared on the failing times and the worst month
or turn too.

## Limits
**An approved kit can still fail,** because the calculation and its proofs make these assumptions.
- Use and sunshine are taken to be even over each hour. With any battery at all, brief loads are only
  averaged, so a 1 Wh battery passes for a five-minute kettle that the panels can't boil.
- Motors start one at a time. Two 100 W pumps that each start at 500 W are approved a 600 W surge, though
  they'd take 1,000 W on one switch or timer.
- The dull spell starts on the same day each week, even across a turn, so two spells never join. A 60 W
  television from 18:00 to 22:00 needs 455 Wh of the example's 500 Wh battery, but 670 Wh if they do.
  For longer spells, raise `--dull-days`.
- Each hour has its own month's use and sun. So a December row for `20:00-02:00` stops at the midnight
  when January begins, though the appliance may run on until morning. A January row is already on then.
- A shortfall is followed across one turn only. Each turn starts from the old month's own repeating week.
  If that month's panels only just replace its use, a real battery may still be low from the turn before.

**A sheet can be read differently from how it was meant.**
- `20-24 00-04` on one day isn't one night, since the small hours go to that same day's morning. Write
  `20-04`.
- A range of hours that ends before it starts runs into the next day, so a slip such as `08:00-05:00` is
  read as 21 hours.
- A motor is started again in every hour that it's on. If it runs on without stopping, its later hours
  can go on a row with no `start_watts`.
- A price's point is always a decimal point, so `1.800` is 1.80.
- A `quoted_kit`, `months` or `withdrawn` column is ignored if its heading is misspelled, with only a
  warning. The verdicts then take no account of it, so a withdrawn kit could be approved.
- Names alone tell households apart, so two that share a name are sized as one. A misspelling, a missing
  accent, Turkish capitals (Işık and IŞIK) or a look-alike letter, such as a Cyrillic `а` for a Latin `a`,
  splits one with no warning.

**A report can mislead.**
- If no row names the quote, the shortcut chooses it afresh on each run. So changing `--dull-days` or
  withdrawing a kit can change it, and hide a bad quote. Only `quoted_kit` keeps the real one.
- The shortcut counts seasonal loads all year, and the explanation doesn't say so. It may blame the
  shortcut's margin for a quote that's too large, when loads of different months were added up.
- A surge fault names the motor even if the running load alone is too much. A 700 W kettle beside a small
  fan is reported as "starting the fan takes 712 W".
- The needed battery is one figure for each size of panel, so an added appliance can move a household to
  larger panels, whose figure is lower. Give the example's Banda a 150 W pump from 11:00 to 14:00, and
  Home 200 (430 Wh needed) gives way to Farm 600 (320 Wh).
- A shortfall's ends are named by weekday alone, though across a turn it can last more than a week.
- A direction mark or control character in a name is printed as U+FFFD (�) in the explanations.

**Very large figures are refused,** to keep the arithmetic exact. A household has at most 10,000 rows,
and a row at most 1,000 appliances of 100,000 W with 60 starts an hour. A kit's ratings are at most a
billion, and an hour's sunshine is at most 2,000.

## Options and exit codes
| Option | Meaning |
|-|-|
| `--dull-days 2` | The dull days in a row each week, from 0 to 7. The spell is tried from every day. |
| `--charge-efficiency 85` | The percentage of stored energy that comes back. |
| `--household Banda` | Shows one household, and the battery that it would need with every kit's panels. |

The numbers in that table are the defaults.

The command exits with 0 whatever the verdicts are, 1 if the Python fails or answers wrongly, 2 for
bad input, and 3 if the output can't be written. It also exits with 2 if the Python wasn't shipped
beside it, and 101 if the Python's process is killed.

## The spreadsheets
The three spreadsheets are CSV files in UTF-8, like those in example/. Every column but `quoted_kit`,
`months` and `withdrawn` has to be there, in any order. Headings are matched as [names](#names) are, and
no two may match, even in columns that are ignored. All numbers but prices are whole.

Any other column is ignored. A run that prints a report names each on standard error, unless its heading
is blank. The report and the exit code stay the same.

    evening-load: k.csv: ignoring the column "withdraw"

**Households** has a row for each appliance.

| Column | Holds |
|-|-|
| `household`, `appliance` | Their names. |
| `count` | How many there are. Blank means 1. |
| `watts` | What one draws while it runs. |
| `days` | `daily`, or days such as `mon-fri` or `wed sat`. `mon-mon` is refused as unclear, so write `mon` or `daily`. |
| `hours` | Whole hours on the 24-hour clock, such as `06:00-08:00 18:00-22:00`. `20:00-02:00` runs into the next day. `9-5` and `6-10` are refused as unclear, so write `09-17` or `06-10`. |
| `minutes_per_hour` | How long it runs in each of those hours, as for a fridge. Blank means 60. |
| `start_watts` | What a motor draws as it starts. Blank means that there's no motor. |
| `starts_per_hour` | How often it starts in each of those hours. Blank means 1. |
| `months` | When it's used, by the months' first three letters, such as `jan-mar`, `nov-feb` or `jun aug`, in any case. Blank means all year. `jul-jul` is refused as unclear, so write `jul` or leave it blank. |
| `quoted_kit` | The catalog's kit that was really quoted, on any of the household's rows. If none names one, or the column is missing, the old Python's choice is the quote. |

**Kits** has `kit`, `price`, `panel_watts`, `battery_wh` (the usable capacity), `inverter_watts`, and
`surge_watts`, which is what the inverter gives while a motor starts. It may have `withdrawn` too, in
which `yes` means that the kit is no longer sold, and `no` or a blank that it's sold. Case doesn't
matter. Anything else is refused, and so is a catalog whose kits are all withdrawn.

**Sunshine** has `hour` (0 to 23), `clear` and `dull`. Those are the watt-hours that a kilowatt of
panel delivers in that hour, on a clear day and a dull one. An hour that isn't listed has no sun.
A row may have `months` too, written in the same way. No hour may be listed twice for a month, and every
month needs some sun.

## Months
In [example/seasons-households.csv](example/seasons-households.csv), Okello's pump runs in the dry
months, and the chicks need a lamp in the rains:

    household,appliance,count,watts,days,hours,minutes_per_hour,start_watts,starts_per_hour,months
    Okello,light,4,5,daily,18:00-22:00,,,,
    Okello,water pump,,150,daily,11:00-13:00,,750,,nov-feb
    Okello,chick lamp,,30,daily,00:00-06:00,,,,jun-aug

[example/seasons-sunshine.csv](example/seasons-sunshine.csv) has rows for `sep-may`, `jun aug` and `Jul`.

    out/evening-load example/seasons-households.csv --kits example/kits.csv \
      --sunshine example/seasons-sunshine.csv

That prints [example/seasons-report.txt](example/seasons-report.txt), which includes:

    Okello: Home 200 is too small. Use Farm 600.
      The shortcut asked for 189 W of panels, 560 Wh of battery and 200 W of inverter.
      Home 200 fails in January, February, November, December.
      In January, Home 200's inverter surges to 600 W, but starting the water pump takes 750 W on Monday 11:00.
      In June, Farm 600's 600 W panels leave a shortfall of 260 Wh, and it stores 800 Wh.

Each month is its own repeating week, and a kit has to serve in all twelve. It also has to last through
each turn into the next month, at any of the seven midnights. The example's Sesay uses 450 Wh on
December's last evening and 240 Wh before January's first dawn, and so needs 690 Wh.

## Kits that are no longer sold
Keep a kit in the catalog for as long as a sheet names it, and mark it as withdrawn:

    kit,price,panel_watts,battery_wh,inverter_watts,surge_watts,withdrawn
    Home 200,480,200,1000,300,600,
    Old 150,300,150,700,300,600,yes

The shortcut never quotes it, and it's never offered in place of a quote or to a household that has
none. "Every other kit" and "none would do" speak only of the kits that are still sold. `--household`
still lists it, with a result such as `withdrawn, will do`.

If a sheet names it, it's too small if it would fail, too large if a cheaper kit that's still sold would
do, and otherwise right. Its explanation says that it's no longer sold. It's never approved itself, so
the Approved column has the cheapest kit that's still sold and would do, even if that costs more:

    Household  Quoted    Price  Verdict  Approved   Price
    Banda      Old 150  300.00  right    Home 200  480.00

    Banda: Old 150 would do, and so would Home 200, which is still sold.
      The quote is taken from the sheet.
      Old 150 is no longer sold.
      Home 200's 200 W panels leave a shortfall of 430 Wh, and it stores 1,000 Wh.

If there's none, that column says "no kit", and the explanation is headed "Old 150 would do, but no kit
that's still sold would."

## Names
Names of households and kits, and headings, match whatever their case, and whatever the kind and number
of spaces around or between their words. Also:
- U+0060, U+00B4, U+02BB, U+02BC, U+2018, U+2019, U+201B and U+2032 count as `'`. So `O'ktam` and
  `Oʻktam` are one household, but `Oktam` is another.
- U+2010 to U+2014 and U+2212 count as `-`.
- Invisible characters don't count. Those are the ones that Unicode calls ignorable, such as a zero-width
  space or a direction mark, and any control character that isn't a space, as a tab or a line break is.

## Finding your way in the code
- src/main.stet is the command. It reads the sheets through src/inputs.stet, and prints the verdicts through
  src/report.stet and src/explain.stet.
- src/review.stet chooses a kit and judges the quote. It calls the old Python, which is
  legacy/solar_sizing.py, through src/shortcut.stet.
- src/kits/ defines when a kit works, finds its faults and has the main theorems. The battery that's
  needed comes from src/year.stet, and every module's lemmas are in src/proofs/.
- A module's tests are beside it. src/main.tests and src/end_to_end/ run the whole command, src/model.tests
  and src/year_model.tests compare it with simulations, and the scripts in test/ try the built program.

NOTES.md has the rules that a change has to keep. Check a change with `stet prove --thorough`, and then
`stet test --thorough --scripts`.
