# Notes

## Open questions
There are none.

## Decided by the owner
- **The needed battery is one figure for each size of panel,** and is printed with that size. None of
  those figures ever falls, but an added appliance can move a household to larger panels, whose figure
  is lower. Give the example's Banda a 150 W pump from 11:00 to 14:00, and Home 200 (430 Wh needed)
  gives way to Farm 600 (320 Wh).
- **The present Python and its margins stand as the old code.** The margins in legacy/solar_sizing.py
  are a day of storage and 25% more panel.
- **A dull spell starts on the same day each week,** and a kit has to cope with all seven starts. For
  longer spells, raise `--dull-days`. A 60 W television from 18:00 to 22:00 is approved the example's
  500 Wh battery. It needs 455 Wh, but 670 Wh if two spells join.
- **Motors start one at a time.** Two 100 W pumps that each start at 500 W are approved a 600 W surge,
  though they'd take 1,000 W on one switch or timer.
- **Names alone tell households apart.** A misspelling, a missing accent or Turkish capitals (Işık and
  IŞIK) split one, and two that share a name are sized as one.
- **A repeated heading is refused,** even in a column that's ignored.
- **A withdrawn kit is never approved, and rule 8 has no exception.** A withdrawn quote that works is
  "right" unless a cheaper kit that's still sold would do, and the Approved column has the cheapest kit
  that's still sold and would do, or "no kit". Its explanation is headed "X would do, and so would Y,
  which is still sold." or "X would do, but no kit that's still sold would."

## Rules that must always hold
1. Adding an appliance, or another month to one, never lowers the battery that I need with the same
   panels, and never gets a refused kit approved.
2. A shortfall that continues across midnight, the week's end or one turn of the month is counted as one.
3. No kit is approved whose panels can't replace my week's use under the supplied sunshine, in any month.
4. An approved kit serves me in every month, and as each month turns into the next. Its battery never
   runs out in any of those, and I'm not told that I need more battery than I do.
5. An approved kit can run all that I have on at once, and start any of my motors meanwhile.
6. I'm only told that my quote was too small if that kit would fail me at some time of year, and too
   large if a cheaper one that's still sold never would.
7. I'm approved a kit at the price of the cheapest that's still sold and would serve me all year, and
   only told that none would do if that's so of the kits that are still sold.
8. A quote that my sheet names is the one that's judged, whatever the options. Naming it never changes
   the price of the kit that I'm approved.
9. A kit with no battery is never approved if its panels alone can't run and start all that I have on.
10. An approved kit is always one that's still sold, so I'm never told to change to one that isn't.
11. If no kit is withdrawn, the `withdrawn` column changes nothing in my report.
12. A column that has a heading is either read, or I'm told that it wasn't.
13. Rows whose household names differ only in the apostrophes, hyphens or invisible characters that
    README.md lists are sized as one household.

## Other rules
- A start lasts three seconds, and its extra energy counts in every hour that the motor is on.
- Motors start one at a time, while everything else in that hour draws its full running power.
- A kit with no battery has to meet each hour's full load and hardest start under that hour's weaker
  sky: only clear with 0 dull days, and only dull with 7. The panels' watts are rounded down, and equal
  is enough.
- That fault is `no battery`. It's only given if no month or turn has a `panels` or `battery` fault,
  and in their place, for the hour with the widest gap, the first from Monday 00:00 on a tie. It doesn't
  change the Needed column, which can say 0 Wh beside it.
- Each month is its own repeating week. At a turn, the old month's week has been repeating, and the new
  one's takes over at any of the seven midnights, with the dull spell on the same weekdays.
- Each hour has its own month's use and sun. So a December row for 20:00-02:00 stops at the midnight
  when January begins, and a January row is already on then.
- The needed battery is the deepest shortfall of any month or turn, and is `-` if the panels fall short
  in any month.
- A household is seasonal if any of its rows, or any sunshine row, leaves out a month, even if the
  months come out alike. Only then does its report speak of months.
- A refusal lists, from January, each month whose own week the kit fails, and each turn that it fails
  between two months that it doesn't. December into January comes last. All twelve are `every month`.
- Each fault is given once, at its worst, and `panels` in any month hides `battery`. Figures are compared
  before they're rounded. On a tie, a month goes before a turn, and then the first from January. Within
  a turn, it's the first dull spell from Monday, and then the first midnight from Monday 00:00.
- A shortfall's ends are named by weekday alone, though across a turn it can last more than a week.
- Sun that's used as it arrives loses nothing. Only what's stored pays the charging loss.
- Energy is counted in whole joules. Rounding never favors a kit, and the report rounds up to the Wh.
- A `quoted_kit` on any of a household's rows is its quote, and the catalog's spelling is printed. Its
  explanation begins "The quote is taken from the sheet.", and never speaks of the shortcut.
- A `quoted_kit` that isn't in the catalog, or a second, different one for a household, stops the run,
  even if `--household` asks for someone else.
- If no row names a kit, the quote is whatever the old Python chooses from the kits that are still sold.
  It's given every appliance as if used all year, and the unrounded mean of the twelve months'
  sunshine. So `--dull-days` can change it, and so can withdrawing a kit.
- If the selector is given hourly figures and chooses a kit that doesn't meet them, a dearer one than
  is needed, or none when one would do, the run stops and no report is printed.
- Kits that cost more than the approved one add little to a run's time, in whatever order they're listed.
  The old selector still reads them all for a quote, and `--household` works out every one.
- A quote that works and is still sold is only changed for a cheaper kit. Between replacements of one
  price, the one with more panels wins, and then the first that's listed.
- If the shortcut found no kit, the verdict is "not quoted", and a kit may still be approved. If none
  is, the report gives the faults of the kit still sold with the most panels, then battery, then surge.
- A shortfall or a weekly loss is given for the dull spell that makes it worst.
- The "biggest user" is the row that takes the most energy during the shortfall.
- A name or a heading with nothing to see is blank. Households are reported in the order in which they
  first appear, under the name on their first row.
- A price's point is always a decimal point, so 1.800 is 1.80.
- Months are written by their first three letters.
- The warnings of ignored columns come just before the report, in the order households, kits, sunshine.
  Each has the heading as it was typed, without the spaces around it. A run that stops with no report
  gives none.
- A sheet may have several blank headings, unless two hold the very same spaces or invisible characters.
- Hours or months that overlap in one row count once. A range such as 06:00-06:00 is refused as
  unclear.
- A range whose hours are both from 1 to 12 is refused if either has one digit, as in `9-5` or
  `6:00-10:00`. With two digits each it's on the 24-hour clock, so `09-05` and `10-06` are 20 hours.
- One bad row stops the run before anything is printed. So does an empty catalog, a kit or a heading
  that's listed twice, an hour that's listed twice for any month, a start below an appliance's running
  watts, `starts_per_hour` without `start_watts`, or a surge rating below the inverter's.
- A month whose week has no sun stops the run too, and the first is named. For a sheet without months,
  that's January.
- To keep the arithmetic exact, a household has at most 10,000 rows, a row at most 1,000 appliances
  of 100,000 W with 60 starts an hour, a kit's ratings are at most a billion, and an hour's sunshine
  is at most 2,000.
