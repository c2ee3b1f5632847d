# Notes

## Rules that must always hold
1. Adding an appliance, or another month to one, never lowers the battery that I need with the same
   panels, and never gets a refused kit approved. That need is always printed with its size of panel.
2. A shortfall that continues across midnight, the week's end or one turn of the month is counted as one.
3. No kit is approved whose panels can't replace my week's use under the supplied sunshine, in any month.
4. An approved kit serves me in every month, and as each month turns into the next. Its battery never
   runs out in any of those, and I'm not told that I need more battery than I do.
5. An approved kit can run all that I have on at once, and start any of my motors meanwhile. Motors start
   one at a time, while everything else in that hour draws its full running power.
6. A kit with no battery is never approved if its panels alone can't run and start all that I have on.
7. I'm only told that my quote was too small if that kit would fail me at some time of year, and too
   large if a cheaper one that's still sold never would.
8. I'm approved the cheapest kit that's still sold and would serve me all year, and only told that none
   would do if that's so of the kits that are still sold. A withdrawn kit is never approved, even if it's
   my quote and is called right.
9. A quote that my sheet names is the one that's judged, whatever the options. Naming it never changes
   the price of the kit that I'm approved.
10. A column that has a heading is either read, or I'm told that it wasn't.
11. Rows whose household names differ only in the apostrophes, hyphens or invisible characters that
    README.md lists are sized as one household.

## Other rules

### Quotes and approvals
- The old code is legacy/solar_sizing.py as it stands. Its margins are a day of storage and 25% more
  panel, and it's given the unrounded mean of the twelve months' sunshine.
- A kit with no battery has to meet each hour's full load and hardest start under that hour's weaker
  sky: only clear with 0 dull days, and only dull with 7. The panels' watts are rounded down, and equal
  is enough.
- A quote that works and is still sold is only changed for a cheaper kit. Between replacements of one
  price, the one with more panels wins, and then the first that's listed.
- If the shortcut found no kit, the verdict is "not quoted", and a kit may still be approved. If none
  is, the report gives the faults of the kit still sold with the most panels, then battery, then surge.
- Dearer kits than the approved one add little time in whatever order they're listed. But the old
  selector reads them all for a quote, and `--household` works out every one.

### The report
- Households are reported in the order in which they first appear, under the name on their first row.
- A quote that the sheet names is printed in the catalog's spelling. Its explanation begins "The quote is
  taken from the sheet.", and never speaks of the shortcut.
- The Needed column is `-` if the panels fall short in any month.
- A household is seasonal if any of its rows, or any sunshine row, leaves out a month, even if the
  months come out alike. Only then does its report speak of months.
- A refusal lists the failing months and turns from January, and December into January comes last. All
  twelve months are `every month`.
- Each fault is given once, at its worst, and `panels` in any month hides `battery`. Figures are compared
  before they're rounded. On a tie, a month goes before a turn, and then the first from January. Within
  a turn, it's the first dull spell from Monday, and then the first midnight from Monday 00:00.
- The `no battery` fault is only given if no month or turn has a `panels` or `battery` fault, and in
  their place. It doesn't change the Needed column, which can say 0 Wh beside it.
- The warnings of ignored columns come just before the report, in the order households, kits, sunshine.
  Each has the heading as it was typed, without the spaces around it. A run that stops with no report
  gives none.

### Reading the sheets
- A name or a heading with nothing to see is blank. A sheet may have several blank headings, unless two
  hold the very same spaces or invisible characters.
- Hours or months that overlap in one row count once. A range such as 06:00-06:00 is refused, since it
  could mean all day or never.
- A range whose hours are both from 1 to 12 is refused if either has one digit, as in `6:00-10:00`. With
  two digits each it's on the 24-hour clock, so `09-05` and `10-06` are 20 hours.
- One bad row stops the run before anything is printed. So does an empty catalog, a kit that's listed
  twice, a start below an appliance's running watts, `starts_per_hour` without `start_watts`, or a surge
  rating below the inverter's.
- A `quoted_kit` that isn't in the catalog, or a second, different one for a household, stops the run,
  even if `--household` asks for someone else.
- If a month's week has no sun, the refusal names the first such month. For a sheet without months,
  that's January.
