# Reviews

## 2027-01-09, at 57fde86
I found two small bugs, and no wrong verdict for a sheet that was read as it was meant. The cases use the
files in example/ and the default options, unless they say otherwise.

### What I tried
- 2,000 generated households against a simulation of my own, with months, motors, tied prices, kits with
  no battery, withdrawn kits and named quotes. The quote, verdict, approved kit, `--household` table and
  the stretch of each battery fault all agreed.
- Odd headings, names, prices, watts, days, hours, options and `withdrawn` cells. Byte order marks, line
  endings, other encodings, stray quotes, and sheets that are empty, cut short or pasted twice.
- Links, pipes, the report as its own input, and a stray solar_sizing.py in the working folder.
- 100,000 households (22 s), 10,000 rows in one household (1 s), and 10,000 kits with `--household` (12 s).

### Bugs
**1. A heading that's spelled right is ignored if an invisible character follows it, so a withdrawn kit is
offered.** Here `withdrawn` ends with a no-break space, as text that's pasted from a web page can:

    printf 'kit,price,panel_watts,battery_wh,inverter_watts,surge_watts,withdrawn\302\240
    Home 100,260,100,500,300,600,
    Home 200,480,200,1000,300,600,
    Old 150,300,150,700,300,600,yes
    ' > k.csv
    tmp/main example/households.csv --kits k.csv --sunshine example/sunshine.csv --household Banda

- Right: "Use Home 200.", as with a plain space there, or else a refusal. Rule 10 says that I'm never told to
  change to a kit that's no longer sold. NOTES.md excuses a misspelled heading, but this one looks exactly
  right, and the same space after `yes` is accepted.
- Seen: "Banda: Home 100 is too small. Use Old 150.", with exit code 0 and no warning. A zero-width space
  does the same.
- The no-break space also hides `quoted_kit`: Banda's named Max 800 is dropped, and Home 100 is judged. And
  it hides the households' `months`: the household in case 5 below is approved Home 200, not Home 100.

**2. A long seasonal list takes minutes with a large catalog.** Copy Okello's three rows in
seasons-households.csv for 10,000 households, and use seasons-sunshine.csv. For n from 1 to 40, list the kit
`K{n},{100n},{50n},{200n},1000,2000`.

- Right: seconds. Everyone is quoted K4 and approved K3, and K1 to K6 alone give the same report, byte for
  byte, in about 30 s.
- Seen: 168 s and 180 s, in two runs of a release build. 2,000 households take 32 s, or 5 s with six kits.
  The answers aren't affected.

### For the owner to decide
README.md or NOTES.md names all of these but case 5. I ran each, and each could hurt a user.

1. **A 1 Wh battery passes for any brief load.** A 1,000 W kettle runs for five minutes at noon. The kit
   `Tiny,100,400,1,1500,3000` is approved, and a quote with 1,000 Wh is called too large. Tiny's panels give
   92 W on a dull day, so its battery would last four seconds.
2. **An approved battery can run out at a second turn of the month.** Take 100 W loads for `daily 18-22` in
   January, `daily 00-04` in February and `mon 00-06` in March. Both skies give 1,000 in hours 10 to 13, and
   charging is 100% efficient. A kit with 100 W of panels and 800 Wh is approved. Run through 2027's
   calendar, it needs 1,000 Wh on 1 March.
3. **A month's last night is cut off at midnight.** A 60 W lamp runs 18:00-06:00 in December, and a 150 W pump
   04:00-06:00 in January. With `--dull-days 0`, Home 200 is approved, and said to need 720 Wh. If the lamp
   burns until dawn on 1 January, that night takes 1,020 Wh, and it stores 1,000.
4. **A withdrawn quote that works gets three different answers** (the open question in NOTES.md). Name Old 150
   for Banda. At 300.00 it's "right", but Home 200 is approved at 480.00. If no kit that's still sold would do,
   it's "right" beside "no kit". At 480.00 it's approved itself, and the main report never says that it's
   no longer sold, so an agent may try to supply it.
5. **An explanation can leave out the real reason.** Two 60 W loads run daily for `18-22`, one in `jan-mar` and
   one in `jun-aug`. Home 200 is too large, and the reason given is "The shortcut adds a fixed margin". Without
   the margin it would still ask for 118 W, which is more than the approved Home 100 has. Nothing says that
   the shortcut counted both loads all year.
6. **A misspelled optional heading is ignored without a word.** Under `withdraw`, Banda is told to use Old 150.
7. **Some slips in a cell are read as something else.** Max 800 at `1.800` costs 1.80, and is approved for Banda.
   A 60 W television for `08:00-05:00` runs for 21 hours, and is approved Max 800.
8. **Withdrawing a kit can hide a bad quote.** Withdraw Home 100, and Banda's "too small" becomes "right",
   since the shortcut now quotes Home 200. Only `quoted_kit` keeps the real quote.

The cases that the owner has already decided in NOTES.md aren't listed again.

## 2027-01-09, at 7f4d227
A second look at the same code, so the two bugs and eight cases above are still open. I found two more small
bugs, both in names, and none in the calculation. The cases use example/'s kits, sunshine and households'
heading, and the default options, unless they say otherwise.

### What I tried
- The explanations of 4,000 generated households against a calculation of my own: the shortcut's request,
  the weekly loss, the biggest user, each peak and its motor, the `no battery` gap, the approved kit's
  margin, and the month, turn and dull spell of each. All agreed.
- Rule 11, on 1,000 generated households. With no kit withdrawn, the report and `--household` are byte for
  byte those of a build from before the ticket (7d11553). The 24 given cases pass too.
- Names with look-alike, control and right-to-left characters, blank headings, and the line numbers of
  errors after cells with line breaks.
- The release when it's moved, reached by a link or the PATH, given no environment or a misleading one for
  Python, started with a closed stream, or run 16 times at once.
- 10,000 households with 200 kits (8 s), and 10,000 seasonal rows with 1,000 kits and `--household` (1 s).

### Bugs
**1. A curled apostrophe can still split a household, so a kit that's too small is called right.** The second
row has ʻ (U+02BB), which is how Uzbek writes it, and which looks just like ‘ (U+2018):

    O'ktam,television,,60,daily,18-22,,,
    Oʻktam,light,4,5,daily,18-22,,,

- Right: one household, and "Home 100 is too small. Use Home 200.", as it is with U+2018. NOTES.md says that
  names match whatever "their invisible characters or the curl of their apostrophes".
- Seen: two households, both "right", with Home 100 and Light 50. The exit code is 0, with no warning.
- U+201B splits one too, and so does an invisible control character such as U+001F or U+007F, though that's
  printed as �. So does a no-break hyphen (U+2011) in `Ait-Ali`, of which NOTES.md says nothing.

**2. An invisible direction mark spoils a name in the explanations.** Put U+200E after `Home 200` in the
catalog, as pasting can, and give the row `A,tv,,80,daily,18-22,,,`.

- Right: "Use Home 200." NOTES.md allows invisible characters in names, and the table above it prints this
  name cleanly.
- Seen: "Use Home 200�." and "Home 200�'s 200 W panels". An Arabic household's name that ends with U+200F
  gets a � too. No verdict is affected.

### For the owner to decide
I ran each of these, and each could hurt a user.

1. **`mon-mon` is Monday alone,** though "Monday to Monday" often means every day. An 80 W television for
   `18-22` is then approved Home 100, where `daily` needs Home 200. `jul-jul` is July alone in the same way.
   NOTES.md gives that rule for months only, and `06:00-06:00` is refused for just this doubt.
2. **A night that's written as two ranges isn't one night.** A 70 W sound system on `sat` for `20-04` needs
   560 Wh, and is approved Home 200. For `20-24 00-04`, the small hours go to Saturday morning, and
   Home 100 is approved with 500 Wh.
3. **A motor that runs without stopping is started again every hour,** and `starts_per_hour` can't be 0. Take a
   100 W pump that starts at 1,450 W and runs `daily 11-19`, and a 60 W television for `daily 18-22`. A quote of
   Farm 600 (750.00) is too small for a start at 18:00, and Max 800 (1,800.00) is approved. Put the pump's
   later hours on a row with no `start_watts`, and Farm 600 is right. README.md doesn't mention that way.
4. **A shortfall of nine days reads as two.** Take 100 W for `mon-fri 00-24` in `dec`, 100 W for `sat-wed 00-24`
   in `jan`, and the quote `T,1,550,4000,300,600`. The report says that 6,236 Wh "builds up from Monday 00:00
   to Wednesday 08:00", but those 56 hours can only use 5,600 Wh. It means the Wednesday after.
5. **A surge fault can blame the wrong appliance.** A 700 W kettle and a 10 W fan that starts at 12 W share an
   hour, and Home 200 is quoted. The report says that "starting the fan takes 712 W", though the kettle alone is
   over the 600 W surge.
6. **A misspelled `months` heading in the sunshine can pass too.** Under `month`, rows for hours 18 and 19 in
   `may-aug` (300,100 and 200,50) count all year. With Home 200, an 80 W television for `daily 18-22` is then
   said to need 315 Wh, and not 430 Wh.
