# Reviews

## 2027-01-09, at 57fde86
I found two small bugs, and no wrong verdict for a sheet that was read as it was meant. The cases use the
files in example/ and the default options, unless they say otherwise.

### What I tried
- 2,000 generated households against a simulation of my own, with months, motors, tied prices, kits with
  no battery, withdrawn kits and named quotes. The quote, verdict, approved kit, `--household` table and
  the stretch of each battery fault all agreed.
- Odd headings, names, prices, watts, days, hours, options and `withdrawn` cells. Byte order marks, line
  endings, other encodings, stray quotes, and sheets that are empty, cut short or pasted twice.
- Links, pipes, the report as its own input, and a stray solar_sizing.py in the working folder.
- 100,000 households (22 s), 10,000 rows in one household (1 s), and 10,000 kits with `--household` (12 s).

### Bugs
**1. A heading that's spelled right is ignored if an invisible character follows it, so a withdrawn kit is
offered.** Here `withdrawn` ends with a no-break space, as text that's pasted from a web page can:

    printf 'kit,price,panel_watts,battery_wh,inverter_watts,surge_watts,withdrawn\302\240
    Home 100,260,100,500,300,600,
    Home 200,480,200,1000,300,600,
    Old 150,300,150,700,300,600,yes
    ' > k.csv
    tmp/main example/households.csv --kits k.csv --sunshine example/sunshine.csv --household Banda

- Right: "Use Home 200.", as with a plain space there, or else a refusal. Rule 10 says that I'm never told to
  change to a kit that's no longer sold. NOTES.md excuses a misspelled heading, but this one looks exactly
  right, and the same space after `yes` is accepted.
- Seen: "Banda: Home 100 is too small. Use Old 150.", with exit code 0 and no warning. A zero-width space
  does the same.
- The no-break space also hides `quoted_kit`: Banda's named Max 800 is dropped, and Home 100 is judged. And
  it hides the households' `months`: the household in case 5 below is approved Home 200, not Home 100.

**2. A long seasonal list takes minutes with a large catalog.** Copy Okello's three rows in
seasons-households.csv for 10,000 households, and use seasons-sunshine.csv. For n from 1 to 40, list the kit
`K{n},{100n},{50n},{200n},1000,2000`.

- Right: seconds. Everyone is quoted K4 and approved K3, and K1 to K6 alone give the same report, byte for
  byte, in about 30 s.
- Seen: 168 s and 180 s, in two runs of a release build. 2,000 households take 32 s, or 5 s with six kits.
  The answers aren't affected.

### For the owner to decide
README.md or NOTES.md names all of these but case 5. I ran each, and each could hurt a user.

1. **A 1 Wh battery passes for any brief load.** A 1,000 W kettle runs for five minutes at noon. The kit
   `Tiny,100,400,1,1500,3000` is approved, and a quote with 1,000 Wh is called too large. Tiny's panels give
   92 W on a dull day, so its battery would last four seconds.
2. **An approved battery can run out at a second turn of the month.** Take 100 W loads for `daily 18-22` in
   January, `daily 00-04` in February and `mon 00-06` in March. Both skies give 1,000 in hours 10 to 13, and
   charging is 100% efficient. A kit with 100 W of panels and 800 Wh is approved. Run through 2027's
   calendar, it needs 1,000 Wh on 1 March.
3. **A month's last night is cut off at midnight.** A 60 W lamp runs 18:00-06:00 in December, and a 150 W pump
   04:00-06:00 in January. With `--dull-days 0`, Home 200 is approved, and said to need 720 Wh. If the lamp
   burns until dawn on 1 January, that night takes 1,020 Wh, and it stores 1,000.
4. **A withdrawn quote that works gets three different answers** (the open question in NOTES.md). Name Old 150
   for Banda. At 300.00 it's "right", but Home 200 is approved at 480.00. If no kit that's still sold would do,
   it's "right" beside "no kit". At 480.00 it's approved itself, and the main report never says that it's
   no longer sold, so an agent may try to supply it.
5. **An explanation can leave out the real reason.** Two 60 W loads run daily for `18-22`, one in `jan-mar` and
   one in `jun-aug`. Home 200 is too large, and the reason given is "The shortcut adds a fixed margin". Without
   the margin it would still ask for 118 W, which is more than the approved Home 100 has. Nothing says that
   the shortcut counted both loads all year.
6. **A misspelled optional heading is ignored without a word.** Under `withdraw`, Banda is told to use Old 150.
7. **Some slips in a cell are read as something else.** Max 800 at `1.800` costs 1.80, and is approved for Banda.
   A 60 W television for `08:00-05:00` runs for 21 hours, and is approved Max 800.
8. **Withdrawing a kit can hide a bad quote.** Withdraw Home 100, and Banda's "too small" becomes "right",
   since the shortcut now quotes Home 200. Only `quoted_kit` keeps the real quote.

The cases that the owner has already decided in NOTES.md aren't listed again.
