// Runs main on cases that README.md lists under Limits. If one of these changes, so should that
// list.
import server/scenarios
import ../main { Sheets, printed }
import ../sample_sheets { example_kits, households_sheet }

test "two ranges aren't one night, a motor starts every hour, and a surge names the motor"
    with scenarios {
  rows = """
    One night,sound system,,70,sat,20-04,,,,Home 100
    Two ranges,sound system,,70,sat,20-24 00-04,,,,Home 100
    One row,pump,,100,daily,11-19,,1450,,Farm 600
    One row,television,,60,daily,18-22,,,,
    Two rows,pump,,100,daily,11-12,,1450,,Farm 600
    Two rows,pump,,100,daily,12-19,,,,
    Two rows,television,,60,daily,18-22,,,,
    Kettle,kettle,,700,mon,12-13,5,,,Home 200
    Kettle,fan,,10,mon,12-13,,12,,
    """
  expected = """
    Household   Quoted     Price  Verdict    Approved     Price
    One night   Home 100  260.00  too small  Home 200    480.00
    Two ranges  Home 100  260.00  right      Home 100    260.00
    One row     Farm 600  750.00  too small  Max 800   1,800.00
    Two rows    Farm 600  750.00  right      Farm 600    750.00
    Kettle      Home 200  480.00  too small  Max 800   1,800.00

    One night: Home 100 is too small. Use Home 200.
      The quote is taken from the sheet.
      Home 100's 100 W panels leave a shortfall of 560 Wh, and it stores only 500 Wh.
      That builds up from Saturday 20:00 to Sunday 04:00, if the dull days start on Monday.
      The biggest user in that time is the sound system.
      Home 200's 200 W panels leave a shortfall of 560 Wh, and it stores 1,000 Wh.

    One row: Farm 600 is too small. Use Max 800.
      The quote is taken from the sheet.
      Farm 600's inverter surges to 1,500 W, but starting the pump takes 1,510 W on Monday 18:00.
      Max 800's 800 W panels leave a shortfall of 509 Wh, and it stores 4,000 Wh.

    Kettle: Home 200 is too small. Use Max 800.
      The quote is taken from the sheet.
      Home 200's inverter gives 300 W, but the load is 710 W on Monday 12:00.
      Home 200's inverter surges to 600 W, but starting the fan takes 712 W on Monday 12:00.
      Max 800's 800 W panels leave a shortfall of 0 Wh, and it stores 4,000 Wh.
    """
  sheets = Sheets { households: households_sheet(rows, ["quoted_kit"]) }
  expect sheets.run() == printed(expected)
}

test "the shortcut adds up loads of different months, and its margin is blamed" with scenarios {
  rows = "Ada,fan,,60,daily,18-22,,,,jan-mar\nAda,lamp,,60,daily,18-22,,,,jun-aug"
  stdout = Sheets { households: households_sheet(rows, ["months"]) }.run().stdout
  expect stdout.lines()[3..6] == [
    "Ada: Home 200 is too large. Home 100 saves 220.00.",
    "  The shortcut asked for 147 W of panels, 480 Wh of battery and 120 W of inverter.",
    "  The shortcut adds a fixed margin, but Home 100's 100 W panels replace the week's use.",
  ]
}

test "a direction mark or a control character is printed as U+FFFD in an explanation"
    with scenarios {
  kits = example_kits.replace("Home 200", "Home 200{each("\u{200e}", "\u{1f}")}")
  expect Sheets { kits }.run().stdout
    .contains("Banda: Home 100 is too small. Use Home 200\u{fffd}.")
}
