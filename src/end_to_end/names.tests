// Runs main on names and headings that are typed in different ways.
import shlex
import server/scenarios { CommandResult }
import ../main { Sheets, example_report, printed }
import ../names { Typing, distinct_names, lamp_row, typed_twice }
import ../sample_sheets { example_households, example_kits, households_sheet }

test "a household isn't split by how its name was typed" with scenarios {
  (name, retyped) = each(
    ("Mary Banda", "Mary  Banda"),
    ("Mary Banda", "Mary\u{a0}Banda"),
    ("Banda", "\u{200e}Banda"),
    ("Ng'ang'a", "Ng\u{2019}ang\u{2019}a"),
    ("O'ktam", "O\u{2bb}ktam"),
  )
  rows = example_households.replace("Banda,television", "{name},television")
  sheets = Sheets { households: rows.replace("Banda,light", "{retyped},light") }
  expect sheets.verdict_row("", name) == "{name} Home 100 260.00 too small Home 200 480.00"
}

test "look-alike apostrophes and hyphens, and control characters, split no household"
    with scenarios {
  rows = """
    O'ktam,television,,60,daily,18-22,,,,
    O\u{2bb}ktam,light,1,5,daily,18-22,,,,
    O\u{201b}ktam,light,1,5,daily,18-22,,,,
    O`ktam,light,1,5,daily,18-22,,,,
    O\u{b4}ktam,light,1,5,daily,18-22,,,,
    Ait-Ali,television,,60,daily,18-22,,,,
    Ait\u{2011}Ali,light,1,5,daily,18-22,,,,
    Ait\u{2013}Ali,light,1,5,daily,18-22,,,,
    Ait-Ali\u{7f},light,1,5,daily,18-22,,,,
    Ait\u{1f}-Ali,light,1,5,daily,18-22,,,,Sun\u{2010}Up
    Oktam,light,1,5,daily,18-22,,,,
    Ait Ali,light,1,5,daily,18-22,,,,
    """
  expected = """
    Household  Quoted       Price  Verdict    Approved   Price
    O'ktam     Home 100    260.00  too small  Home 200  480.00
    Ait-Ali    Sun-Up    2,000.00  too large  Home 200  480.00
    Oktam      Light 50    120.00  right      Light 50  120.00
    Ait Ali    Light 50    120.00  right      Light 50  120.00

    O'ktam: Home 100 is too small. Use Home 200.
      The shortcut asked for 98 W of panels, 320 Wh of battery and 80 W of inverter.
      Home 100's 100 W panels leave a shortfall of 695 Wh, and it stores only 500 Wh.
      That builds up from Sunday 18:00 to Tuesday 22:00, if the dull days start on Monday.
      The biggest user in that time is the television.
      Home 200's 200 W panels leave a shortfall of 430 Wh, and it stores 1,000 Wh.

    Ait-Ali: Sun-Up is too large. Home 200 saves 1,520.00.
      The quote is taken from the sheet.
      Home 200's 200 W panels leave a shortfall of 430 Wh, and it stores 1,000 Wh.
    """
  sheets = Sheets {
    households: households_sheet(rows, ["quoted_kit"]),
    kits: example_kits + "Sun-Up,2000,800,4000,1500,3000\n",
  }

  expect sheets.run() == printed(expected)
}

test "a name can't put control characters in the report" with scenarios {
  sheets = Sheets { households: example_households.replace("Banda", "\"Ban\u{1b}\nda\"") }
  stdout = sheets.run().stdout
  expect stdout.lines().size == example_report.lines().size and not stdout.has(0x1b)
}

test "--household finds just the household whose name reads the same" (
  first: Typing,
  second: Typing,
) with scenarios {
  everyone = Sheets { households: typed_twice(first, second) }
  for name in distinct_names {
    rows = lamp_row(first.of(name)) + lamp_row(second.of(name))
    alone = Sheets { households: households_sheet(rows) }
    report = alone.run(shlex.join(["--household", first.of(name)])).stdout
    expect everyone.run(shlex.join(["--household", second.of(name)]))
      == CommandResult { stdout: report }
  }
}
