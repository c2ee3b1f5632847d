// Runs main on names and headings that are typed in different ways.
import shlex
import server/scenarios { CommandResult }
import ../main { Sheets, example_report, printed, refused, sheet_arguments }
import ../names { Typing, distinct_names, lamp_row, typed_twice }
import ../sample_sheets {
  add_column, example_households, example_kits, example_sunshine, households_sheet,
  seasons_sunshine,
}

test "a household isn't split by how its name was typed" with scenarios {
  (name, retyped) = each(
    ("Mary Banda", "Mary  Banda"),
    ("Mary Banda", "Mary\u{a0}Banda"),
    ("Banda", "\u{200e}Banda"),
    ("Ng'ang'a", "Ng\u{2019}ang\u{2019}a"),
    ("O'ktam", "O\u{2bb}ktam"),
  )
  rows = example_households.replace("Banda,television", "{name},television")
  sheets = Sheets { households: rows.replace("Banda,light", "{retyped},light") }
  expect sheets.verdict_row("", name) == "{name} Home 100 260.00 too small Home 200 480.00"
}

test "look-alike apostrophes and hyphens, and control characters, split no household"
    with scenarios {
  rows = """
    O'ktam,television,,60,daily,18-22,,,,
    O\u{2bb}ktam,light,1,5,daily,18-22,,,,
    O\u{201b}ktam,light,1,5,daily,18-22,,,,
    O`ktam,light,1,5,daily,18-22,,,,
    O\u{b4}ktam,light,1,5,daily,18-22,,,,
    Ait-Ali,television,,60,daily,18-22,,,,
    Ait\u{2011}Ali,light,1,5,daily,18-22,,,,
    Ait\u{2013}Ali,light,1,5,daily,18-22,,,,
    Ait-Ali\u{7f},light,1,5,daily,18-22,,,,
    Ait\u{1f}-Ali,light,1,5,daily,18-22,,,,Sun\u{2010}Up
    Oktam,light,1,5,daily,18-22,,,,
    Ait Ali,light,1,5,daily,18-22,,,,
    """
  expected = """
    Household  Quoted       Price  Verdict    Approved   Price
    O'ktam     Home 100    260.00  too small  Home 200  480.00
    Ait-Ali    Sun-Up    2,000.00  too large  Home 200  480.00
    Oktam      Light 50    120.00  right      Light 50  120.00
    Ait Ali    Light 50    120.00  right      Light 50  120.00

    O'ktam: Home 100 is too small. Use Home 200.
      The shortcut asked for 98 W of panels, 320 Wh of battery and 80 W of inverter.
      Home 100's 100 W panels leave a shortfall of 695 Wh, and it stores only 500 Wh.
      That builds up from Sunday 18:00 to Tuesday 22:00, if the dull days start on Monday.
      The biggest user in that time is the television.
      Home 200's 200 W panels leave a shortfall of 430 Wh, and it stores 1,000 Wh.

    Ait-Ali: Sun-Up is too large. Home 200 saves 1,520.00.
      The quote is taken from the sheet.
      Home 200's 200 W panels leave a shortfall of 430 Wh, and it stores 1,000 Wh.
    """
  sheets = Sheets {
    households: households_sheet(rows, ["quoted_kit"]),
    kits: example_kits + "Sun-Up,2000,800,4000,1500,3000\n",
  }

  expect sheets.run() == printed(expected)
}

test "a name can't put control characters in the report" with scenarios {
  sheets = Sheets { households: example_households.replace("Banda", "\"Ban\u{1b}\nda\"") }
  stdout = sheets.run().stdout
  expect stdout.lines().size == example_report.lines().size and not stdout.has(0x1b)
}

test "--household finds just the household whose name reads the same" (
  first: Typing,
  second: Typing,
) with scenarios {
  everyone = Sheets { households: typed_twice(first, second) }
  for name in distinct_names {
    rows = lamp_row(first.of(name)) + lamp_row(second.of(name))
    alone = Sheets { households: households_sheet(rows) }
    report = alone.run(shlex.join(["--household", first.of(name)])).stdout
    expect everyone.run(shlex.join(["--household", second.of(name)]))
      == CommandResult { stdout: report }
  }
}

// A withdrawn kit, which Banda is told to use if the `withdrawn` column is lost.
const old_150 = "Old 150,300,150,700,300,600,yes"

test "no column is lost to an unseen character in its heading" with scenarios {
  kits = add_column(example_kits, each("withdrawn\u{a0}", "withdrawn\u{200b}")) + old_150
  expect Sheets { kits }.run() == CommandResult { stdout: example_report }

  rows = """
    Banda,television,,60,daily,18:00-22:00,,,,
    Banda,light,4,5,daily,18:00-22:00,,,,
    Chirwa,television,,60,daily,18:00-22:00,,,,Max 800
    """
  evenings = "18,300,100,may-aug\n19,200,50,may-aug"
  expected = """
    Household  Quoted       Price  Verdict    Approved   Price
    Banda      Home 100    260.00  too small  Home 200  480.00
    Chirwa     Max 800   1,800.00  too large  Home 100  260.00

    Banda: Home 100 is too small. Use Home 200.
      The shortcut asked for 95 W of panels, 320 Wh of battery and 80 W of inverter.
      Home 100 fails in every month.
      In January, Home 100's 100 W panels leave a shortfall of 695 Wh, and it stores only 500 Wh.
      That builds up from Sunday 18:00 to Tuesday 22:00, if the dull days start on Monday.
      The biggest user in that time is the television.
      In January, Home 200's 200 W panels leave a shortfall of 430 Wh, and it stores 1,000 Wh.

    Chirwa: Max 800 is too large. Home 100 saves 1,540.00.
      The quote is taken from the sheet.
      In January, Home 100's 100 W panels leave a shortfall of 455 Wh, and it stores 500 Wh.
    """
  sheets = Sheets {
    households: households_sheet(rows, ["quoted_kit\u{200b}"]).replace(",watts", ",\u{a0}watts"),
    kits,
    sunshine: add_column(example_sunshine, "\u{200e}Months") + evenings,
  }

  expect sheets.run() == printed(expected)
}

test "two headings that read the same are refused" with scenarios {
  expect Sheets { households: households_sheet("", ["months", "months\u{a0}"]) }.run()
    == refused("households.csv: line 1: two columns have the same name")
}

test "a misspelled heading isn't guessed at, but is named with its sheet" with scenarios {
  sheets = Sheets { kits: add_column(example_kits, "withdraw") + old_150 }
  ran = sheets.run_with_arguments(sheet_arguments.replace("kits.csv", "./kits.csv"))
  expect ran.exit_code == 0 and ran.stdout.contains("Banda: Home 100 is too small. Use Old 150.")
  expect ran.stderr == "evening-load: ./kits.csv: ignoring the column \"withdraw\"\n"
}

test "a misspelled heading stops the run if its column has to be there" with scenarios {
  households = households_sheet("Chirwa,water pump,,300,daily,11-14,,1200,")
  expect Sheets { households: households.replace("start_watts", "start_wats") }.run()
    == refused("households.csv: there's no column named start_watts")
}

test "one sheet's optional column is ignored in another" with scenarios {
  expected = """
    Household  Quoted     Price  Verdict    Approved   Price
    Banda      Home 100  260.00  too small  Home 200  480.00

    Banda: Home 100 is too small. Use Home 200.
      The shortcut asked for 98 W of panels, 320 Wh of battery and 80 W of inverter.
      Home 100's 100 W panels leave a shortfall of 695 Wh, and it stores only 500 Wh.
      That builds up from Sunday 18:00 to Tuesday 22:00, if the dull days start on Monday.
      The biggest user in that time is the television.
      Home 200's 200 W panels leave a shortfall of 430 Wh, and it stores 1,000 Wh.
    """
  warnings = """
    evening-load: households.csv: ignoring the column "withdrawn"
    evening-load: kits.csv: ignoring the column "months"
    evening-load: sunshine.csv: ignoring the column "quoted_kit"
    """
  sheets = Sheets {
    households: households_sheet("Banda,television,,80,daily,18-22,,,,yes,,", [
      "withdrawn", "", "",
    ]),
    kits: add_column(example_kits, "months", "jan"),
    sunshine: add_column(example_sunshine, "quoted_kit", "Max 800"),
  }

  expect sheets.run() == CommandResult { ..printed(expected), stderr: "{warnings}\n" }
}

test "a warning has the heading as it was typed, on one line" with scenarios {
  sheets = Sheets { kits: add_column(example_kits, "\" Agent's\nNotes\u{a0}\"") + old_150 }
  expect sheets.run().stderr
    == "evening-load: kits.csv: ignoring the column \"Agent's\\x0aNotes\"\n"
}

test "a run that's refused gives only its reason, and no warning" with scenarios {
  sheets = Sheets { kits: add_column(example_kits, "withdraw") + old_150 }
  expect sheets.run("--household Zed") == refused("there's no household named Zed")
}

table SheetFile | file: Str {
  households    | "households.csv"
  kits          | "kits.csv"
  sunshine      | "sunshine.csv"
}

fn Sheets.text_of(self, sheet: SheetFile) -> edit Text {
  match sheet {
    :households => @households
    :kits => @kits
    :sunshine => @sunshine
  }
}

// Each sheet has all of its columns, and its optional ones change the report.
fn every_column() -> Sheets {
  row = "Banda,television,2,40,daily,18-22,50,90,2,jun-aug,Max 800"
  Sheets {
    households: households_sheet(row, ["months", "quoted_kit"]),
    kits: add_column(example_kits, "withdrawn") + old_150,
    sunshine: seasons_sunshine,
  }
}

fn SheetFile.headings(self) -> List<Text> {
  every_column().text_of(self).lines()[0].split(',').map(heading => Text(heading))
}

// Any headings beyond the sheet's own get columns of their own, which are filled with question
// marks.
fn Sheets.set_headings(edit self, sheet: SheetFile, headings: [Text]) {
  more_cells = ",?".repeat(headings.size - sheet.headings().size)
  rows = every_column().text_of(sheet).lines()[1..].map(row => "{row}{more_cells}\n").join("")
  @text_of(sheet) = "{headings.map(heading => "\"{heading}\"").join(",")}\n{rows}"
}

test "headings match just as names do, in every sheet" (
  sheet: SheetFile,
  typing: Typing,
  repeated: u8,
) with scenarios {
  var sheets = every_column()
  report = sheets.run().stdout
  retyped = sheet.headings().map(heading => typing.of(heading))
  sheets.set_headings(sheet, retyped)
  expect sheets.run() == CommandResult { stdout: report }

  sheets.set_headings(sheet, sheet.headings() + [retyped[repeated % retyped.size]])
  expect sheets.run() == refused("{sheet.file}: line 1: two columns have the same name")
}

// A heading from any of the sheets, which may have lost a letter.
data StrayHeading { sheet: SheetFile, column: u8, lost_letter: u8?, is_upper: Bool }

fn StrayHeading.typed(self) -> Text {
  headings = @sheet.headings()
  var letters = headings[@column % headings.size].char_list()
  if @lost_letter is some(at) { _ = letters.remove(at % letters.size) }
  spelled = letters.map(letter => "{letter}").join("")
  if @is_upper { spelled.upper_ascii() } else { spelled }
}

test "each column that isn't read is named once, and changes nothing else" (
  strays: [(SheetFile, StrayHeading); 5],
  blank: Typing,
  shows_one_household: Bool,
) with scenarios {
  options = if shows_one_household { "--household banda" } else { "" }
  var sheets = every_column(), warnings = ""
  report = sheets.run(options).stdout
  for sheet in SheetFile.all {
    var headings = sheet.headings() + [blank.of(" "), ""]
    for (target, stray) in strays {
      heading = stray.typed()
      if target != sheet or headings.any(other => other.equals_no_case_ascii(heading)) { continue }
      headings.push(heading)
      warnings.add("evening-load: {sheet.file}: ignoring the column \"{heading}\"\n")
    }

    sheets.set_headings(sheet, headings)
  }

  expect sheets.run(options) == CommandResult { stdout: report, stderr: warnings }
}
