// These run the real main, with the real Python, on a simulated machine.
import glue
import server/scenarios { CommandResult, run_command, start_command, write_file }
import ./sample_sheets { example_households, example_kits, example_sunshine }
import ./names { Typing }

const households_csv: Str = embed "../example/households.csv"
const kits_csv: Str = embed "../example/kits.csv"
const sunshine_csv: Str = embed "../example/sunshine.csv"
pub const example_report: Str = embed "../example/report.txt"

const example = "households.csv --kits kits.csv --sunshine sunshine.csv"

fn with_example(scene: fn()) {
  files = [
    ("households.csv", households_csv),
    ("kits.csv", kits_csv),
    ("sunshine.csv", sunshine_csv),
  ]
  scenarios.run(main, autostart: false, files: files.map(x => (x.0, x.1.bytes)), scene)
}

// The files that a run is given. Any that's left out is the example's.
pub data Sheets {
  households: Text = example_households,
  kits: Text = example_kits,
  sunshine: Text = example_sunshine,
}

pub const sheet_arguments = "households.csv --kits kits.csv --sunshine sunshine.csv"

pub fn Sheets.run(self, options: Str = "") -> CommandResult {
  @run_with_arguments("{sheet_arguments} {options}")
}

pub fn Sheets.run_with_arguments(self, arguments: Str) -> CommandResult {
  var ran = CommandResult {}
  @on_new_machine(() => { ran = run_command(arguments) })
  ran
}

fn Sheets.on_new_machine(self, scene: fn()) {
  files = [
    ("households.csv", @households.bytes),
    ("kits.csv", @kits.bytes),
    ("sunshine.csv", @sunshine.bytes),
  ]
  scenarios.run(main, autostart: false, files: files, scene)
}

// A household's row of the report's table, with one space between its words.
pub fn Sheets.verdict_row(self, options: Str, household: Str) -> Text {
  stdout = @run(options).stdout
  row = stdout.lines().first_where(line => line.starts_with(household)) else panic("it has a row")
  row.words().list().join(" ")
}

// A run that prints this report, and no warning.
pub fn printed(report: Str) -> CommandResult { CommandResult { stdout: "{report}\n" } }

// A run that stops at bad input.
pub fn refused(reason: Str) -> CommandResult { stopped(2, reason) }

fn python_failed(reason: Str) -> CommandResult { stopped(1, reason) }

fn stopped(exit_code: Int, reason: Str) -> CommandResult {
  CommandResult { exit_code, stderr: "evening-load: {reason}\n" }
}

fn verdict_row(options: Str, household: Str) -> Text {
  stdout = run_command("{example} {options}").stdout
  row = stdout.lines().first_where(line => line.starts_with(household)) else panic("it has a row")
  row.words().list().join(" ")
}

fn with_quotes(rows: Str) -> Text { "{households_csv.lines()[0]},quoted_kit\n{rows}\n" }

test "the example" with scenarios {
  expect Sheets {}.run() == CommandResult { stdout: example_report }
}

test "dull days and charging losses can be set" with scenarios {
  expect Sheets {}.verdict_row("--dull-days 0", "Banda")
    == "Banda Home 100 260.00 right Home 100 260.00"
  expect Sheets {}.verdict_row("--dull-days 0 --charge-efficiency 50", "Banda")
    .contains("too small")
  expect Sheets {}.run("--charge-efficiency 50").stdout
    .contains("would end each week 809 Wh lower, if the dull days start on Monday.")
  expect Sheets {}.run("--dull-days 8").exit_code == 2
  expect Sheets {}.run("--charge-efficiency 0").exit_code == 2
}

test "one household is shown with every kit" with scenarios {
  expected = """
    Kit          Price  Panels   Battery  Needed  Result
    Light 50    120.00    50 W    200 Wh       -  too small: panels
    Home 100    260.00   100 W    500 Wh  695 Wh  too small: battery
    Home 200    480.00   200 W  1,000 Wh  430 Wh  will do
    Farm 600    750.00   600 W    800 Wh  320 Wh  will do
    Shop 400    980.00   400 W  2,000 Wh  320 Wh  will do
    Max 800   1,800.00   800 W  4,000 Wh  320 Wh  will do
    """
  stdout = Sheets {}.run("--household banda").stdout
  expect stdout.ends_with("\n\n{expected}\n")
  expect stdout.contains("Banda: Home 100 is too small") and not stdout.contains("Eze")
  expect Sheets {}.run("--household Zed") == refused("there's no household named Zed")
}

test "the table shows where a kit is missing, and never approves a refused quote" with scenarios {
  rows = """
    Forge,furnace,,5000,daily,18-22,,,
    Mill,grinder,,100,mon,12-13,,3001,
    Shed,saw,,800,mon,11-12,,,
    Shed,drill,,800,tue,11-12,,,
    """
  sheets = Sheets { households: example_households + rows }
  expect sheets.verdict_row("", "Forge") == "Forge no kit - not quoted no kit -"
  expect sheets.verdict_row("", "Mill") == "Mill Light 50 120.00 too small no kit -"
  expect sheets.verdict_row("", "Shed") == "Shed no kit - not quoted Max 800 1,800.00"
}

test "each part that's too small is named, and the need is rounded up" with scenarios {
  // The pump takes 301 Wh, and three joules more as it starts.
  expected = """
    Kit          Price  Panels   Battery  Needed  Result
    Light 50    120.00    50 W    200 Wh  302 Wh  too small: battery, inverter, surge
    Home 100    260.00   100 W    500 Wh  302 Wh  too small: inverter
    Home 200    480.00   200 W  1,000 Wh  302 Wh  too small: inverter
    Farm 600    750.00   600 W    800 Wh  302 Wh  will do
    Shop 400    980.00   400 W  2,000 Wh  302 Wh  will do
    Max 800   1,800.00   800 W  4,000 Wh  302 Wh  will do
    """
  sheets = Sheets { households: example_households + "Émile,pump,,301,mon,20-21,,302,\n" }
  expect sheets.run("--household ÉMILE").stdout.ends_with("\n\n{expected}\n")
}

test "bad input is named, and nothing is reported" with scenarios {
  expect Sheets {}.run_with_arguments(sheet_arguments.replace("kits.csv", "gone.csv"))
    == refused("gone.csv: no such file or folder")

  sheets = Sheets { households: example_households + "Fofana,radio,,0,daily,06-08,,,\n" }
  expect sheets.run() == refused("households.csv: line 10: watts: must be 1 to 100000")
}

test "a wrong answer from Python stops the run" with scenarios {
  shortcut.Shortcut.select_kit.answer_next(99)
  expect Sheets {}.run() == python_failed("Achieng: the old selector chose a kit that wouldn't do")
}

test "an overlooked kit stops the run" with scenarios {
  (answer, mistake) = each(
    (none, "found no kit, though one would do"),
    (some(1), "chose a dearer kit than is needed"),
  )
  sheets = Sheets { kits: example_kits + "Light 50 Plus,130,50,300,150,300\n" }
  shortcut.Shortcut.select_kit.answer_next(0)
  shortcut.Shortcut.select_kit.answer_next(answer)
  expect sheets.run() == python_failed("Achieng: the old selector {mistake}")
}

test "a failure in Python stops the run, even after other households were reviewed" with scenarios {
  shortcut.Shortcut.size_system.answer_next(shortcut.Sizes {
    panel_watts: 1,
    battery_wh: 1,
    inverter_watts: 1,
  })

  shortcut.Shortcut.size_system.answer_next(glue.LibraryError { message: "division by zero" })
  expect Sheets {}.run() == python_failed("Banda: the old Python failed: division by zero")
}

test "a reader that goes away ends the tool with 141" with scenarios {
  Sheets {}.on_new_machine(() => {
    process = start_command(sheet_arguments)
    process.close_output()
    expect process.wait_for_exit(1m) == 141
  })
}

const seasons_sunshine_csv: Str = embed "../example/seasons-sunshine.csv"

fn with_months(rows: Str) -> Text { "{households_csv.lines()[0]},months,quoted_kit\n{rows}\n" }

const old_150 = "Old 150,300,150,700,300,600,yes"

// The example's kits, which are all still sold, and then one more row.
fn kits_with(heading: Str, row: Str) -> Text {
  sold = kits_csv.lines()[1..].map(line => "{line},\n").join("")
  "{kits_csv.lines()[0]},{heading}\n{sold}{row}\n"
}

test "no column is lost to an unseen character in its heading" with scenarios {
  rows = """
    household,appliance,count,\u{a0}watts,days,hours,minutes_per_hour,start_watts,starts_per_hour,quoted_kit\u{200b}
    Banda,television,,60,daily,18:00-22:00,,,,
    Banda,light,4,5,daily,18:00-22:00,,,,
    Chirwa,television,,60,daily,18:00-22:00,,,,Max 800
    """
  hours = sunshine_csv.lines()[1..].map(row => "{row},\n").join("")
  expected = """
    Household  Quoted       Price  Verdict    Approved   Price
    Banda      Home 100    260.00  too small  Home 200  480.00
    Chirwa     Max 800   1,800.00  too large  Home 100  260.00

    Banda: Home 100 is too small. Use Home 200.
      The shortcut asked for 95 W of panels, 320 Wh of battery and 80 W of inverter.
      Home 100 fails in every month.
      In January, Home 100's 100 W panels leave a shortfall of 695 Wh, and it stores only 500 Wh.
      That builds up from Sunday 18:00 to Tuesday 22:00, if the dull days start on Monday.
      The biggest user in that time is the television.
      In January, Home 200's 200 W panels leave a shortfall of 430 Wh, and it stores 1,000 Wh.

    Chirwa: Max 800 is too large. Home 100 saves 1,540.00.
      The quote is taken from the sheet.
      In January, Home 100's 100 W panels leave a shortfall of 455 Wh, and it stores 500 Wh.
    """
  with_example(() => {
    write_file("kits.csv", kits_with(each("withdrawn\u{a0}", "withdrawn\u{200b}"), old_150))
    expect run_command(example) == CommandResult { stdout: example_report }

    write_file("households.csv", rows)
    write_file(
      "sunshine.csv",
      "hour,clear,dull,\u{200e}Months\n{hours}18,300,100,may-aug\n19,200,50,may-aug\n",
    )
    expect run_command(example) == printed(expected)
  })
}

test "two headings that read the same are refused" with scenarios {
  with_example(() => {
    write_file("households.csv", "{households_csv.lines()[0]},months,months\u{a0}\n")
    expect run_command(example) == refused("households.csv: line 1: two columns have the same name")
  })
}

test "a misspelled heading isn't guessed at, but is named with its sheet" with scenarios {
  with_example(() => {
    write_file("k.csv", kits_with("withdraw", old_150))
    ran = run_command(example.replace("kits.csv", "./k.csv"))
    expect ran.exit_code == 0 and ran.stdout.contains("Banda: Home 100 is too small. Use Old 150.")
    expect ran.stderr == "evening-load: ./k.csv: ignoring the column \"withdraw\"\n"
  })
}

// Each sheet has all of its columns, and its optional ones change the report.
table SheetFile | file: Str {
  households    | "households.csv"
  kits          | "kits.csv"
  sunshine      | "sunshine.csv"
}

fn SheetFile.lines(self) -> List<Text> {
  text: Text = match self {
    :households => with_months("Banda,television,2,40,daily,18-22,50,90,2,jun-aug,Max 800")
    :kits => kits_with("withdrawn", old_150)
    :sunshine => seasons_sunshine_csv
  }

  text.lines().map(line => Text(line))
}

fn SheetFile.headings(self) -> List<Text> { @lines()[0].split(',').map(heading => Text(heading)) }

// Any headings beyond the sheet's own get columns of their own, which are filled with question
// marks.
fn SheetFile.write(self, headings: [Text]) {
  more_cells = ",?".repeat(headings.size - @headings().size)
  rows = @lines()[1..].map(row => "{row}{more_cells}\n").join("")
  write_file(@file, "{headings.map(heading => "\"{heading}\"").join(",")}\n{rows}")
}

fn with_every_column(scene: fn()) {
  with_example(() => {
    for sheet in SheetFile.all { sheet.write(sheet.headings()) }
    scene()
  })
}

test "headings match just as names do, in every sheet" (
  sheet: SheetFile,
  typing: Typing,
  repeated: u8,
) with scenarios {
  with_every_column(() => {
    report = run_command(example).stdout
    retyped = sheet.headings().map(heading => typing.of(heading))
    sheet.write(retyped)
    expect run_command(example) == CommandResult { stdout: report }

    sheet.write(sheet.headings() + [retyped[repeated % retyped.size]])
    expect run_command(example) == refused("{sheet.file}: line 1: two columns have the same name")
  })
}

// A heading from any of the sheets, which may have lost a letter.
data StrayHeading { sheet: SheetFile, column: u8, lost_letter: u8?, is_upper: Bool }

fn StrayHeading.typed(self) -> Text {
  headings = @sheet.headings()
  var letters = headings[@column % headings.size].char_list()
  if @lost_letter is some(at) { _ = letters.remove(at % letters.size) }
  spelled = letters.map(letter => "{letter}").join("")
  if @is_upper { spelled.upper_ascii() } else { spelled }
}

test "each column that isn't read is named once, and changes nothing else" (
  strays: [(SheetFile, StrayHeading); 5],
  blank: Typing,
  shows_one_household: Bool,
) with scenarios {
  command = if shows_one_household { "{example} --household banda" } else { example }
  with_every_column(() => {
    report = run_command(command).stdout
    var warnings = ""
    for sheet in SheetFile.all {
      var headings = sheet.headings() + [blank.of(" "), ""]
      for (target, stray) in strays {
        heading = stray.typed()
        if target != sheet or headings.any(other => other.equals_no_case_ascii(heading)) {
          continue
        }

        headings.push(heading)
        warnings.add("evening-load: {sheet.file}: ignoring the column \"{heading}\"\n")
      }

      sheet.write(headings)
    }

    expect run_command(command) == CommandResult { stdout: report, stderr: warnings }
  })
}

test "a warning has the heading as it was typed, on one line" with scenarios {
  with_example(() => {
    write_file("kits.csv", kits_with("\" Agent's\nNotes\u{a0}\"", old_150))
    expect run_command(example).stderr
      == "evening-load: kits.csv: ignoring the column \"Agent's\\x0aNotes\"\n"
  })
}

test "a run that's refused gives only its reason, and no warning" with scenarios {
  with_example(() => {
    write_file("kits.csv", kits_with("withdraw", old_150))
    expect run_command("{example} --household Zed") == refused("there's no household named Zed")
  })
}
