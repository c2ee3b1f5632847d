// These run the real main, with the real Python, on a simulated machine. They cover the options,
// the report's tables and the exit codes. Each file in end_to_end/ covers one more topic in the
// same way, with the helpers that are `pub` here.
import glue
import server/scenarios { CommandResult, run_command, start_command }
import ./sample_sheets { example_households, example_kits, example_sunshine, households_sheet }

pub const example_report: Str = embed "../example/report.txt"

// The files that a run is given. Any that's left out is the example's.
pub data Sheets {
  households: Text = example_households,
  kits: Text = example_kits,
  sunshine: Text = example_sunshine,
}

pub const sheet_arguments = "households.csv --kits kits.csv --sunshine sunshine.csv"

pub fn Sheets.run(self, options: Str = "") -> CommandResult {
  @run_with_arguments("{sheet_arguments} {options}")
}

pub fn Sheets.run_with_arguments(self, arguments: Str) -> CommandResult {
  var ran = CommandResult {}
  @on_new_machine(() => { ran = run_command(arguments) })
  ran
}

fn Sheets.on_new_machine(self, scene: fn()) {
  files = [
    ("households.csv", @households.bytes),
    ("kits.csv", @kits.bytes),
    ("sunshine.csv", @sunshine.bytes),
  ]
  scenarios.run(main, autostart: false, files: files, scene)
}

// A household's row of the report's table, with one space between its words.
pub fn Sheets.verdict_row(self, options: Str, household: Str) -> Text {
  stdout = @run(options).stdout
  row = stdout.lines().first_where(line => line.starts_with(household)) else panic("it has a row")
  row.words().list().join(" ")
}

// A run that prints this report, and no warning.
pub fn printed(report: Str) -> CommandResult { CommandResult { stdout: "{report}\n" } }

// A run that stops at bad input.
pub fn refused(reason: Str) -> CommandResult { stopped(2, reason) }

fn python_failed(reason: Str) -> CommandResult { stopped(1, reason) }

fn stopped(exit_code: Int, reason: Str) -> CommandResult {
  CommandResult { exit_code, stderr: "evening-load: {reason}\n" }
}

test "the example" with scenarios {
  expect Sheets {}.run() == CommandResult { stdout: example_report }
}

test "dull days and charging losses can be set" with scenarios {
  expect Sheets {}.verdict_row("--dull-days 0", "Banda")
    == "Banda Home 100 260.00 right Home 100 260.00"
  expect Sheets {}.verdict_row("--dull-days 0 --charge-efficiency 50", "Banda")
    .contains("too small")
  expect Sheets {}.run("--charge-efficiency 50").stdout
    .contains("would end each week 809 Wh lower, if the dull days start on Monday.")
  expect Sheets {}.run("--dull-days 8").exit_code == 2
  expect Sheets {}.run("--charge-efficiency 0").exit_code == 2
}

test "a week may be dull from end to end" with scenarios {
  rows = """
    Achieng,light,3,5,daily,18-22,,,
    Chirwa,water pump,,40,daily,10-14,,,
    Diallo,fridge,,90,daily,00-24,15,720,3
    Eze,sound system,,120,sat-sun,20-02,,,
    """
  expected = """
    Household  Quoted     Price  Verdict    Approved   Price
    Achieng    Light 50  120.00  too small  Home 100  260.00
    Chirwa     Home 200  480.00  right      Home 200  480.00
    Diallo     Farm 600  750.00  right      Farm 600  750.00
    Eze        Home 200  480.00  too small  Shop 400  980.00

    Achieng: Light 50 is too small. Use Home 100.
      The shortcut asked for 49 W of panels, 60 Wh of battery and 15 W of inverter.
      Light 50's 50 W panels can't replace the week's use of 420 Wh.
      After charging losses, any battery would end each week 93 Wh lower.
      Home 100's 100 W panels leave a shortfall of 60 Wh, and it stores 500 Wh.

    Eze: Home 200 is too small. Use Shop 400.
      The shortcut asked for 165 W of panels, 206 Wh of battery and 120 W of inverter.
      Home 200's 200 W panels can't replace the week's use of 1,440 Wh.
      After charging losses, any battery would end each week 130 Wh lower.
      Shop 400's 400 W panels leave a shortfall of 1,066 Wh, and it stores 2,000 Wh.
    """
  sheets = Sheets { households: households_sheet(rows) }
  expect sheets.run("--dull-days 7 --charge-efficiency 60") == printed(expected)
}

test "one household is shown with every kit" with scenarios {
  expected = """
    Kit          Price  Panels   Battery  Needed  Result
    Light 50    120.00    50 W    200 Wh       -  too small: panels
    Home 100    260.00   100 W    500 Wh  695 Wh  too small: battery
    Home 200    480.00   200 W  1,000 Wh  430 Wh  will do
    Farm 600    750.00   600 W    800 Wh  320 Wh  will do
    Shop 400    980.00   400 W  2,000 Wh  320 Wh  will do
    Max 800   1,800.00   800 W  4,000 Wh  320 Wh  will do
    """
  stdout = Sheets {}.run("--household banda").stdout
  expect stdout.ends_with("\n\n{expected}\n")
  expect stdout.contains("Banda: Home 100 is too small") and not stdout.contains("Eze")
  expect Sheets {}.run("--household Zed") == refused("there's no household named Zed")
}

test "the table shows where a kit is missing, and never approves a refused quote" with scenarios {
  rows = """
    Forge,furnace,,5000,daily,18-22,,,
    Mill,grinder,,100,mon,12-13,,3001,
    Shed,saw,,800,mon,11-12,,,
    Shed,drill,,800,tue,11-12,,,
    """
  sheets = Sheets { households: example_households + rows }
  expect sheets.verdict_row("", "Forge") == "Forge no kit - not quoted no kit -"
  expect sheets.verdict_row("", "Mill") == "Mill Light 50 120.00 too small no kit -"
  expect sheets.verdict_row("", "Shed") == "Shed no kit - not quoted Max 800 1,800.00"
}

test "each part that's too small is named, and the need is rounded up" with scenarios {
  // The pump takes 301 Wh, and three joules more as it starts.
  expected = """
    Kit          Price  Panels   Battery  Needed  Result
    Light 50    120.00    50 W    200 Wh  302 Wh  too small: battery, inverter, surge
    Home 100    260.00   100 W    500 Wh  302 Wh  too small: inverter
    Home 200    480.00   200 W  1,000 Wh  302 Wh  too small: inverter
    Farm 600    750.00   600 W    800 Wh  302 Wh  will do
    Shop 400    980.00   400 W  2,000 Wh  302 Wh  will do
    Max 800   1,800.00   800 W  4,000 Wh  302 Wh  will do
    """
  sheets = Sheets { households: example_households + "Émile,pump,,301,mon,20-21,,302,\n" }
  expect sheets.run("--household ÉMILE").stdout.ends_with("\n\n{expected}\n")
}

test "bad input is named, and nothing is reported" with scenarios {
  expect Sheets {}.run_with_arguments(sheet_arguments.replace("kits.csv", "gone.csv"))
    == refused("gone.csv: no such file or folder")

  sheets = Sheets { households: example_households + "Fofana,radio,,0,daily,06-08,,,\n" }
  expect sheets.run() == refused("households.csv: line 10: watts: must be 1 to 100000")
}

test "a wrong answer from Python stops the run" with scenarios {
  shortcut.Shortcut.select_kit.answer_next(99)
  expect Sheets {}.run() == python_failed("Achieng: the old selector chose a kit that wouldn't do")
}

test "an overlooked kit stops the run" with scenarios {
  (answer, mistake) = each(
    (none, "found no kit, though one would do"),
    (some(1), "chose a dearer kit than is needed"),
  )
  sheets = Sheets { kits: example_kits + "Light 50 Plus,130,50,300,150,300\n" }
  shortcut.Shortcut.select_kit.answer_next(0)
  shortcut.Shortcut.select_kit.answer_next(answer)
  expect sheets.run() == python_failed("Achieng: the old selector {mistake}")
}

test "a failure in Python stops the run, even after other households were reviewed" with scenarios {
  shortcut.Shortcut.size_system.answer_next(shortcut.Sizes {
    panel_watts: 1,
    battery_wh: 1,
    inverter_watts: 1,
  })

  shortcut.Shortcut.size_system.answer_next(glue.LibraryError { message: "division by zero" })
  expect Sheets {}.run() == python_failed("Banda: the old Python failed: division by zero")
}

test "a reader that goes away ends the tool with 141" with scenarios {
  Sheets {}.on_new_machine(() => {
    process = start_command(sheet_arguments)
    process.close_output()
    expect process.wait_for_exit(1m) == 141
  })
}
