// Runs main on rows whose days, hours or months could be misread.
import server/scenarios
import ../main { Sheets, printed, refused }
import ../sample_sheets { example_households, households_sheet, sunshine_sheet }

test "a shop's 9-5 isn't taken for twenty hours" with scenarios {
  sheets = Sheets { households: example_households + "Shop,television,,80,daily,9-5,,,\n" }
  expect sheets.run() == refused(
    "households.csv: line 10: hours: could be morning or evening,"
      + " so use two digits on the 24-hour clock, such as 09:00-17:00"
  )
}

test "hours that are plainly on the 24-hour clock are read" with scenarios {
  rows = """
    Shop,television,,80,daily,9-17,,,
    Guard,light,2,5,daily,09-05,,,
    Bar,light,2,5,daily,18-2,,,
    Baker,light,2,5,daily,0-6,,,
    Tailor,light,2,5,daily,10-12,,,
    """
  expected = """
    Household  Quoted     Price  Verdict  Approved   Price
    Shop       Home 200  480.00  right    Home 200  480.00
    Guard      Home 100  260.00  right    Home 100  260.00
    Bar        Light 50  120.00  right    Light 50  120.00
    Baker      Light 50  120.00  right    Light 50  120.00
    Tailor     Light 50  120.00  right    Light 50  120.00
    """
  sheets = Sheets { households: households_sheet(rows) }
  expect sheets.run() == printed(expected)
}

test "bad months stop the run" with scenarios {
  rows = """
    Banda,television,,60,daily,18:00-22:00,,,,
    Banda,fan,,20,daily,13:00-17:00,,,,summer
    """
  expect Sheets { households: households_sheet(rows, ["months"]) }.run() == refused(
    "households.csv: line 3: months: expected months such as nov-feb or jun aug,"
      + " or a blank for all year"
  )

  (hours, problem) = each(
    (
      "12,760,230,jan-jun\n12,700,200,jul-dec\n11,760,230,nov-feb\n11,700,200,feb-oct",
      "line 5: hour: is listed twice",
    ),
    ("11,760,230,may-feb\n12,760,230,may-feb", "the week has no sunshine at all in March"),
  )
  expect Sheets { sunshine: sunshine_sheet(hours, ["months"]) }.run()
    == refused("sunshine.csv: {problem}")
}

test "mon-mon isn't taken for Monday alone, nor jul-jul for July" with scenarios {
  same_day =
    "days: a range that ends on the day it starts is unclear, so write one day, such as mon,"
      + " or daily for every day"
  same_month =
    "months: a range that ends in the month it starts is unclear, so write one month, such"
      + " as jul, or a blank for all year"
  (sheets, reason) = each(
    (
      Sheets { households: households_sheet("Amara,television,,80,mon-mon,18-22,,,") },
      "households.csv: line 2: {same_day}",
    ),
    (
      Sheets {
        households: households_sheet("Amara,television,,80,daily,18-22,,,,jul-jul", ["months"]),
      },
      "households.csv: line 2: {same_month}",
    ),
    (
      Sheets { sunshine: sunshine_sheet("12,760,230,\n18,300,100,mar Jul-jul", ["months"]) },
      "sunshine.csv: line 3: {same_month}",
    ),
  )
  expect sheets.run() == refused(reason)
}
