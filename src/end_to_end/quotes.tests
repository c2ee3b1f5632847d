// Runs main on sheets that name the kit that was really quoted.
import server/scenarios
import ../main { Sheets, printed, refused }
import ../sample_sheets { households_sheet }

const quoted_rows = """
  Banda,television,,60,daily,18:00-22:00,,,,
  Banda,light,4,5,daily,18:00-22:00,,,,home  100
  Tembo,television,,60,daily,18:00-22:00,,,,
  Tembo,light,4,5,daily,18:00-22:00,,,,
  Achieng,light,3,5,daily,18:00-22:00,,,,Shop 400
  Achieng,phone charger,,5,daily,12:00-14:00,,,,SHOP 400
  """

test "tougher weather doesn't hide a bad quote that the sheet names" with scenarios {
  expected = """
    Household  Quoted     Price  Verdict    Approved   Price
    Banda      Home 100  260.00  too small  Home 200  480.00
    Tembo      Home 200  480.00  right      Home 200  480.00
    Achieng    Shop 400  980.00  too large  Light 50  120.00

    Banda: Home 100 is too small. Use Home 200.
      The quote is taken from the sheet.
      Home 100's 100 W panels can't replace the week's use of 2,240 Wh.
      After charging losses, any battery would end each week 410 Wh lower, if the dull days start on Monday.
      Home 200's 200 W panels leave a shortfall of 540 Wh, and it stores 1,000 Wh.

    Achieng: Shop 400 is too large. Light 50 saves 860.00.
      The quote is taken from the sheet.
      Light 50's 50 W panels leave a shortfall of 69 Wh, and it stores 200 Wh.
    """
  sheets = Sheets { households: households_sheet(quoted_rows, ["quoted_kit"]) }
  expect sheets.run("--dull-days 4") == printed(expected)
}

test "a named quote is judged whatever the options, and the same kit is approved" with scenarios {
  sheets = Sheets { households: households_sheet(quoted_rows, ["quoted_kit"]) }
  for dull_days in 0..=7 {
    options = "--dull-days {dull_days} --charge-efficiency {100 - dull_days * 5}"
    named = sheets.verdict_row("{options} --household banda", "Banda")
    expect named.starts_with("Banda Home 100 260.00 ")

    // Tembo has Banda's appliances, but names no kit.
    unnamed = sheets.verdict_row(options, "Tembo")
    expect named.words().list().last_items(3) == unnamed.words().list().last_items(3)
  }
}

test "a bad quoted_kit stops the run, whichever household is asked for" with scenarios {
  (name, problem) = each(
    ("Home 150", "line 2: quoted_kit: isn't in the catalog"),
    ("Home 200", "line 4: quoted_kit: an earlier row gives this household Home 200"),
  )
  options = each("", "--household Tembo")
  rows = "Banda,fan,,9,daily,13-14,,,,{name}\n{quoted_rows}"
  sheets = Sheets { households: households_sheet(rows, ["quoted_kit"]) }
  expect sheets.run(options) == refused("households.csv: {problem}")
}
