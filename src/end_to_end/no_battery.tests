// Runs main on catalogs that have a kit with no battery.
import server/scenarios
import ../main { Sheets, printed }
import ../sample_sheets { example_households, households_sheet, kits_sheet, seasons_sunshine }

const direct_kits = """
  Direct,500,800,0,1500,3000
  Max 800,1800,800,4000,1500,3000
  """

test "a kit with no battery isn't approved for a kettle that it can't boil" with scenarios {
  expected = """
    Household  Quoted      Price  Verdict  Approved     Price
    Phiri      Max 800  1,800.00  right    Max 800   1,800.00

    Kit         Price  Panels   Battery  Needed  Result
    Direct     500.00   800 W      0 Wh    0 Wh  too small: no battery
    Max 800  1,800.00   800 W  4,000 Wh    0 Wh  will do
    """
  sheets = Sheets {
    kits: kits_sheet(direct_kits),
    households: example_households + "Phiri,kettle,1,1400,daily,12:00-13:00,5,,\n",
  }

  expect sheets.run("--household Phiri") == printed(expected)
}

test "a kit with no battery is judged under the weaker sky that the week has" with scenarios {
  rows = """
    Level,fan,,184,daily,11:00-13:00,30,,,Direct
    Over,fan,,185,daily,11:00-13:00,30,,,Direct
    Motor,pump,,100,wed sat,10:00-13:00,,400,,Direct
    """
  with_dull_days = """
    Household  Quoted   Price  Verdict    Approved     Price
    Level      Direct  500.00  right      Direct      500.00
    Over       Direct  500.00  too small  Max 800   1,800.00
    Motor      Direct  500.00  too small  Max 800   1,800.00

    Over: Direct is too small. Use Max 800.
      The quote is taken from the sheet.
      Direct has no battery, and its panels give only 184 W on Monday 11:00, when the load reaches 185 W.
      Max 800's 800 W panels leave a shortfall of 0 Wh, and it stores 4,000 Wh.

    Motor: Direct is too small. Use Max 800.
      The quote is taken from the sheet.
      Direct has no battery, and its panels give only 168 W on Wednesday 10:00, when the load reaches 400 W.
      Max 800's 800 W panels leave a shortfall of 0 Wh, and it stores 4,000 Wh.
    """
  all_clear = """
    Household  Quoted   Price  Verdict  Approved   Price
    Level      Direct  500.00  right    Direct    500.00
    Over       Direct  500.00  right    Direct    500.00
    Motor      Direct  500.00  right    Direct    500.00
    """
  sheets = Sheets {
    kits: kits_sheet(direct_kits),
    households: households_sheet(rows, ["quoted_kit"]),
  }

  expect sheets.run() == printed(with_dull_days)
  expect sheets.run("--dull-days 0") == printed(all_clear)
}

test "a kit with no battery is judged in each month's sun" with scenarios {
  rows = """
    Phiri,kettle,,150,daily,12:00-13:00,5,,,,Direct
    Tembo,sewing machine,,400,sat,09:00-10:00,6,,,,Home 200
    """
  offered = """
    Direct,300,800,0,1500,3000
    Home 200,480,200,1000,300,600
    """
  expected = """
    Household  Quoted     Price  Verdict    Approved   Price
    Phiri      Direct    300.00  too small  Home 200  480.00
    Tembo      Home 200  480.00  too small  no kit         -

    Phiri: Direct is too small. Use Home 200.
      The quote is taken from the sheet.
      Direct fails in June, July, August.
      In July, Direct has no battery, and its panels give only 92 W on Monday 12:00, when the load reaches 150 W.
      In January, Home 200's 200 W panels leave a shortfall of 0 Wh, and it stores 1,000 Wh.

    Tembo: Home 200 is too small, and so is every other kit.
      The quote is taken from the sheet.
      Home 200 fails in every month.
      In January, Home 200's inverter gives 300 W, but the load is 400 W on Saturday 09:00.
    """
  sheets = Sheets {
    households: households_sheet(rows, ["months", "quoted_kit"]),
    kits: kits_sheet(offered),
    sunshine: seasons_sunshine,
  }

  expect sheets.run() == printed(expected)
}

test "kits with no battery compete on price and panels with those that have one" with scenarios {
  rows = """
    Phiri,kettle,,400,daily,12-13,5,,,Max 800
    Tembo,fan,,150,daily,11-13,,,,Max 800
    Zulu,kettle,,700,daily,12-13,5,,,Direct 800
    """
  offered = """
    Max 800,1800,800,4000,1500,3000
    Buffer 800,400,800,100,600,1200
    Direct 800,300,800,0,1500,3000
    Direct 2000,400,2000,0,1500,3000
    Buffer 900,450,900,100,1500,3000
    """
  expected = """
    Household  Quoted         Price  Verdict    Approved      Price
    Phiri      Max 800     1,800.00  too large  Direct 2000  400.00
    Tembo      Max 800     1,800.00  too large  Direct 800   300.00
    Zulu       Direct 800    300.00  too small  Buffer 900   450.00

    Phiri: Max 800 is too large. Direct 2000 saves 1,400.00.
      The quote is taken from the sheet.
      Direct 2000's 2,000 W panels leave a shortfall of 0 Wh, and it stores 0 Wh.

    Tembo: Max 800 is too large. Direct 800 saves 1,500.00.
      The quote is taken from the sheet.
      Direct 800's 800 W panels leave a shortfall of 0 Wh, and it stores 0 Wh.

    Zulu: Direct 800 is too small. Use Buffer 900.
      The quote is taken from the sheet.
      Direct 800 has no battery, and its panels give only 184 W on Monday 12:00, when the load reaches 700 W.
      Buffer 900's 900 W panels leave a shortfall of 0 Wh, and it stores 100 Wh.
    """
  sheets = Sheets { households: households_sheet(rows, ["quoted_kit"]), kits: kits_sheet(offered) }
  expect sheets.run() == printed(expected)
}
