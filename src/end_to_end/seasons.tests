// Runs main on households whose use or sunshine changes with the months.
import server/scenarios
import ../main { Sheets, printed }
import ../sample_sheets { example_kits, households_sheet, kits_sheet, seasons_sunshine }

test "a kit that an average week would pass is refused for July" with scenarios {
  rows = """
    Achieng,light,3,5,daily,18:00-22:00,,,
    Achieng,phone charger,,5,daily,12:00-14:00,,,
    Moyo,television,,40,daily,19:00-22:00,,,
    Moyo,light,4,5,daily,18:00-22:00,,,
    Banda,television,,60,daily,18:00-22:00,,,
    Banda,light,4,5,daily,18:00-22:00,,,
    """
  expected = """
    Household  Quoted     Price  Verdict    Approved   Price
    Achieng    Light 50  120.00  right      Light 50  120.00
    Moyo       Home 100  260.00  too small  Home 200  480.00
    Banda      Home 200  480.00  right      Home 200  480.00

    Moyo: Home 100 is too small. Use Home 200.
      The shortcut asked for 68 W of panels, 200 Wh of battery and 60 W of inverter.
      Home 100 fails in July.
      In July, Home 100's 100 W panels can't replace the week's use of 1,400 Wh.
      After charging losses, any battery would end each week 184 Wh lower, if the dull days start on Monday.
      In July, Home 200's 200 W panels leave a shortfall of 335 Wh, and it stores 1,000 Wh.
    """
  sheets = Sheets { households: households_sheet(rows), sunshine: seasons_sunshine }
  expect sheets.run() == printed(expected)
}

test "faults may come from different months, and every kit's failing times are shown"
    with scenarios {
  rows = """
    Okello,light,4,5,daily,18:00-22:00,,,,,Home 200
    Okello,water pump,,150,daily,11:00-13:00,,750,,nov-feb,
    Okello,chick lamp,,30,daily,00:00-06:00,,,,JUN-AUG,
    """
  expected = """
    Household  Quoted     Price  Verdict    Approved   Price
    Okello     Home 200  480.00  too small  Farm 600  750.00

    Okello: Home 200 is too small. Use Farm 600.
      The quote is taken from the sheet.
      Home 200 fails in January, February, July, November, December.
      In July, Home 200's 200 W panels leave a shortfall of 515 Wh, and it stores only 500 Wh.
      That builds up from Sunday 18:00 to Wednesday 06:00, if the dull days start on Monday.
      The biggest user in that time is the chick lamp.
      In January, Home 200's inverter surges to 600 W, but starting the water pump takes 750 W on Monday 11:00.
      In June, Farm 600's 600 W panels leave a shortfall of 260 Wh, and it stores 800 Wh.

    Kit          Price  Panels   Battery  Needed  Result
    Light 50    120.00    50 W    200 Wh       -  too small: panels, surge (January, February, June, July, August, November, December)
    Home 100    260.00   100 W    500 Wh       -  too small: panels, surge (January, February, June, July, August, November, December)
    Home 200    480.00   200 W    500 Wh  515 Wh  too small: battery, surge (January, February, July, November, December)
    Farm 600    750.00   600 W    800 Wh  260 Wh  will do
    Shop 400    980.00   400 W  2,000 Wh  260 Wh  will do
    Max 800   1,800.00   800 W  4,000 Wh  260 Wh  will do
    """
  sheets = Sheets {
    households: households_sheet(rows, ["months", "quoted_kit"]),
    kits: example_kits.replace("480,200,1000", "480,200,500"),
    sunshine: seasons_sunshine,
  }

  expect sheets.run("--household Okello") == printed(expected)
}

test "a shortfall across the turn of a month is one" with scenarios {
  rows = """
    Eze,sound system,,75,sun,18:00-24:00,,,,dec,Home 100
    Eze,chick lamp,,40,mon,00:00-06:00,,,,jan,
    Sesay,sound system,,75,sun,18:00-24:00,,,,nov,Home 100
    Sesay,chick lamp,,40,mon,00:00-06:00,,,,jan,
    Kamara,sound system,,50,sun,20:00-24:00,,,,may,Home 100
    Kamara,chick lamp,,90,mon,00:00-06:00,,,,jun,
    """
  expected = """
    Household  Quoted     Price  Verdict    Approved   Price
    Eze        Home 100  260.00  too small  Home 200  480.00
    Sesay      Home 100  260.00  right      Home 100  260.00
    Kamara     Home 100  260.00  too small  Home 200  480.00

    Eze: Home 100 is too small. Use Home 200.
      The quote is taken from the sheet.
      Home 100 fails in December into January.
      From December into January, Home 100's 100 W panels leave a shortfall of 690 Wh, and it stores only 500 Wh.
      That builds up from Sunday 18:00 to Monday 06:00.
      The biggest user in that time is the sound system.
      From December into January, Home 200's 200 W panels leave a shortfall of 690 Wh, and it stores 1,000 Wh.

    Kamara: Home 100 is too small. Use Home 200.
      The quote is taken from the sheet.
      Home 100 fails in June.
      From May into June, Home 100's 100 W panels leave a shortfall of 740 Wh, and it stores only 500 Wh.
      That builds up from Sunday 20:00 to Monday 06:00.
      The biggest user in that time is the chick lamp.
      From May into June, Home 200's 200 W panels leave a shortfall of 740 Wh, and it stores 1,000 Wh.
    """
  sheets = Sheets { households: households_sheet(rows, ["months", "quoted_kit"]) }
  expect sheets.run("--dull-days 0") == printed(expected)
}

test "each kit's failing months and turns are listed in order" with scenarios {
  rows = """
    Sesay,sound system,,75,sun,18-24,,,,may jul dec,Home 100
    Sesay,chick lamp,,40,mon,00-06,,,,jun aug jan,
    Sesay,pump,,50,wed,12-13,,650,,feb jul,
    """
  expected = """
    Household  Quoted     Price  Verdict    Approved   Price
    Sesay      Home 100  260.00  too small  Farm 600  750.00

    Sesay: Home 100 is too small. Use Farm 600.
      The quote is taken from the sheet.
      Home 100 fails in February, May into June, July, December into January.
      From May into June, Home 100's 100 W panels leave a shortfall of 690 Wh, and it stores only 500 Wh.
      That builds up from Sunday 18:00 to Monday 06:00.
      The biggest user in that time is the sound system.
      In February, Home 100's inverter surges to 600 W, but starting the pump takes 650 W on Wednesday 12:00.
      From May into June, Farm 600's 600 W panels leave a shortfall of 690 Wh, and it stores 800 Wh.

    Kit          Price  Panels   Battery  Needed  Result
    Light 50    120.00    50 W    200 Wh  690 Wh  too small: battery, surge (January, February, May, June, July, August, December)
    Home 100    260.00   100 W    500 Wh  690 Wh  too small: battery, surge (February, May into June, July, December into January)
    Home 200    480.00   200 W  1,000 Wh  690 Wh  too small: surge (February, July)
    Farm 600    750.00   600 W    800 Wh  690 Wh  will do
    Shop 400    980.00   400 W  2,000 Wh  690 Wh  will do
    Max 800   1,800.00   800 W  4,000 Wh  690 Wh  will do
    """
  sheets = Sheets { households: households_sheet(rows, ["months", "quoted_kit"]) }
  expect sheets.run("--dull-days 0 --household sesay") == printed(expected)
}

test "appliances of different months aren't added up, and jan-dec isn't seasonal" with scenarios {
  rows = """
    Chirwa,water pump,,200,daily,11:00-13:00,,,,jun-sep,
    Chirwa,maize sheller,,250,mon-fri,11:00-12:00,,,,mar-apr,
    Chirwa,light,2,5,daily,19:00-22:00,,,,,
    Banda,television,,60,daily,18:00-22:00,,,,jan-dec,
    Banda,light,4,5,daily,18:00-22:00,,,,,
    """
  expected = """
    Household  Quoted     Price  Verdict    Approved   Price
    Chirwa     Farm 600  750.00  too large  Home 200  480.00
    Banda      Home 100  260.00  too small  Home 200  480.00

    Chirwa: Farm 600 is too large. Home 200 saves 270.00.
      The shortcut asked for 187 W of panels, 609 Wh of battery and 460 W of inverter.
      The shortcut runs every appliance at once, but the load is never over 250 W.
      In June, Home 200's 200 W panels leave a shortfall of 459 Wh, and it stores 1,000 Wh.

    Banda: Home 100 is too small. Use Home 200.
      The shortcut asked for 98 W of panels, 320 Wh of battery and 80 W of inverter.
      Home 100's 100 W panels leave a shortfall of 695 Wh, and it stores only 500 Wh.
      That builds up from Sunday 18:00 to Tuesday 22:00, if the dull days start on Monday.
      The biggest user in that time is the television.
      Home 200's 200 W panels leave a shortfall of 430 Wh, and it stores 1,000 Wh.
    """
  sheets = Sheets { households: households_sheet(rows, ["months", "quoted_kit"]) }
  expect sheets.run() == printed(expected)
}

test "the cheapest kit, and then the one with most panels, is found anywhere in a long catalog"
    with scenarios {
  rows = """
    Okello,light,4,5,daily,18:00-22:00,,,,,K4
    Okello,water pump,,150,daily,11:00-13:00,,750,,nov-feb,K4
    Okello,chick lamp,,30,daily,00:00-06:00,,,,jun-aug,K4
    Phiri,water pump,,300,daily,11:00-13:00,,1200,,nov-feb,
    """
  var offered = kits_sheet("")
  for n in reverse 1..41 {
    offered.add("K{n},{100 * n},{50 * n},{200 * n},1000,2000\n")
    if n == 38 { offered.add("Wide,300,900,600,1000,2000\n") }
  }

  offered.add("Wide B,300,900,650,1000,2000\nFlat,200,2500,100,1000,2000\n")
  expected = """
    Household  Quoted   Price  Verdict    Approved   Price
    Okello     K4      400.00  too large  Wide      300.00
    Phiri      Wide    300.00  too large  Flat      200.00

    Okello: K4 is too large. Wide saves 100.00.
      The quote is taken from the sheet.
      In June, Wide's 900 W panels leave a shortfall of 260 Wh, and it stores 600 Wh.

    Phiri: Wide is too large. Flat saves 100.00.
      The shortcut asked for 202 W of panels, 600 Wh of battery and 300 W of inverter.
      The shortcut stores a whole day's use, even what the panels supply as it's used.
      In January, Flat's 2,500 W panels leave a shortfall of 0 Wh, and it stores 100 Wh.
    """
  sheets = Sheets {
    households: households_sheet(rows, ["months", "quoted_kit"]),
    kits: offered,
    sunshine: seasons_sunshine,
  }

  expect sheets.run() == printed(expected)
}
