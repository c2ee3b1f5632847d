// Runs main on catalogs that have kits which are no longer sold.
import server/scenarios { CommandResult }
import ../main { Sheets, example_report, printed, refused }
import ../sample_sheets { add_column, example_kits, households_sheet, kits_sheet, sunshine_sheet }

// With these options and either of these skies, the figures are easy to work out by hand.
const plain_options = "--dull-days 0 --charge-efficiency 100"

fn four_hours() -> Text {
  sunshine_sheet("10,1000,500\n11,1000,500\n12,1000,500\n13,1000,500")
}

// July has two hours of sun, and December to February have four.
fn dark_july() -> Text {
  rows = """
    10,1000,500,
    11,1000,500,
    12,1000,500,aug-jun
    13,1000,500,dec-feb
    """
  sunshine_sheet(rows, ["months"])
}

test "a withdrawn kit is neither the shortcut's quote nor a replacement" with scenarios {
  rows = """
    Amara,lamp,,25,daily,18:00-22:00,,,,
    Bello,television,,100,daily,18:00-22:00,,,,Small
    """
  offered = """
    Old Mini,80,50,150,150,300,Yes
    Small,120,50,200,150,300,
    Old 150,300,150,700,300,600,YES
    Medium,480,200,1000,300,600,No
    """
  expected = """
    Household  Quoted   Price  Verdict    Approved   Price
    Amara      Small   120.00  right      Small     120.00
    Bello      Small   120.00  too small  Medium    480.00

    Bello: Small is too small. Use Medium.
      The quote is taken from the sheet.
      Small's 50 W panels can't replace the week's use of 2,800 Wh.
      After charging losses, any battery would end each week 1,400 Wh lower.
      Medium's 200 W panels leave a shortfall of 400 Wh, and it stores 1,000 Wh.
    """
  sheets = Sheets {
    households: households_sheet(rows, ["quoted_kit"]),
    kits: kits_sheet(offered, ["withdrawn"]),
    sunshine: four_hours(),
  }

  expect sheets.run(plain_options) == printed(expected)
}

test "when only a withdrawn kit would do, none would, and the largest is one that's sold"
    with scenarios {
  rows = """
    Femi,freezer,,150,daily,18:00-22:00,,,,Small
    Guled,freezer,,150,daily,18:00-22:00,,,,
    """
  offered = """
    Small,120,50,200,150,300,
    Medium,480,200,500,300,600,
    Old Max,900,800,4000,1500,3000,yes
    """
  expected = """
    Household  Quoted   Price  Verdict     Approved  Price
    Femi       Small   120.00  too small   no kit        -
    Guled      no kit       -  not quoted  no kit        -

    Femi: Small is too small, and so is every other kit.
      The quote is taken from the sheet.
      Small's 50 W panels can't replace the week's use of 4,200 Wh.
      After charging losses, any battery would end each week 2,800 Wh lower.

    Guled: the shortcut found no kit, and none would do.
      The shortcut asked for 188 W of panels, 600 Wh of battery and 150 W of inverter.
      Medium's 200 W panels leave a shortfall of 600 Wh, and it stores only 500 Wh.
      That builds up from Monday 18:00 to Monday 22:00.
      The biggest user in that time is the freezer.
    """
  sheets = Sheets {
    households: households_sheet(rows, ["quoted_kit"]),
    kits: kits_sheet(offered, ["withdrawn"]),
    sunshine: four_hours(),
  }

  expect sheets.run(plain_options) == printed(expected)
}

test "a household with no quote isn't offered a withdrawn kit" with scenarios {
  rows = """
    Hadiza,pump,,200,daily,10:00-13:00,,,,
    """
  offered = """
    Old Direct,200,200,100,300,600,yes
    Direct,260,200,100,300,600,
    Old Max,900,800,4000,1500,3000,yes
    """
  expected = """
    Household  Quoted  Price  Verdict     Approved   Price
    Hadiza     no kit      -  not quoted  Direct    260.00

    Hadiza: the shortcut found no kit, but Direct will do.
      The shortcut asked for 188 W of panels, 600 Wh of battery and 200 W of inverter.
      The shortcut stores a whole day's use, even what the panels supply as it's used.
      Direct's 200 W panels leave a shortfall of 0 Wh, and it stores 100 Wh.
    """
  sheets = Sheets {
    households: households_sheet(rows, ["quoted_kit"]),
    kits: kits_sheet(offered, ["withdrawn"]),
    sunshine: four_hours(),
  }

  expect sheets.run(plain_options) == printed(expected)
}

test "a seasonal household isn't quoted or offered a withdrawn kit" with scenarios {
  rows = """
    Juma,television,,90,daily,18:00-22:00,,,,
    """
  offered = """
    Old 160,280,160,700,300,600,yes
    Home 160,320,160,700,300,600,
    Old 200,400,200,700,300,600,yes
    Medium,480,200,1000,300,600,
    """
  expected = """
    Household  Quoted     Price  Verdict    Approved   Price
    Juma       Home 160  320.00  too small  Medium    480.00

    Juma: Home 160 is too small. Use Medium.
      The shortcut asked for 143 W of panels, 360 Wh of battery and 90 W of inverter.
      Home 160 fails in July.
      In July, Home 160's 160 W panels can't replace the week's use of 2,520 Wh.
      After charging losses, any battery would end each week 280 Wh lower.
      In January, Medium's 200 W panels leave a shortfall of 360 Wh, and it stores 1,000 Wh.
    """
  sheets = Sheets {
    households: households_sheet(rows, ["quoted_kit"]),
    kits: kits_sheet(offered, ["withdrawn"]),
    sunshine: dark_july(),
  }

  expect sheets.run(plain_options) == printed(expected)
}

test "a withdrawn quote is judged, and is said to be no longer sold" with scenarios {
  rows = """
    Chanda,television,,100,daily,18:00-22:00,,,,old mini
    Dube,lamp,,25,daily,18:00-22:00,,,,Old 150
    Eze,television,,100,daily,18:00-22:00,,,,Medium
    """
  offered = """
    Old Mini,80,100,150,150,300,yes
    Small,120,50,200,150,300,no
    Old 150,300,150,700,300,600,yes
    Medium,480,200,1000,300,600,no
    """
  expected = """
    Household  Quoted     Price  Verdict    Approved   Price
    Chanda     Old Mini   80.00  too small  Medium    480.00
    Dube       Old 150   300.00  too large  Small     120.00
    Eze        Medium    480.00  right      Medium    480.00

    Chanda: Old Mini is too small. Use Medium.
      The quote is taken from the sheet.
      Old Mini is no longer sold.
      Old Mini's 100 W panels leave a shortfall of 400 Wh, and it stores only 150 Wh.
      That builds up from Monday 18:00 to Monday 22:00.
      The biggest user in that time is the television.
      Medium's 200 W panels leave a shortfall of 400 Wh, and it stores 1,000 Wh.

    Dube: Old 150 is too large. Small saves 180.00.
      The quote is taken from the sheet.
      Old 150 is no longer sold.
      Small's 50 W panels leave a shortfall of 100 Wh, and it stores 200 Wh.
    """
  sheets = Sheets {
    households: households_sheet(rows, ["quoted_kit"]),
    kits: kits_sheet(offered, ["withdrawn"]),
    sunshine: four_hours(),
  }

  expect sheets.run(plain_options) == printed(expected)
}

test "a withdrawn quote that works is right, but is never approved" with scenarios {
  rows = """
    Kato,television,,100,daily,18:00-22:00,,,,Old 150
    Lule,lamp,,25,daily,18:00-22:00,,,,Old Small
    Musa,freezer,,300,daily,18:00-22:00,,,,Old Max
    """
  offered = """
    Small,120,50,200,150,300,
    Old Small,120,50,150,150,300,yes
    Old 150,300,150,700,300,600,yes
    Medium,480,200,1000,300,600,
    Old Max,900,800,4000,1500,3000,yes
    """
  expected = """
    Household  Quoted      Price  Verdict  Approved   Price
    Kato       Old 150    300.00  right    Medium    480.00
    Lule       Old Small  120.00  right    Small     120.00
    Musa       Old Max    900.00  right    no kit         -

    Kato: Old 150 would do, and so would Medium, which is still sold.
      The quote is taken from the sheet.
      Old 150 is no longer sold.
      Medium's 200 W panels leave a shortfall of 400 Wh, and it stores 1,000 Wh.

    Lule: Old Small would do, and so would Small, which is still sold.
      The quote is taken from the sheet.
      Old Small is no longer sold.
      Small's 50 W panels leave a shortfall of 100 Wh, and it stores 200 Wh.

    Musa: Old Max would do, but no kit that's still sold would.
      The quote is taken from the sheet.
      Old Max is no longer sold.
    """
  sheets = Sheets {
    households: households_sheet(rows, ["quoted_kit"]),
    kits: kits_sheet(offered, ["withdrawn"]),
    sunshine: four_hours(),
  }

  expect sheets.run(plain_options) == printed(expected)
}

test "a withdrawn quote is right through dull days too, beside a dearer kit or none"
    with scenarios {
  rows = """
    Kato,television,,80,daily,18-22,,,,Old 150
    Musa,freezer,,300,daily,18-22,,,,Old Max
    """
  offered = """
    Home 100,260,100,500,300,600,
    Old 150,300,150,700,300,600,yes
    Home 200,480,200,1000,300,600,
    Old Max,900,800,4000,1500,3000,yes
    """
  expected = """
    Household  Quoted    Price  Verdict  Approved   Price
    Kato       Old 150  300.00  right    Home 200  480.00
    Musa       Old Max  900.00  right    no kit         -

    Kato: Old 150 would do, and so would Home 200, which is still sold.
      The quote is taken from the sheet.
      Old 150 is no longer sold.
      Home 200's 200 W panels leave a shortfall of 430 Wh, and it stores 1,000 Wh.

    Musa: Old Max would do, but no kit that's still sold would.
      The quote is taken from the sheet.
      Old Max is no longer sold.
    """
  sheets = Sheets {
    households: households_sheet(rows, ["quoted_kit"]),
    kits: kits_sheet(offered, ["withdrawn"]),
  }

  expect sheets.run() == printed(expected)
}

test "a withdrawn quote isn't approved, even at the price of a kit that's still sold"
    with scenarios {
  price = each("479.00", "480.00")
  rows = """
    Banda,television,,60,daily,18:00-22:00,,,,Old 200
    Banda,light,4,5,daily,18:00-22:00,,,,Old 200
    """
  expected = """
    Household  Quoted    Price  Verdict  Approved   Price
    Banda      Old 200  {price}  right    Home 200  480.00

    Banda: Old 200 would do, and so would Home 200, which is still sold.
      The quote is taken from the sheet.
      Old 200 is no longer sold.
      Home 200's 200 W panels leave a shortfall of 430 Wh, and it stores 1,000 Wh.

    Kit          Price  Panels   Battery  Needed  Result
    Light 50    120.00    50 W    200 Wh       -  too small: panels
    Home 100    260.00   100 W    500 Wh  695 Wh  too small: battery
    Home 200    480.00   200 W  1,000 Wh  430 Wh  will do
    Farm 600    750.00   600 W    800 Wh  320 Wh  will do
    Shop 400    980.00   400 W  2,000 Wh  320 Wh  will do
    Max 800   1,800.00   800 W  4,000 Wh  320 Wh  will do
    Old 200     {price}   200 W  1,000 Wh  430 Wh  withdrawn, will do
    """
  sheets = Sheets {
    households: households_sheet(rows, ["quoted_kit"]),
    kits: add_column(example_kits, "withdrawn") + "Old 200,{price},200,1000,300,600,yes",
  }

  expect sheets.run("--household Banda") == printed(expected)
}

test "one household is shown with the withdrawn kits too" with scenarios {
  rows = """
    Idris,television,,90,daily,18:00-22:00,,,,Old 150
    """
  offered = """
    Old 150,300,150,700,300,600,yes
    Old 200,400,200,700,300,600,yes
    Medium,480,200,1000,300,600,
    """
  expected = """
    Household  Quoted    Price  Verdict    Approved   Price
    Idris      Old 150  300.00  too small  Medium    480.00

    Idris: Old 150 is too small. Use Medium.
      The quote is taken from the sheet.
      Old 150 is no longer sold.
      Old 150 fails in July.
      In July, Old 150's 150 W panels can't replace the week's use of 2,520 Wh.
      After charging losses, any battery would end each week 420 Wh lower.
      In January, Medium's 200 W panels leave a shortfall of 360 Wh, and it stores 1,000 Wh.

    Kit       Price  Panels   Battery  Needed  Result
    Old 150  300.00   150 W    700 Wh       -  withdrawn, too small: panels (July)
    Old 200  400.00   200 W    700 Wh  360 Wh  withdrawn, will do
    Medium   480.00   200 W  1,000 Wh  360 Wh  will do
    """
  sheets = Sheets {
    households: households_sheet(rows, ["quoted_kit"]),
    kits: kits_sheet(offered, ["withdrawn"]),
    sunshine: dark_july(),
  }

  expect sheets.run("{plain_options} --household idris") == printed(expected)
}

test "a bad withdrawn column stops the run" with scenarios {
  (quote, offered, problem) = each(
    (
      "",
      "Small,120,50,200,150,300,\nOld 150,300,150,700,300,600,2025",
      "line 3: withdrawn: expected yes, no or a blank",
    ),
    (
      "Small",
      "Small,120,50,200,150,300,yes\nOld 150,300,150,700,300,600,Yes",
      "every kit is withdrawn",
    ),
  )
  sheets = Sheets {
    households: households_sheet("Amara,lamp,,25,daily,18:00-22:00,,,,{quote}", ["quoted_kit"]),
    kits: kits_sheet(offered, ["withdrawn"]),
    sunshine: four_hours(),
  }

  expect sheets.run(plain_options) == refused("kits.csv: {problem}")
}

test "the example's report is the same while every kit is sold" with scenarios {
  sheets = Sheets { kits: add_column(example_kits, "withdrawn", each("", "no", "NO")) }
  expect sheets.run() == CommandResult { stdout: example_report }
}
