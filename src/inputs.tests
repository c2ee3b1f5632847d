import ./sample_sheets { households_sheet, kits_sheet, sunshine_sheet }
import ./samples { appliance }

fn message_of(read: fn() fails Invalid) -> Text {
  read() catch e { return e.message }
  "accepted"
}

fn households(text: Str) -> List<Household> { household_sheet(text).value.households(offered()) }

fn offered() -> List<Kit> {
  [samples.kit("Home 100", 1, 1, 1), samples.kit("Max", 2, 2, 2)]
}

fn household_error(rows: Str) -> Text { message_of(() => _ = households(households_sheet(rows))) }
fn kit_error(rows: Str) -> Text { message_of(() => _ = catalog(kits_sheet(rows))) }

fn sunshine_error(rows: Str, dull_days: DullDays = 2) -> Text {
  message_of(() => _ = sunshine_figures(sunshine_sheet(rows), dull_days))
}

test "a household's rows are gathered, however its name is typed" {
  rows = """
    Émile,radio,,5,daily,06-08,,,
    Bo,radio,,5,daily,06-08,,,
    ,,,,,,,,
     émile ,fridge,2,80,mon,0-24,20,480,3
    """
  radio = appliance("radio", 5, "daily", "06-08")
  fridge = Appliance {
    ..appliance("fridge", 80, "mon", "0-24"),
    count: 2,
    minutes_per_hour: 20,
    extra_start_watts: 400,
    starts_per_hour: 3,
  }

  expect households(households_sheet(rows)) == [
    Household { name: "Émile", appliances: [radio, fridge] },
    Household { name: "Bo", appliances: [radio] },
  ]
}

// Each row is a household's name and its quoted_kit.
fn quotes_in(rows: [Str]) -> List<Kit?> {
  lines = rows.map(row => row.replace(",", ",tv,,5,daily,18-22,,,,") + "\n")
  text = households_sheet(lines.join(""), [" Quoted_Kit"])
  households(text).map(household => household.quote)
}

test "a kit that's named on any of a household's rows is its quote" {
  expect quotes_in(["A,", "B,MAX", "C, ", "a,home  100", "A,", "b,Max", "C,\u{a0}\u{200e}"])
    == [some(offered()[0]), some(offered()[1]), none]
}

test "a quoted kit that's unknown, or a household's second, is refused with its line" {
  expect quotes_in(["A,", "B,Home 150", "B,Max"]) fails Invalid {
    message: "line 3: quoted_kit: isn't in the catalog",
  }

  expect quotes_in(["A,home 100", "B,Max", "A,", "a,Max"]) fails Invalid {
    message: "line 5: quoted_kit: an earlier row gives this household Home 100",
  }
}

test "a misspelled heading is refused" {
  expect households(households_sheet("").replace("start_watts", "start_wats")) fails Invalid {
    message: "there's no column named start_watts",
  }
}

test "a bad appliance is refused with its line and column" {
  expect household_error("A,tv,,0,daily,06-08,,,") == "line 2: watts: must be 1 to 100000"
  expect household_error("A,tv,,5,daily,06-08,61,,") == "line 2: minutes_per_hour: must be 1 to 60"
  expect household_error("A,tv,,5,daily").starts_with("line 2: ")
  expect household_error(" ,tv,,5,daily,06-08,,,") == "line 2: household: can't be blank"
  expect household_error("A,tv,,5,weekly,06-08,,,").starts_with("line 2: days: expected")
  expect household_error("A,pump,,50,daily,06-08,,49,")
    == "line 2: start_watts: can't be less than watts"
  expect household_error("A,pump,,50,daily,06-08,,,2")
    == "line 2: start_watts: is needed with starts_per_hour"
}

test "a row that has lost a cell is refused, and not skipped" {
  expect household_error(",tv,,5,daily,06-08,,,").starts_with("line 2: household: ")
  expect household_error("A, ,,5,daily,06-08,,,") == "line 2: appliance: can't be blank"
  expect household_error("A,tv,,,daily,06-08,,,").starts_with("line 2: watts: ")
  expect kit_error(" ,1,1,1,1,1") == "line 2: kit: can't be blank"
}

test "spaces around headings and cells are ignored" {
  text = households_sheet("A,tv,2,5,daily,06-08,,,")
  expect households(text.replace(",", " , ")) == households(text)
  expect catalog(kits_sheet("\u{a0}S , 9.5 , 50 , 99 , 300 , 600")).value
    == [samples.kit("S", 9.50, 50, 99)]
}

test "a heading that's there twice is refused, since either column could be meant" {
  expect households(households_sheet("", ["Watts"])) fails Invalid {
    message: "line 1: two columns have the same name",
  }
}

// test/largest.py runs the largest figures that are accepted.
test "a figure just past its limit is refused" {
  expect household_error("A,tv,1001,5,daily,06-08,,,") == "line 2: count: must be 1 to 1000"
  expect household_error("A,tv,,100001,daily,06-08,,,") == "line 2: watts: must be 1 to 100000"
  expect household_error("A,tv,,5,daily,06-08,,9,61") == "line 2: starts_per_hour: must be 1 to 60"
  expect kit_error("S,1,1000000001,1,1,1") == "line 2: panel_watts: must be 1 to 1000000000"
  expect kit_error("S,1,1,1000000001,1,1") == "line 2: battery_wh: must be 0 to 1000000000"
  expect sunshine_error("12,2001,0") == "line 2: clear: must be 0 to 2000"
}

test "a household can't have more rows than the sums have room for" {
  row = "A,tv,,5,mon,06-07,,,\n"
  expect household_error(row.repeat(10_000)) == "accepted"
  expect household_error(row.repeat(10_001))
    == "line 10002: a household can't have more than 10000 rows"
}

test "a catalog's columns may be in any order or case, with others beside them" {
  text =
    "Price,Kit,notes,panel_watts,battery_wh,inverter_watts,surge_watts\n9.5,S,new,50,99,300,600"
  expect catalog(text).value == [samples.kit("S", 9.50, 50, 99)]
  expect catalog(text).ignored == ["notes"]
}

test "a bad catalog is refused" {
  expect kit_error("") == "there are no kits"
  expect kit_error("S,-1,1,1,1,1") == "line 2: price: must be at least 0"
  expect kit_error("S,1,1,1,1,1\ns,1,1,1,1,1") == "line 3: kit: is listed twice"
  expect kit_error("S,1,1,1,2,1") == "line 2: surge_watts: can't be less than inverter_watts"
}

// There's a kit for each cell of the `withdrawn` column.
fn withdrawals(cells: [Str]) -> List<Bool> {
  rows = List.filled_by(cells.size, at => "K{at},1,1,1,1,1,{cells[at]}\n")
  catalog(kits_sheet(rows.join(""), [" Withdrawn"])).value.map(kit => kit.is_withdrawn)
}

test "a kit is withdrawn by a yes in any case, and sold with a no or a blank" {
  expect withdrawals([each("yes", "YES", " yEs\u{a0}"), each("no", "No", "", " ", "\u{a0}")])
    == [true, false]
}

test "anything else under withdrawn is refused with its line" {
  expect withdrawals(["no", each("2025", "y", "true", "0", "yes no", "-")]) fails Invalid {
    message: "line 3: withdrawn: expected yes, no or a blank",
  }
}

test "a catalog with nothing left to sell is refused" {
  expect withdrawals(["yes", "Yes"]) fails Invalid { message: "every kit is withdrawn" }
  expect withdrawals([]) fails Invalid { message: "there are no kits" }
}

test "hours that aren't listed have no sun" {
  figures =
    sunshine_figures(sunshine_sheet("12,900,200\n11,800,100\n"), 2).value.in_month(each(Month.all))
  expect figures.clear[10..14] == [0, 800, 900, 0] and figures.dull[10..14] == [0, 100, 200, 0]
}

test "bad sunshine is refused" {
  expect sunshine_error("24,1,1") == "line 2: hour: must be 0 to 23"
  expect sunshine_error("12,0.8,0.2").starts_with("line 2: clear: ")
  expect sunshine_error("12,1,1\n12,1,1") == "line 3: hour: is listed twice"
  expect sunshine_error("12,900,0", dull_days: 7) == "the week has no sunshine at all in January"
}

test "an appliance's months are read, and anything else is refused with its line" {
  rows = "A,tv,,5,daily,18-22,,,, NOV-feb \nA,tv,,5,daily,18-22,,,,"
  expect households(households_sheet(rows, [" Months"]))[0].appliances == [
    appliance("tv", 5, "daily", "18-22", "jan feb nov dec"),
    appliance("tv", 5, "daily", "18-22"),
  ]

  summer = households_sheet("A,tv,,5,daily,18-22,,,,summer", [" Months"])
  expect message_of(() => _ = households(summer)).starts_with("line 2: months: expected")
}

fn monthly_figures(rows: Str, dull_days: DullDays = 2) -> ByMonth<Sunshine> {
  sunshine_figures("months,hour,clear,dull\n" + rows, dull_days).value
}

test "a row of sunshine only counts in its months" {
  figures = monthly_figures(",11,800,100\nsep-may,12,900,200\njul,12,400,50")
  expect [Month.may, Month.jun, Month.jul].map(month => figures.in_month(month).clear[11..13].sum())
    == [1700, 800, 1200]
  expect figures.in_month(:jul).dull[11..13] == [100, 50]
}

test "sunshine is seasonal if any row leaves out a month, even if the months come out alike" {
  expect monthly_figures(",11,800,100\njan-dec,12,900,200") is :all_year(_)
  expect monthly_figures("jan-jun,12,900,200\njul-dec,12,900,200") is :monthly(_)
}

test "bad sunshine for any month is refused" {
  (rows, message) = each(
    (",12,1,1\n,11,1,1\ndec,12,1,1", "line 4: hour: is listed twice"),
    ("may-feb,12,1,1", "the week has no sunshine at all in March"),
    ("jan-nov,12,1,1\ndec,12,1,0", "the week has no sunshine at all in December"),
    (",11,1,1\nrains,12,1,1", "line 3: {schedule.Problem.bad_months.message}"),
  )
  expect monthly_figures(rows, dull_days: 7) fails Invalid { message }
}
