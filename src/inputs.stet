// Reads the three spreadsheets: the households, the catalog of kits and the sunshine.
import csv
import unicode
import ./appliances { Appliance, Count, Minutes, Starts, Watts, max_appliances }
import ./kits { Kit, Price, Rating }
import ./months { ByMonth, Month, Months, every_month }
import ./names
import ./schedule
import ./spreadsheet { Invalid, on_line }
import ./sunshine { DullDays, PanelWatts, Sunshine, Yield }

// What a sheet holds, and the headings of the columns that weren't read, as they were typed.
pub data Parsed<T> { value: T, ignored: List<Text> }

// `quote` is the kit that the sheet names, if it names one.
pub data Household { name: Text, appliances: List<Appliance>, quote: Kit? = none }

// The households' sheet, before the kits that it names are looked up. The keys are from names.key.
pub type HouseholdSheet { by_name: Map<Text, Household>, mentions: List<Mention> }
data Mention { line: Size, household_key: Text, kit_key: Text }

data ApplianceRow {
  household: Text,
  appliance: Text,
  count: Count?,
  watts: Watts,
  days: Text,
  hours: Text,
  minutes_per_hour: Minutes?,
  start_watts: Watts?,
  starts_per_hour: Starts?,
  months: Text?,
  quoted_kit: Text?,
}

ApplianceRow is csv.Csv
const optional_appliance_columns: [Str] = ["months", "quoted_kit"]

data KitRow {
  kit: Text,
  price: Price,
  panel_watts: PanelWatts,
  battery_wh: Rating,
  inverter_watts: Rating,
  surge_watts: Rating,
  withdrawn: Text?,
}

KitRow is csv.Csv
const optional_kit_columns: [Str] = ["withdrawn"]

type HourOfDay = Int where 0 <= it <= 23
data SunshineRow { hour: HourOfDay, clear: Yield, dull: Yield, months: Text? }
SunshineRow is csv.Csv
const optional_sunshine_columns: [Str] = ["months"]

// A household's rows needn't be together. Names are matched loosely, since a household that was
// split in two by a capital letter would be sold too small a kit.
pub fn household_sheet(text: Str) -> Parsed<HouseholdSheet> {
  var rows = spreadsheet.open<ApplianceRow>(text, optional_appliance_columns)
  var by_name = Map<Text, Household>(), mentions = List<Mention>()
  rows.for_each_row((row, line) => {
    name = required_name(row.household, "household")
    household_key = names.key(name)
    edit household = by_name.get_or_insert(household_key, Household { name, appliances: [] })
    if household.appliances.size == max_appliances {
      fail Invalid { message: "a household can't have more than {max_appliances} rows" }
    }

    household.appliances.push(row.to_appliance())
    kit_key = names.key(row.quoted_kit else "")
    if not kit_key.is_empty() { mentions.push(Mention { line, household_key, kit_key }) }
  })

  Parsed { value: HouseholdSheet { by_name, mentions }, ignored: rows.ignored_headings }
}

pub fn HouseholdSheet.households(take self, listed: [Kit]) -> List<Household> {
  kits_by_name = Map.of(listed, kit => (names.key(kit.name), kit))
  for mention in @mentions {
    kit = kits_by_name.get(mention.kit_key)
      else fail on_line(mention.line, "quoted_kit: isn't in the catalog")
    edit household = @by_name.get(mention.household_key) else panic("each row has a household")
    if household.quote is some(earlier) and earlier != kit {
      fail on_line(mention.line, "quoted_kit: an earlier row gives this household {earlier.name}")
    }

    household.quote = kit
  }

  @by_name.values()
}

fn ApplianceRow.to_appliance(self) -> Appliance {
  start_watts = @start_watts else @watts
  if start_watts < @watts {
    fail Invalid { message: "start_watts: can't be less than watts" }
  }

  if @start_watts is none and @starts_per_hour is not none {
    fail Invalid { message: "start_watts: is needed with starts_per_hour" }
  }

  Appliance {
    name: required_name(@appliance, "appliance"),
    count: @count else 1,
    watts: @watts,
    schedule: schedule.parse(@days, @hours) catch e { fail Invalid { message: e.message } },
    months: months_in(@months),
    minutes_per_hour: @minutes_per_hour else 60,
    extra_start_watts: Watts.of(start_watts - @watts),
    starts_per_hour: @starts_per_hour else 1,
  }
}

pub fn catalog(text: Str) -> Parsed<List<Kit>> {
  var rows = spreadsheet.open<KitRow>(text, optional_kit_columns)
  var listed = List<Kit>(), keys = Set<Text>()
  rows.for_each_row((row, _) => {
    kit = row.to_kit()
    if not keys.add(names.key(kit.name)) { fail Invalid { message: "kit: is listed twice" } }
    if kit.surge_watts < kit.inverter_watts {
      fail Invalid { message: "surge_watts: can't be less than inverter_watts" }
    }

    listed.push(kit)
  })

  if listed.is_empty() { fail Invalid { message: "there are no kits" } }
  if listed.all(kit => kit.is_withdrawn) { fail Invalid { message: "every kit is withdrawn" } }
  Parsed { value: listed, ignored: rows.ignored_headings }
}

fn KitRow.to_kit(self) -> Kit {
  Kit {
    name: required_name(@kit, "kit"),
    price: @price,
    panel_watts: @panel_watts,
    battery_wh: @battery_wh,
    inverter_watts: @inverter_watts,
    surge_watts: @surge_watts,
    is_withdrawn: match unicode.trim(@withdrawn else "").lower_ascii() {
      "yes" => true
      "no" | "" => false
      else => fail Invalid { message: "withdrawn: expected yes, no or a blank" }
    },
  }
}

// An hour that isn't listed for a month has no sun in it.
pub fn sunshine_figures(text: Str, dull_days: DullDays) -> Parsed<ByMonth<Sunshine>> {
  var rows = spreadsheet.open<SunshineRow>(text, optional_sunshine_columns)
  var figures = List.filled(12, Sunshine { clear: [0; 24], dull: [0; 24], dull_days })
  var listed = Set<(Month, Int)>(), is_seasonal = false
  rows.for_each_row((row, _) => {
    counted = months_in(row.months)
    if counted != every_month { is_seasonal = true }
    for at, month in Month.all {
      if not counted[at] { continue }
      if not listed.add((month, row.hour)) { fail Invalid { message: "hour: is listed twice" } }
      figures[at].clear[row.hour] = row.clear
      figures[at].dull[row.hour] = row.dull
    }
  })

  // The old sizing function divides by the hours of sun.
  if Month.all.first_where(month => figures[Int(month)].weekly_yield() == 0) is some(dark) {
    fail Invalid { message: "the week has no sunshine at all in {dark.title}" }
  }

  value: ByMonth<Sunshine> = if is_seasonal { :monthly(figures) } else { :all_year(figures[0]) }
  Parsed { value, ignored: rows.ignored_headings }
}

fn months_in(cell: Str?) -> Months {
  schedule.parse_months(cell else "") catch e { fail Invalid { message: e.message } }
}

fn required_name(cell: Str, column: Str) -> Text {
  name = unicode.trim(cell)
  if names.key(name).is_empty() { fail Invalid { message: "{column}: can't be blank" } }
  name
}
