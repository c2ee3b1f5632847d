// Reads the three spreadsheets: the households, the catalog of kits and the sunshine.
import csv
import unicode
import ./appliances { Appliance, Count, Minutes, Starts, Watts, max_appliances }
import ./kits { Kit, Price, Rating }
import ./months { ByMonth, Month, Months, every_month }
import ./names
import ./schedule
import ./sunshine { DullDays, PanelWatts, Sunshine, Yield }

pub data Invalid { message: Text }

// What a sheet holds, and the headings of the columns that weren't read, as they were typed.
pub data Parsed<T> { value: T, ignored: List<Text> }

// `quote` is the kit that the sheet names, if it names one.
pub data Household { name: Text, appliances: List<Appliance>, quote: Kit? = none }

// The households' sheet, before the kits that it names are looked up. The keys are from names.key.
pub type Sheet { by_name: Map<Text, Household>, mentions: List<Mention> }
data Mention { line: Size, household_key: Text, kit_key: Text }

// Any other column has to be there even if it's blank, or a misspelled heading could hide the
// motors.
const optional_columns: [Str] = ["quoted_kit", "months", "withdrawn"]

data ApplianceRow {
  household: Text,
  appliance: Text,
  count: Count?,
  watts: Watts,
  days: Text,
  hours: Text,
  minutes_per_hour: Minutes?,
  start_watts: Watts?,
  starts_per_hour: Starts?,
  months: Text?,
  quoted_kit: Text?,
}

ApplianceRow is csv.Csv

data KitRow {
  kit: Text,
  price: Price,
  panel_watts: PanelWatts,
  battery_wh: Rating,
  inverter_watts: Rating,
  surge_watts: Rating,
  withdrawn: Text?,
}

KitRow is csv.Csv

type HourOfDay = Int where 0 <= it <= 23
data SunshineRow { hour: HourOfDay, clear: Yield, dull: Yield, months: Text? }
SunshineRow is csv.Csv

// A household's rows needn't be together. Names are matched loosely, since a household that was
// split in two by a capital letter would be sold too small a kit.
pub fn sheet(text: Str) -> Parsed<Sheet> {
  var by_name = Map<Text, Household>(), mentions = List<Mention>()
  ignored = for_each_row<ApplianceRow>(text, (row, line) => {
    name = required_name(row.household, "household")
    household_key = names.key(name)
    edit household = by_name.get_or_insert(household_key, Household { name, appliances: [] })
    if household.appliances.size == max_appliances {
      fail Invalid { message: "a household can't have more than {max_appliances} rows" }
    }

    household.appliances.push(row.to_appliance())
    kit_key = names.key(row.quoted_kit else "")
    if not kit_key.is_empty() { mentions.push(Mention { line, household_key, kit_key }) }
  })

  Parsed { value: Sheet { by_name, mentions }, ignored }
}

pub fn Sheet.households(take self, listed: [Kit]) -> List<Household> {
  kits_by_name = Map.of(listed, kit => (names.key(kit.name), kit))
  for mention in @mentions {
    kit = kits_by_name.get(mention.kit_key)
      else fail on_line(mention.line, "quoted_kit: isn't in the catalog")
    edit household = @by_name.get(mention.household_key) else panic("each row has a household")
    if household.quote is some(earlier) and earlier != kit {
      fail on_line(mention.line, "quoted_kit: an earlier row gives this household {earlier.name}")
    }

    household.quote = kit
  }

  @by_name.values()
}

fn ApplianceRow.to_appliance(self) -> Appliance {
  start_watts = @start_watts else @watts
  if start_watts < @watts {
    fail Invalid { message: "start_watts: can't be less than watts" }
  }

  if @start_watts is none and @starts_per_hour is not none {
    fail Invalid { message: "start_watts: is needed with starts_per_hour" }
  }

  Appliance {
    name: required_name(@appliance, "appliance"),
    count: @count else 1,
    watts: @watts,
    schedule: schedule.parse(@days, @hours) catch e { fail Invalid { message: e.message } },
    months: months_in(@months),
    minutes_per_hour: @minutes_per_hour else 60,
    extra_start_watts: Watts.of(start_watts - @watts),
    starts_per_hour: @starts_per_hour else 1,
  }
}

pub fn catalog(text: Str) -> Parsed<List<Kit>> {
  var listed = List<Kit>(), keys = Set<Text>()
  ignored = for_each_row<KitRow>(text, (row, _) => {
    kit = row.to_kit()
    if not keys.add(names.key(kit.name)) { fail Invalid { message: "kit: is listed twice" } }
    if kit.surge_watts < kit.inverter_watts {
      fail Invalid { message: "surge_watts: can't be less than inverter_watts" }
    }

    listed.push(kit)
  })

  if listed.is_empty() { fail Invalid { message: "there are no kits" } }
  if listed.all(kit => kit.is_withdrawn) { fail Invalid { message: "every kit is withdrawn" } }
  Parsed { value: listed, ignored }
}

fn KitRow.to_kit(self) -> Kit {
  Kit {
    name: required_name(@kit, "kit"),
    price: @price,
    panel_watts: @panel_watts,
    battery_wh: @battery_wh,
    inverter_watts: @inverter_watts,
    surge_watts: @surge_watts,
    is_withdrawn: match unicode.trim(@withdrawn else "").lower_ascii() {
      "yes" => true
      "no" | "" => false
      else => fail Invalid { message: "withdrawn: expected yes, no or a blank" }
    },
  }
}

// An hour that isn't listed for a month has no sun in it.
pub fn sunshine_figures(text: Str, dull_days: DullDays) -> Parsed<ByMonth<Sunshine>> {
  var figures = List.filled(12, Sunshine { clear: [0; 24], dull: [0; 24], dull_days })
  var listed = Set<(Month, Int)>(), is_seasonal = false
  ignored = for_each_row<SunshineRow>(text, (row, _) => {
    counted = months_in(row.months)
    if counted != every_month { is_seasonal = true }
    for at, month in Month.all {
      if not counted[at] { continue }
      if not listed.add((month, row.hour)) { fail Invalid { message: "hour: is listed twice" } }
      figures[at].clear[row.hour] = row.clear
      figures[at].dull[row.hour] = row.dull
    }
  })

  // The old sizing function divides by the hours of sun.
  if Month.all.first_where(month => figures[Int(month)].weekly_yield() == 0) is some(dark) {
    fail Invalid { message: "the week has no sunshine at all in {dark.title}" }
  }

  Parsed { value: if is_seasonal { :monthly(figures) } else { :all_year(figures[0]) }, ignored }
}

fn months_in(cell: Str?) -> Months {
  schedule.parse_months(cell else "") catch e { fail Invalid { message: e.message } }
}

fn required_name(cell: Str, column: Str) -> Text {
  name = unicode.trim(cell)
  if names.key(name).is_empty() { fail Invalid { message: "{column}: can't be blank" } }
  name
}

fn on_line(line: Size, message: Str) -> Invalid { Invalid { message: "line {line}: {message}" } }

// `handle` is given each row and the line that it starts on. Returns the headings of the columns
// that a Row has no field for, apart from blank ones.
fn for_each_row<Row: csv.Csv + Owned>(
  text: Str,
  handle: fn(Row, Size) fails Invalid,
) -> List<Text> {
  {
    var reader = csv.named_reader(text, ',')
    columns = csv.column_names<Row>()
    ignored = reader.names
      .filter(heading => not names.key(heading).is_empty() and not columns.has(names.key(heading)))
      .map(heading => Text(unicode.trim(heading)))

    reader.rename_columns(heading => names.key(heading))
    for column in columns {
      if not reader.names.has(column) and not optional_columns.has(column) {
        fail Invalid { message: "there's no column named {column}" }
      }
    }

    options = csv.RecordOptions { allow_missing: optional_columns, trim_cells: true }
    while reader.next() {
      if reader.row.all(cell => cell.is_blank()) { continue }
      row = reader.decode<Row>(options)
      handle(row, reader.line) catch e { fail on_line(reader.line, e.message) }
    }

    ignored
  } catch e {
    fail match e {
      Invalid(invalid) => invalid
      csv.ParseError(error) => Invalid { message: "line {error.line}: {error.kind.message()}" }
      csv.RecordError(error) => Invalid {
        message: "line {error.line}: {error.column}: {error.message}",
      }
    }
  }
}
