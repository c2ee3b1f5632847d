// Compares seasonal reviews, with the real Python, against running a battery through each month and
// each turn, hour by hour. It follows the rules in README.md and NOTES.md, and shares no code with
// the search.
import ./battery { Percent, Site }
import ./explain { Case }
import ./inputs
import ./kits { Kit }
import ./months { Month }
import ./review { Review }
import ./sample_sheets { households_sheet }
import ./samples
import ./sunshine { DullDays }
import ./week { Day }
import ./report

type Small = Int where 1 <= it <= 6
type MonthNumber = Int where 0 <= it <= 11
type Weekday = Int where 0 <= it <= 6

data Season { first: MonthNumber, length: Small }

fn Season.has(self, month: Int) -> Bool { (month - @first).floor_mod(12) < @length }

fn Season.cell(self) -> Text {
  if @length == 1 { return Month.all[@first].name }
  "{Month.all[@first].name}-{Month.all[(@first + @length - 1) % 12].name}"
}

// A load that's on just before a midnight or just after it, every day or once a week.
data Load { season: Season, tens_of_watts: Small, hours: Small, is_evening: Bool, day: Weekday? }

fn Load.watts_in(self, month: Int, hour: Int) -> Int {
  is_its_hour = if @is_evening { hour % 24 >= 24 - @hours } else { hour % 24 < @hours }
  is_its_day = @day is none or @day == hour / 24 % 7
  if @season.has(month) and is_its_day and is_its_hour { @tens_of_watts * 10 } else { 0 }
}

fn Load.row(self) -> Text {
  days = @day.map(day => Text(Day.all[day].name)) else "daily"
  hours = if @is_evening { "{24 - @hours}-24" } else { "0-{@hours}" }
  "Ada,load,,{@tens_of_watts * 10},{days},{hours},,,,{@season.cell()}\n"
}

// The sun shines from 10:00 to 15:00, and less in the rains.
data World { loads: [Load; 3], rains: Season, dull_days: DullDays, efficiency: Percent }

// A turn is seldom the worst time by chance. Here an evening load's season ends just as that of a
// load on the next morning begins.
fn World.with_handover(self) -> World {
  [evening, morning, other] = @loads
  season = Season { ..morning.season, first: (evening.season.first + evening.season.length) % 12 }
  day = evening.day.map(each => Weekday((each + 1) % 7))
  World {
    ..self,
    loads: [
      Load { ..evening, is_evening: true },
      Load { ..morning, is_evening: false, season, day },
      other,
    ],
  }
}

fn World.watts_in(self, month: Int, hour: Int) -> Int {
  @loads.sum(load => load.watts_in(month, hour))
}

// The joules that leave the battery in each hour of a month's week.
fn World.week(self, panel_watts: Int, month: Int, first_dull: Int) -> List<Int> {
  List.filled_by(168, hour => {
    is_dull = (hour / 24 + 7 - first_dull) % 7 < @dull_days
    clear = if @rains.has(month) { 602 } else { 910 }
    sun = if hour % 24 < 10 or hour % 24 >= 15 { 0 } else if is_dull { clear / 2 } else { clear }
    spare = panel_watts * sun * 36 / 10 - @watts_in(month, hour) * 3600
    if spare > 0 { -(spare * @efficiency / 100) } else { -spare }
  })
}

// How far a full battery sinks in five weeks, if the second kind of week takes over on that day.
fn lowest(earlier: [Int], later: [Int], turning_day: Int) -> Int {
  var depth = 0, deepest = 0
  for hour in 0..5 * 168 {
    depth =
      max(0, depth + if hour < turning_day * 24 { earlier[hour % 168] } else { later[hour % 168] })
    deepest = max(deepest, depth)
  }

  deepest
}

// What a month, or its turn into the next, asks of a kit with these panels.
data Trial { name: Text, loss: Int, depth: Int, watts: Int }

// The twelve months, and then the twelve turns.
fn World.trials(self, panel_watts: Int) -> List<Trial> {
  var own = List<Trial>(), turns = List<Trial>()
  for month in 0..12 {
    next = (month + 1) % 12
    var loss = 0, depth = 0, across = 0
    for first_dull in 0..7 {
      (earlier, later) =
        (@week(panel_watts, month, first_dull), @week(panel_watts, next, first_dull))
      loss = max(loss, earlier.sum())
      depth = max(depth, lowest(earlier, earlier, 0))
      for day in 14..21 { across = max(across, lowest(earlier, later, day)) }
    }

    watts = List.filled_by(168, hour => @watts_in(month, hour)).max() else 0
    own.push(Trial { name: Month.all[month].title, loss, depth, watts })
    name = "{Month.all[month].title} into {Month.all[next].title}"
    turns.push(Trial { name, loss: 0, depth: across, watts: 0 })
  }

  own + turns
}

fn Trial.is_failed_by(self, kit: Kit) -> Bool {
  @loss > 0 or @depth > kit.battery_wh * 3600 or @watts > kit.inverter_watts
}

fn failing_times(kit: Kit, trials: [Trial]) -> Text {
  failed = trials.map(trial => trial.is_failed_by(kit))
  if not failed[..12].has(false) { return "every month" }
  var listed = List<Text>()
  for month in 0..12 {
    if failed[month] { listed.push(trials[month].name) }
    if failed[12 + month] and not failed[month] and not failed[(month + 1) % 12] {
      listed.push(trials[12 + month].name)
    }
  }

  listed.join(", ")
}

// The first trial that measures highest.
fn worst(trials: [Trial], measure: fn(Trial) -> Int) -> Trial {
  var found = trials[0]
  for trial in trials {
    if measure(trial) > measure(found) { found = trial }
  }

  found
}

fn Trial.opening(self) -> Text {
  if @name.contains(" into ") { "From {@name}," } else { "In {@name}," }
}

fn World.sheets(self) -> (Text, Text) {
  dry = Month.all.filter(month => not @rains.has(Int(month))).map(month => month.name).join(" ")
  sun = List.filled_by(5, at => "{dry},{10 + at},910,455\n{@rains.cell()},{10 + at},602,301\n")
  (
    households_sheet(@loads.map(load => load.row()).join(""), ["months"]),
    "months,hour,clear,dull\n" + sun.join(""),
  )
}

test "a seasonal household's verdict, needs and dates agree with the simulation" (
  drawn: World,
  has_handover: Bool,
  panels: Small,
  inverter: Small,
) {
  world = if has_handover { drawn.with_handover() } else { drawn }
  panel_watts = panels * 97
  trials = world.trials(panel_watts)
  (losing, deepest) = (worst(trials, trial => trial.loss), worst(trials, trial => trial.depth))
  busiest = worst(trials, trial => trial.watts)

  // There's a battery on each side of the deepest month, and of the deepest month or turn.
  depths = [worst(trials[..12], trial => trial.depth).depth, deepest.depth]
  sizes = depths.flat_map(joules => [joules.ceil_div(3600) - 1, joules.ceil_div(3600)])
  offered = List.filled_by(4, at => Kit {
    ..samples.kit("K{at}", kits.Price.units(at), panel_watts, max(sizes[at], 1)),
    inverter_watts: inverter * 30,
  })

  (households_csv, sunshine_csv) = world.sheets()
  household = inputs.household_sheet(households_csv).value.households(offered)[0]
  sites = inputs.sunshine_figures(sunshine_csv, world.dull_days).value
    .map(sunshine => Site { sunshine, charge_efficiency: world.efficiency })
  review = Review.of(household.appliances, sites, offered, offered[0])
  case = Case { household, review, catalog: offered }
  expect review.verdict.approved()
    == offered.first_where(kit => failing_times(kit, trials).is_empty())

  needed = if losing.loss > 0 { "-" } else { explain.energy(deepest.depth) }
  for at, row in report.kit_table(case).lines()[1..] {
    times = failing_times(offered[at], trials)
    expect row.contains(" {needed}  {if times.is_empty() { "will do" } else { "too small" }}")
    expect times.is_empty() or row.ends_with(" ({times})")
  }

  lines = case.explanation()
  expect lines.is_empty() == failing_times(offered[0], trials).is_empty()
  if lines.is_empty() { return }
  expect lines[2] == "K0 fails in {failing_times(offered[0], trials)}."
  shortfall = "{panel_watts} W panels leave a shortfall of {needed},"
  if losing.loss > 0 {
    expect lines[3].starts_with("{losing.opening()} K0's {panel_watts} W panels can't replace")
    expect lines[4].contains("each week {explain.energy(losing.loss)} lower")
  } else if deepest.depth > offered[0].battery_wh * 3600 {
    expect lines[3].starts_with("{deepest.opening()} K0's {shortfall}")
  }

  if review.verdict.approved() is some(kit) {
    expect lines[lines.size - 1].starts_with("{deepest.opening()} {kit.name}'s {shortfall}")
  } else if busiest.watts > inverter * 30 {
    expect lines[lines.size - 1].starts_with(
      "{busiest.opening()} K0's inverter gives {inverter * 30} W, but the load is {busiest.watts} W"
    )
  }
}
