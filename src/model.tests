// Compares reviews, with the real Python, against running each kit's battery hour by hour.
import ./appliances { Appliance, Minutes }
import ./battery { Percent, Site }
import ./explain { Case }
import ./inputs
import ./kits { Kit }
import ./report { Report }
import ./review { Review }
import ./sample_sheets { households_sheet }
import ./samples { sample_site }
import ./shortcut { Shortcut }
import ./sunshine { DullDays, Sunshine, Yield }
import ./week { Day }

type Small = Int where 1 <= it <= 6

// One run a week, or one a day.
data Run {
  tens_of_watts: Small,
  first_hour: u8,
  hours: Small,
  is_daily: Bool,
  minutes: Minutes,
  has_motor: Bool,
}

fn Run.is_on(self, hour: Int) -> Bool {
  (hour - @first_hour).floor_mod(if @is_daily { 24 } else { 168 }) < @hours
}

fn Run.appliance(self) -> Appliance {
  var schedule = [false; 168]
  for hour in 0..168 { schedule[hour] = @is_on(hour) }
  extra_start_watts: appliances.Watts? = if @has_motor { @tens_of_watts * 30 } else { none }
  Appliance {
    name: "load",
    watts: @tens_of_watts * 10,
    schedule,
    minutes_per_hour: @minutes,
    extra_start_watts,
  }
}

// Every mix of sizes, so that most households have kits on both sides of each limit.
fn catalog() -> List<Kit> {
  var all = List<Kit>()
  for panel_watts in [10, 40, 160] {
    for battery_wh in [20, 100, 500] {
      for inverter_watts in [50, 150] {
        price = kits.Price.units(panel_watts * 3 + battery_wh + inverter_watts)
        all.push(Kit {
          name: "{all.size}",
          price,
          panel_watts,
          battery_wh,
          inverter_watts,
          surge_watts: inverter_watts * 2,
        })
      }
    }
  }

  all
}

fn keeps_power_on(
  kit: Kit,
  runs: [Run],
  site: Site,
  first_dull: Int,
  counts_brief_loads: Bool,
) -> Bool {
  full = kit.battery_wh * 3600
  var stored = full, week_ends = List<Int>()
  for hour in 0..3 * 168 {
    var watts = 0, extra_watts = 0, used = 0
    for run in runs {
      if not run.is_on(hour) { continue }
      watts += run.tens_of_watts * 10
      used += run.tens_of_watts * 10 * run.minutes * 60
      if run.has_motor {
        extra_watts = max(extra_watts, run.tens_of_watts * 30)
        used += run.tens_of_watts * 30 * 3
      }
    }

    is_dull = (hour / 24 + 7 - first_dull) % 7 < site.sunshine.dull_days
    sun = if is_dull { site.sunshine.dull[hour % 24] } else { site.sunshine.clear[hour % 24] }
    spare = kit.panel_watts * sun * 36 / 10 - used
    stored =
      min(full, stored + if spare > 0 { spare * site.charge_efficiency / 100 } else { spare })
    if stored < 0 or watts > kit.inverter_watts or watts + extra_watts > kit.surge_watts {
      return false
    }

    is_direct = counts_brief_loads and kit.battery_wh == 0
    if is_direct and kit.panel_watts * sun / 1000 < watts + extra_watts { return false }
    if hour % 168 == 167 { week_ends.push(stored) }
  }

  // A battery that's still sinking from week to week will run out later.
  week_ends[2] == week_ends[1]
}

fn works(kit: Kit, runs: [Run], site: Site, counts_brief_loads: Bool = true) -> Bool {
  [0, 1, 2, 3, 4, 5, 6].all(day => keeps_power_on(kit, runs, site, day, counts_brief_loads))
}

test "the approved kit is the cheapest that keeps the power on" (
  runs: [Run?; 4],
  dull_days: DullDays,
  efficiency: Percent,
) {
  household = runs.filter_map(run => run)
  site = sample_site(dull_days, efficiency)
  working = catalog().filter(kit => works(kit, household, site))
  cheapest = working.map(kit => kit.price).min()

  verdict = Review.of(household.map(run => run.appliance()), :all_year(site), catalog()).verdict
  expect verdict.approved()?.price == cheapest
  if verdict.approved() is some(kit) { expect working.has(kit) }
  if verdict.quoted() is some(quoted) {
    expect (verdict is :too_small(..)) == not working.has(quoted)
    expect (verdict is :right(_)) == (working.has(quoted) and quoted.price == cheapest)
  }
}

// The sun never sets here, so a kit with no battery has a chance with any household. In some hours
// the dull sky is the brighter one.
fn polar_site(dull_days: DullDays) -> Site {
  var clear: [Yield; 24] = [0; 24], dull: [Yield; 24] = [0; 24]
  for hour in 0..24 {
    (clear[hour], dull[hour]) = (203 + hour * 31, 707 - hour * 23)
  }

  Site { sunshine: Sunshine { clear, dull, dull_days }, charge_efficiency: 85 }
}

test "of kits with no battery, the cheapest that keeps the power on is approved" (
  runs: [Run; 2],
  dull_days: DullDays,
) {
  site = polar_site(dull_days)
  offered = [11, 47, 101, 167, 251, 409, 653, 1009, 2003].map(
    panel_watts => samples.kit("{panel_watts}", kits.Price.units(panel_watts), panel_watts, 0)
  )
  verdict = Review.of(runs.map(run => run.appliance()), :all_year(site), offered).verdict
  expect verdict.approved()?.name == offered.first_where(kit => works(kit, runs, site))?.name
}

// With few grades, kits often tie on price or on panels.
type Grade = Int where 0 <= it <= 2
data Offer { price: Grade, panels: Grade, battery: Grade?, inverter: Grade, surge: Grade }

fn Offer.kit(self, name: Str) -> Kit {
  inverter_watts = [60, 150, 400][@inverter]
  Kit {
    name,
    price: kits.Price.units(@price * 100),
    panel_watts: [23, 131, 997][@panels],
    battery_wh: if @battery is some(grade) { [40, 250, 3000][grade] } else { 0 },
    inverter_watts,
    surge_watts: inverter_watts * (@surge + 1),
  }
}

// These yields leave parts of a joule to be rounded.
fn uneven_site(dull_days: DullDays, charge_efficiency: Percent) -> Site {
  var clear: [Yield; 24] = [0; 24], dull: [Yield; 24] = [0; 24]
  for hour in 7..18 {
    clear[hour] = 911 - 137 * (hour - 12).abs()
    dull[hour] = clear[hour] / 3
  }

  Site { sunshine: Sunshine { clear, dull, dull_days }, charge_efficiency }
}

fn households_csv(runs: [Run], quoted_kit: Str) -> Text {
  var text = "quoted_kit," + households_sheet("")
  for run in runs {
    days = if run.is_daily { "daily" } else { Day.all[run.first_hour / 24 % 7].name }
    start = Int(run.first_hour) % 24
    hours = "{start.zero_pad(2)}-{((start + run.hours) % 24).zero_pad(2)}"
    start_watts = if run.has_motor { "{run.tens_of_watts * 40}" } else { "" }
    text.add("{quoted_kit},")
    text.add("Ada,load,,{run.tens_of_watts * 10},{days},{hours},{run.minutes},{start_watts},\n")
  }

  text
}

// The cells of each row below a table's heading.
fn rows_of(printed: Str) -> List<List<Text>> {
  rows = printed.cut_text("\n\n").0.lines()
  rows[1..].map(
    row => row.split_text("  ").filter(cell => not cell.is_blank()).map(cell => Text(cell.trim()))
  )
}

// The verdict and the approved kit, as NOTES.md words the rules.
fn expected_verdict(quoted: Kit?, working: [Kit]) -> (Text, Kit?) {
  sold = working.filter(kit => not kit.is_withdrawn)
  var best: Kit? = none
  for kit in sold {
    is_better = best is not some(held)
      or kit.price < held.price
      or (kit.price == held.price and kit.panel_watts > held.panel_watts)
    if is_better { best = kit }
  }

  quote = quoted else return ("not quoted", best)
  if not working.has(quote) { return ("too small", best) }
  if sold.any(kit => kit.price < quote.price) { return ("too large", best) }
  ("right", if quote.is_withdrawn { best } else { quote })
}

// The last kit is always sold, since a catalog with nothing to sell is refused.
fn catalog_of(offers: [Offer; 6], withdrawn: [Bool; 5]) -> List<Kit> {
  List.filled_by(6, at => Kit { ..offers[at].kit("K{at}"), is_withdrawn: at < 5 and withdrawn[at] })
}

test "a spreadsheet's printed verdict and needs agree with the simulation" (
  first_run: Run,
  more_runs: [Run?; 2],
  offers: [Offer; 6],
  dull_days: DullDays,
  efficiency: Percent,
  named: Grade?,
  withdrawn: [Bool; 5]?,
) {
  runs = [first_run][..] + more_runs.filter_map(run => run)
  offered = catalog_of(offers, withdrawn else [false; 5])
  site = uneven_site(dull_days, efficiency)

  quote = named.map(at => offered[at])
  household =
    inputs.household_sheet(households_csv(runs, quote?.name else "")).value.households(offered)[0]
  review = Review.of(household.appliances, :all_year(site), offered, household.quote)
  case = Case { household, review, catalog: offered }
  var findings = Report.new()
  findings.add(case)

  working = offered.filter(kit => works(kit, runs, site))
  (verdict, approved) = expected_verdict(quote else review.verdict.quoted(), working)
  if quote is some(kit) { expect rows_of(findings.text())[0][1] == kit.name }
  expect rows_of(findings.text())[0][3..5] == [verdict, approved?.name else "no kit"]

  for at, row in rows_of(report.kit_table(case)) {
    mark = if offered[at].is_withdrawn { "withdrawn, " } else { "" }
    expect (row[5] == "{mark}will do") == working.has(offered[at])
    expect row[5].starts_with("{mark}too small: ") == not working.has(offered[at])

    // The printed need is enough, and one watt-hour less isn't. It only counts each hour's average.
    strong = Kit { ..offered[at], inverter_watts: 1000, surge_watts: 1000 }
    if row[4].replace(",", "").trim_suffix(" Wh").to_int() is some(needed) {
      expect works(Kit { ..strong, battery_wh: needed }, runs, site, counts_brief_loads: false)
      expect needed == 0
        or not works(
          Kit { ..strong, battery_wh: needed - 1 },
          runs,
          site,
          counts_brief_loads: false,
        )
    } else {
      expect row[4] == "-" and not works(Kit { ..strong, battery_wh: 1_000_000 }, runs, site)
    }
  }
}

fn report_on(household: inputs.Household, site: Site, offered: [Kit]) -> Text {
  review = Review.of(household.appliances, :all_year(site), offered, household.quote)
  var findings = Report.new()
  findings.add(Case { household, review, catalog: offered })
  findings.text()
}

test "withdrawing kits that a household doesn't name is the same to it as deleting them" (
  runs: [Run; 2],
  offers: [Offer; 6],
  withdrawn: [Bool; 5],
  dull_days: DullDays,
  named: Grade?,
) {
  offered = catalog_of(offers, withdrawn)
  quote = named.map(at => offered[at])
  household =
    inputs.household_sheet(households_csv(runs, quote?.name else "")).value.households(offered)[0]
  kept = offered.filter(kit => not kit.is_withdrawn or quote == kit)
  site = uneven_site(dull_days, 85)
  expect report_on(household, site, offered) == report_on(household, site, kept)
}

// A size of panel that's enough to replace the use is put to the selector once it's been worked
// out.
test "a size of panel is worked out at most once, and not if all its kits are dearer than is needed" (
  run: Run,
  offers: [Offer; 6],
  withdrawn: [Bool; 5],
  dull_days: DullDays,
) {
  // With a quote of its own, the household needs the selector only for hourly figures.
  offered = catalog_of(offers, withdrawn)
  review = Review.of([run.appliance()], :all_year(uneven_site(dull_days, 85)), offered, offered[0])
  approved = review.verdict.approved() else return
  sizes = Shortcut.select_kit.calls.map(call => call.args.sizes.panel_watts)
  expect Set.of(sizes).size == sizes.size
  for call in Shortcut.select_kit.calls {
    expect call.args.offered.any(kit => kit.price <= approved.price)
  }
}
