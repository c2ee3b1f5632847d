// Compares reviews, with the real Python, against running each kit's battery hour by hour.
import ./appliances { Appliance, Minutes }
import ./battery { Percent, Site }
import ./kits { Kit }
import ./review { Review }
import ./samples { sample_site }
import ./sunshine { DullDays }

type Small = Int where 1 <= it <= 6

// One run a week, or one a day.
data Run {
  tens_of_watts: Small,
  first_hour: u8,
  hours: Small,
  is_daily: Bool,
  minutes: Minutes,
  has_motor: Bool,
}

fn Run.is_on(self, hour: Int) -> Bool {
  (hour - @first_hour).floor_mod(if @is_daily { 24 } else { 168 }) < @hours
}

fn Run.appliance(self) -> Appliance {
  var schedule = [false; 168]
  for hour in 0..168 { schedule[hour] = @is_on(hour) }
  extra_start_watts: appliances.Watts? = if @has_motor { @tens_of_watts * 30 } else { none }
  Appliance {
    name: "load",
    watts: @tens_of_watts * 10,
    schedule,
    minutes_per_hour: @minutes,
    extra_start_watts,
  }
}

// Every mix of sizes, so that most households have kits on both sides of each limit.
fn catalog() -> List<Kit> {
  var all = List<Kit>()
  for panel_watts in [10, 40, 160] {
    for battery_wh in [20, 100, 500] {
      for inverter_watts in [50, 150] {
        price = kits.Price.units(panel_watts * 3 + battery_wh + inverter_watts)
        all.push(Kit {
          name: "{all.size}",
          price,
          panel_watts,
          battery_wh,
          inverter_watts,
          surge_watts: inverter_watts * 2,
        })
      }
    }
  }

  all
}

fn keeps_power_on(kit: Kit, runs: [Run], site: Site, first_dull: Int) -> Bool {
  full = kit.battery_wh * 3600
  var stored = full, week_ends = List<Int>()
  for hour in 0..3 * 168 {
    var watts = 0, extra_watts = 0, used = 0
    for run in runs {
      if not run.is_on(hour) { continue }
      watts += run.tens_of_watts * 10
      used += run.tens_of_watts * 10 * run.minutes * 60
      if run.has_motor {
        extra_watts = max(extra_watts, run.tens_of_watts * 30)
        used += run.tens_of_watts * 30 * 3
      }
    }

    is_dull = (hour / 24 + 7 - first_dull) % 7 < site.sunshine.dull_days
    sun = if is_dull { site.sunshine.dull[hour % 24] } else { site.sunshine.clear[hour % 24] }
    spare = kit.panel_watts * sun * 36 / 10 - used
    stored =
      min(full, stored + if spare > 0 { spare * site.charge_efficiency / 100 } else { spare })
    if stored < 0 or watts > kit.inverter_watts or watts + extra_watts > kit.surge_watts {
      return false
    }

    if hour % 168 == 167 { week_ends.push(stored) }
  }

  // A battery that's still sinking from week to week will run out later.
  week_ends[2] == week_ends[1]
}

test "the approved kit is the cheapest that keeps the power on" (
  runs: [Run?; 4],
  dull_days: DullDays,
  efficiency: Percent,
) {
  household = runs.filter_map(run => run)
  site = sample_site(dull_days, efficiency)
  working = catalog()
    .filter(kit => [0, 1, 2, 3, 4, 5, 6].all(day => keeps_power_on(kit, household, site, day)))
  cheapest = working.map(kit => kit.price).min()

  verdict = Review.of(household.map(run => run.appliance()), site, catalog()).verdict
  expect verdict.approved()?.price == cheapest
  if verdict.approved() is some(kit) { expect working.has(kit) }
  if verdict.quoted() is some(quoted) {
    expect (verdict is :too_small(..)) == not working.has(quoted)
    expect (verdict is :right(_)) == (working.has(quoted) and quoted.price == cheapest)
  }
}
