import ../samples { appliance, kit, sample_site, sample_sites }
import ../schedule

// The faults in a year whose weeks are all the same.
fn Kit.faults_in(self, site: Site, demand: Demand) -> List<Fault> {
  @faults(Year { sites: :all_year(site), demands: :all_year(demand) }).map(fault => fault.value)
}

fn television() -> Demand {
  Demand.of([appliance("television", 100, "daily", "18-21")], :jan)
}

test "a battery has to hold the whole shortfall" {
  site = sample_site(dull_days: 2)
  expect kit("exact", 1, 100, 700).faults_in(site, television()).is_empty()
  expect kit("short", 1, 100, 699).faults_in(site, television()) is [:battery(..)]
}

test "no battery makes up for panels that can't replace the week's use" {
  site = sample_site(dull_days: 0)
  expect kit("exact", 1, 60, 300).faults_in(site, television()).is_empty()
  expect kit("short", 1, 59, 1_000_000_000).faults_in(site, television())
    == [:panels(35 * joules_per_wh, :mon)]
}

test "the inverter has to carry the peak, and start the motors" {
  site = sample_site(dull_days: 0)
  large = kit("large", 1, 1000, 1000)
  pump = Appliance { ..appliance("pump", 300, "tue", "12-13"), extra_start_watts: 300 }
  expect large.faults_in(site, Demand.of([pump], :jan)).is_empty()
  expect large.faults_in(site, Demand.of([Appliance { ..pump, extra_start_watts: 301 }], :jan))
    == [:surge(Peak { watts: 601, hour: 36 })]
  expect large.faults_in(site, Demand.of([appliance("iron", 301, "mon", "09-10")], :jan))
    == [:inverter(Peak { watts: 301, hour: 9 })]
}

fn brief(watts: appliances.Watts, days: Str, hours: Str) -> Appliance {
  Appliance { ..appliance("kettle", watts, days, hours), minutes_per_hour: 1 }
}

test "with no battery, the panels have to run all that's on and start the hardest motor" {
  // On a dull day, 1,004 W of panels give 200.8 W.
  site = sample_site(dull_days: 2)
  direct = kit("direct", 1, 1004, 0)
  fans = Appliance { ..brief(50, "tue", "11-13"), count: 2, extra_start_watts: 30 }
  pump = Appliance { ..brief(40, "tue", "12-13"), extra_start_watts: 60 }
  expect direct.faults_in(site, Demand.of([fans, pump], :jan)).is_empty()

  more = Demand.of([fans, pump, brief(1, "tue", "12-13")], :jan)
  expect direct.faults_in(site, more)
    == [:no_battery(Gap { load_watts: 201, given_watts: 200, hour: 36 })]
  expect Kit { ..direct, battery_wh: 1 }.faults_in(site, more).is_empty()
}

test "the gap that's given is the widest, and not the first or the highest load" {
  var site = sample_site(dull_days: 2)
  site.sunshine.dull[14] = 100
  loads = [brief(250, "mon", "11-12"), brief(200, "tue sun", "14-15")]
  expect kit("direct", 1, 1000, 0).faults_in(site, Demand.of(loads, :jan))
    == [:no_battery(Gap { load_watts: 200, given_watts: 100, hour: 38 })]
}

test "having no battery is given in place of too few panels or too small a battery" {
  site = sample_site(dull_days: 2)
  kettle = Demand.of([brief(700, "daily", "12-13")], :jan)
  expect kit("direct", 1, 1000, 0).faults_in(site, kettle)
    is [:no_battery(_), :inverter(_), :surge(_)]
  expect kit("direct", 1, 50, 0).faults_in(site, kettle) is [:battery(..), :inverter(_), :surge(_)]
  expect kit("direct", 1, 1, 0).faults_in(site, kettle) is [:panels(..), :inverter(_), :surge(_)]
}

fn dated(month: Month, fault: Fault) -> Dated<Fault> {
  Dated { when: :during(month), value: fault }
}

test "a battery has to hold the whole of a shortfall across a turn" {
  loads = [
    appliance("sound system", 75, "sun", "18-24", "dec"),
    appliance("chick lamp", 40, "mon", "0-6", "jan"),
  ]
  year = Year.of(loads, sample_sites(dull_days: 0))
  expect kit("exact", 1, 100, 690).faults(year).is_empty()
  expect kit("short", 1, 100, 689).faults(year)
    is [Dated { when: :turning(:dec, _), value: :battery(..) }]
}

test "each fault is given once, for the first month in which it's worst" {
  loads = [
    brief(301, "mon", "11-12"),
    appliance("iron", 100, "mon", "11-12", "may oct"),
    Appliance { ..appliance("pump", 50, "mon", "11-12", "aug-sep"), extra_start_watts: 300 },
  ]
  expect kit("S", 1, 1000, 1000).faults(Year.of(loads, sample_sites(dull_days: 0))) == [
    dated(:may, :inverter(Peak { watts: 401, hour: 11 })),
    dated(:aug, :surge(Peak { watts: 651, hour: 11 })),
  ]
}

test "too few panels in any month hide too small a battery, which hides having none" {
  kettles = [
    brief(150, "mon", "11-12"),
    Appliance { ..brief(1, "mon", "11-12"), months: schedule.parse_months("mar apr") },
  ]
  lamp = appliance("lamp", 5, "mon", "20-21", "jun")
  heater = appliance("heater", 200, "daily", "18-22", "nov")
  (sites, direct) = (sample_sites(dull_days: 0), kit("direct", 1, 100, 0))
  expect direct.faults(Year.of(kettles, sites))
    == [dated(:mar, :no_battery(Gap { load_watts: 151, given_watts: 100, hour: 11 }))]
  expect direct.faults(Year.of(kettles[..] + [lamp], sites))
    is [Dated { when: :during(:jun), value: :battery(..) }]
  expect direct.faults(Year.of(kettles[..] + [lamp, heater], sites))
    is [Dated { when: :during(:nov), value: :panels(..) }]
}
