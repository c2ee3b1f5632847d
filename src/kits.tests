import ./samples { appliance, kit, sample_site }

fn television() -> Demand {
  Demand.of([appliance("television", 100, "daily", "18-21")], :jan)
}

test "a battery has to hold the whole shortfall" {
  site = sample_site(dull_days: 2)
  expect kit("exact", 1, 100, 700).faults(site, television()).is_empty()
  expect kit("short", 1, 100, 699).faults(site, television()) is [:battery(..)]
}

test "no battery makes up for panels that can't replace the week's use" {
  site = sample_site(dull_days: 0)
  expect kit("exact", 1, 60, 300).faults(site, television()).is_empty()
  expect kit("short", 1, 59, 1_000_000_000).faults(site, television())
    == [:panels(35 * joules_per_wh, :mon)]
}

test "the inverter has to carry the peak, and start the motors" {
  site = sample_site(dull_days: 0)
  large = kit("large", 1, 1000, 1000)
  pump = Appliance { ..appliance("pump", 300, "tue", "12-13"), extra_start_watts: 300 }
  expect large.faults(site, Demand.of([pump], :jan)).is_empty()
  expect large.faults(site, Demand.of([Appliance { ..pump, extra_start_watts: 301 }], :jan))
    == [:surge(Peak { watts: 601, hour: 36 })]
  expect large.faults(site, Demand.of([appliance("iron", 301, "mon", "09-10")], :jan))
    == [:inverter(Peak { watts: 301, hour: 9 })]
}

fn brief(watts: appliances.Watts, days: Str, hours: Str) -> Appliance {
  Appliance { ..appliance("kettle", watts, days, hours), minutes_per_hour: 1 }
}

test "with no battery, the panels have to run all that's on and start the hardest motor" {
  // On a dull day, 1,004 W of panels give 200.8 W.
  site = sample_site(dull_days: 2)
  direct = kit("direct", 1, 1004, 0)
  fans = Appliance { ..brief(50, "tue", "11-13"), count: 2, extra_start_watts: 30 }
  pump = Appliance { ..brief(40, "tue", "12-13"), extra_start_watts: 60 }
  expect direct.faults(site, Demand.of([fans, pump], :jan)).is_empty()

  more = Demand.of([fans, pump, brief(1, "tue", "12-13")], :jan)
  expect direct.faults(site, more)
    == [:no_battery(Gap { load_watts: 201, given_watts: 200, hour: 36 })]
  expect Kit { ..direct, battery_wh: 1 }.faults(site, more).is_empty()
}

test "the gap that's given is the widest, and not the first or the highest load" {
  var site = sample_site(dull_days: 2)
  site.sunshine.dull[14] = 100
  loads = [brief(250, "mon", "11-12"), brief(200, "tue sun", "14-15")]
  expect kit("direct", 1, 1000, 0).faults(site, Demand.of(loads, :jan))
    == [:no_battery(Gap { load_watts: 200, given_watts: 100, hour: 38 })]
}

test "having no battery is given in place of too few panels or too small a battery" {
  site = sample_site(dull_days: 2)
  kettle = Demand.of([brief(700, "daily", "12-13")], :jan)
  expect kit("direct", 1, 1000, 0).faults(site, kettle) is [:no_battery(_), :inverter(_), :surge(_)]
  expect kit("direct", 1, 50, 0).faults(site, kettle) is [:battery(..), :inverter(_), :surge(_)]
  expect kit("direct", 1, 1, 0).faults(site, kettle) is [:panels(..), :inverter(_), :surge(_)]
}

test watt_hours {
  0    => 0
  1    => 1
  3600 => 1
  3601 => 2
}
