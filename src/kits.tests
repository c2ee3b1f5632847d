import ./samples { appliance, kit, sample_site }

fn television() -> Demand { Demand.of([appliance("television", 100, "daily", "18-21")]) }

test "a battery has to hold the whole shortfall" {
  site = sample_site(dull_days: 2)
  expect kit("exact", 1, 100, 700).faults(site, television()).is_empty()
  expect kit("short", 1, 100, 699).faults(site, television()) is [:battery(..)]
}

test "no battery makes up for panels that can't replace the week's use" {
  site = sample_site(dull_days: 0)
  expect kit("exact", 1, 60, 300).faults(site, television()).is_empty()
  expect kit("short", 1, 59, 1_000_000_000).faults(site, television())
    == [:panels(35 * joules_per_wh, :mon)]
}

test "the inverter has to carry the peak, and start the motors" {
  site = sample_site(dull_days: 0)
  large = kit("large", 1, 1000, 1000)
  pump = Appliance { ..appliance("pump", 300, "tue", "12-13"), extra_start_watts: 300 }
  expect large.faults(site, Demand.of([pump])).is_empty()
  expect large.faults(site, Demand.of([Appliance { ..pump, extra_start_watts: 301 }]))
    == [:surge(Peak { watts: 601, hour: 36 })]
  expect large.faults(site, Demand.of([appliance("iron", 301, "mon", "9-10")]))
    == [:inverter(Peak { watts: 301, hour: 9 })]
}

test watt_hours {
  0    => 0
  1    => 1
  3600 => 1
  3601 => 2
}
