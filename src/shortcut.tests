// These call the real Python.
import ./samples { appliance, kit, sample_site, sample_sites }

test "the shortcut treats a noon pump like an evening television" {
  load = appliance("load", 100, "daily", each("11-14", "18-21"))
  expect daily_sizes([load], sample_sites(dull_days: 0))
    == Sizes { panel_watts: 75, battery_wh: 300, inverter_watts: 100 }
}

test "the shortcut averages use and sunshine over the week" {
  // 700 Wh a week is 100 a day, and the site has 27 hours of full sun a week.
  irons = Appliance { ..appliance("iron", 700, "sat", "09-10"), count: 2, minutes_per_hour: 30 }
  expect daily_sizes([irons], sample_sites(dull_days: 2))
    == Sizes { panel_watts: 33, battery_wh: 100, inverter_watts: 1400 }
}

test "the shortcut is given a seasonal appliance all year, and the unrounded mean of the sunshine" {
  // With one dull day in July, the mean week has 34⅔ hours of full sun. Rounding that to the
  // watt-hour would change the panels.
  sites = Month.all.map(month => sample_site(if month == :jul { 1 } else { 0 }))
  load = Appliance { ..appliance("load", 50_000, "daily", "11-12", "mar"), count: 10 }
  expect daily_sizes([load], :monthly(sites))
    == Sizes { panel_watts: 126_202, battery_wh: 500_000, inverter_watts: 500_000 }
}

test "no float's error reaches the old Python" {
  // As a float, 31 minutes a day of 60 W comes to just over 31 Wh.
  load = Appliance { ..appliance("load", 60, "daily", "11-12"), minutes_per_hour: 31 }
  expect daily_sizes([load], sample_sites(dull_days: 0)).battery_wh == 31

  offered = [
    kit("dear", 90_000_000_000_000_000.01, 1, 1),
    kit("cheap", 90_000_000_000_000_000.00, 1, 1),
  ]
  expect select(Sizes { panel_watts: 1, battery_wh: 1, inverter_watts: 1 }, offered)?.name
    == "cheap"
}

test "the selector takes the cheapest kit that's large enough" {
  offered = [kit("dear", 100.00, 100, 500), kit("cheap", 99.99, 100, 400)]
  sizes = Sizes { panel_watts: 100, battery_wh: 400, inverter_watts: 300 }
  expect select(sizes, offered)?.name == "cheap"
  expect select(Sizes { ..sizes, battery_wh: 401 }, offered)?.name == "dear"
  expect select(Sizes { ..sizes, inverter_watts: 301 }, offered) is none
}

test "an answer that isn't one of the kits is refused" {
  Shortcut.select_kit.answer_next(each(-1, 1))
  sizes = Sizes { panel_watts: 1, battery_wh: 1, inverter_watts: 1 }
  expect select(sizes, [kit("only", 1, 1, 1)]) fails BadSelection.unfit
}
