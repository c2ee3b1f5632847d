import ./samples { appliance, sample_site }

const wh = 3600

fn daily(watts: appliances.Watts, hours: Str) -> Demand {
  Demand.of([appliance("load", watts, "daily", hours)], :jan)
}

test "a noon pump needs no battery, and an evening television of the same energy does" {
  site = sample_site(dull_days: 0)
  expect site.need(daily(100, "11-14"), 100) is :capacity(Shortfall { joules: 0, .. }, _)
  expect site.need(daily(100, "18-21"), 100)
    == :capacity(Shortfall { joules: 300 * wh, start: 18, end: 21 }, :mon)
}

test "a dull spell carries the shortfall from one evening to the next" {
  // Three evenings take 900 Wh, and the two dull days between them put back 100 Wh each.
  need = sample_site(dull_days: 2).need(daily(100, "18-21"), 100)
  expect need == :capacity(Shortfall { joules: 700 * wh, start: 162, end: 213 }, :mon)
}

test "the dull spell is tried on the household's busiest day" {
  demand = Demand.of([appliance("pump", 100, "thu", "11-13")], :jan)
  expect sample_site(dull_days: 1).need(demand, 100)
    == :capacity(Shortfall { joules: 160 * wh, start: 83, end: 85 }, :thu)
}

test "charging losses fall only on energy that's stored" {
  site = sample_site(dull_days: 0, charge_efficiency: 80)
  expect site.need(daily(100, "10-15"), 100) is :capacity(..)
  expect site.need(daily(100, "18-22"), 100) is :capacity(..)
  expect site.need(daily(100, "18-23"), 100) == :more_panels(700 * wh, :mon)
}

test "part of a joule isn't credited to the battery" {
  expect drain(0, 1, 99) == 0
  expect drain(1000, 1007, 85) == -5
  expect drain(1007, 1000, 85) == 7
}
