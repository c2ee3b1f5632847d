import ./samples { charging_except }

test "a shortfall across midnight is one shortfall" {
  expect deepest(charging_except([(23, 5), (24, 7)]))
    == Shortfall { joules: 12, start: 23, end: 25 }
}

test "a shortfall across the week's end is one shortfall" {
  expect deepest(charging_except([(167, 5), (0, 7), (50, 11)]))
    == Shortfall { joules: 12, start: 167, end: 169 }
}

test "a partial recharge doesn't end a shortfall" {
  expect deepest(charging_except([(10, 9), (11, -4), (12, 9)]))
    == Shortfall { joules: 14, start: 10, end: 13 }
}

test "a week that only just balances" {
  var drains: Drains = [1; hours_per_week]
  drains[100] = -167
  expect deepest(drains) == Shortfall { joules: 167, start: 101, end: 268 }
}

test "a week with no shortfall needs no battery" { expect deepest(charging_except([])).joules == 0 }

test "it doesn't matter where the week starts" (hours: [i8; hours_per_week], shift: u8) {
  var drains: Drains = [0; hours_per_week]
  for hour, joules in hours { drains[hour] = joules }
  drains[0] -= max(drains.sum(), 0)
  var shifted = copy drains
  for hour, joules in drains { shifted[(hour + shift) % hours_per_week] = joules }
  expect deepest(shifted).joules == deepest(drains).joules
}
