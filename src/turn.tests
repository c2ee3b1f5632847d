import ./samples { charging_except }

test "a shortfall across the turn is one, whichever midnight that is" {
  midnight = hours_per_week + 24 * each(0..7)
  evening = charging_except([((midnight - 1) % hours_per_week, 450)])
  morning = charging_except([(midnight % hours_per_week, 240)])
  expect deepest_across(evening, morning) == Crossing {
    shortfall: Shortfall { joules: 690, start: midnight - 1, end: midnight + 1 },
    midnight,
  }

  expect deepest_across(morning, evening).shortfall.joules == 0
}

test "the week only changes at midnight" {
  expect deepest_across(charging_except([(11, 5)]), charging_except([(12, 7)])).shortfall.joules
    == 0
}

test "of two midnights that are as bad, the first from Monday is given" {
  expect deepest_across(charging_except([(47, 5), (95, 5)]), charging_except([])).midnight
    == 168 + 48
}

test "weeks that only just balance make a shortfall of nearly two weeks" {
  var earlier: Drains = [1; hours_per_week], later: Drains = [1; hours_per_week]
  (earlier[144], later[143]) = (-167, -167)
  expect deepest_across(earlier, later)
    == Crossing { shortfall: Shortfall { joules: 334, start: 145, end: 479 }, midnight: 312 }
}

fn balanced(hours: [i8; hours_per_week], surplus_at: u8) -> Drains {
  var drains: Drains = [0; hours_per_week]
  for hour, joules in hours { drains[hour] = joules }
  drains[surplus_at % hours_per_week] -= max(drains.sum(), 0)
  drains
}

test "a battery that's run for weeks on each side of the turn sinks just as far" (
  hours: [[i8; hours_per_week]; 2],
  surplus_at: [u8; 2],
) {
  (earlier, later) = (balanced(hours[0], surplus_at[0]), balanced(hours[1], surplus_at[1]))
  var lowest = 0
  for day in 21..28 {
    var depth = 0
    for hour in 0..7 * hours_per_week {
      drain = if hour < day * 24 { earlier[hour % 168] } else { later[hour % 168] }
      depth = max(0, depth + drain)
      lowest = max(lowest, depth)
    }
  }

  within_a_week = max(shortfall.deepest(earlier).joules, shortfall.deepest(later).joules)
  expect lowest == max(within_a_week, deepest_across(earlier, later).shortfall.joules)
}
