// Finds the deepest running shortfall in a week that repeats forever.
import ./week { hours_per_week }

// The joules that leave the battery in each hour of the week. An hour that charges it is negative.
pub type Drains = [Int; hours_per_week]

// The stretch of time that drains a battery furthest. It may run on into the next week.
pub data Shortfall { joules: Int, start: Size, end: Size }

// All that has been drained before this hour, over any number of weeks.
pub spec fn drained(drains: Drains, hour: Int) -> Int {
  if hour <= 0 {
    0
  } else {
    drained(drains, hour - 1) + drains[(hour - 1) % hours_per_week]
  }
}

// What's in a battery that started full. It's negative once the lights have gone out.
pub spec fn charge(drains: Drains, capacity: Int, hour: Int) -> Int {
  if hour <= 0 { return capacity }
  min(capacity, charge(drains, capacity, hour - 1) - drains[(hour - 1) % hours_per_week])
}

// Two weeks are enough to search. A whole week drains nothing overall, so a stretch gains nothing
// by being longer than one, and each shorter stretch appears within the first two.
pub fn deepest(drains: Drains) -> Shortfall {
  require drains.sum() <= 0

  claim result.start <= result.end
  claim result.joules == drained(drains, result.end) - drained(drains, result.start)
  claim every start: Int, end: Int {
    if 0 <= start <= end {
      drained(drains, end) - drained(drains, start) <= result.joules
    }
  }

  var worst = Shortfall { joules: 0, start: 0, end: 0 }
  var depth = 0, full_at: Size = 0
  for hour in 0..2 * hours_per_week {
    invariant full_at <= hour and depth == drained(drains, hour) - drained(drains, full_at)
    invariant every start in 0..=hour { drained(drains, hour) - drained(drains, start) <= depth }
    invariant worst.start <= worst.end
    invariant worst.joules == drained(drains, worst.end) - drained(drains, worst.start)
    invariant covers_until(drains, worst.joules, hour)

    depth += drains[hour % hours_per_week]
    if depth <= 0 { (depth, full_at) = (0, hour + 1) }
    if depth > worst.joules {
      worst = Shortfall { joules: depth, start: full_at, end: hour + 1 }
    }
  }

  prove every start: Int, end: Int {
    if 0 <= start <= end {
      drained(drains, end) - drained(drains, start) <= worst.joules
    }
  } by {
    two_weeks_cover_all(drains, worst.joules, start, end)
  }

  worst
}

// A battery lasts forever if it holds the deepest shortfall, and runs out if it holds any less.
pub proof fn deepest_is_the_capacity_needed(drains: Drains, capacity: Int, hour: Int) {
  require drains.sum() <= 0

  spec worst = deepest(drains)
  claim if capacity >= worst.joules { charge(drains, capacity, hour) >= 0 }
  claim if capacity < worst.joules { charge(drains, capacity, worst.end) < 0 }

  charge_is_at_most(drains, capacity, worst.start, worst.end)
  if hour >= 0 {
    spec full_at = last_full(drains, capacity, hour)
    prove drained(drains, hour) - drained(drains, full_at) <= worst.joules
  }
}

pub proof fn more_drain_is_never_shallower(less: Drains, more: Drains) {
  require every hour in 0..hours_per_week { less[hour] <= more[hour] }
  require less.sum() <= 0 and more.sum() <= 0

  claim deepest(less).joules <= deepest(more).joules

  stretch_drains_more(less, more, deepest(less).start, deepest(less).end)
}

spec fn last_full(drains: Drains, capacity: Int, hour: Int) -> Int {
  require hour >= 0
  claim 0 <= result <= hour
  claim charge(drains, capacity, hour) == capacity - drained(drains, hour) + drained(drains, result)

  if charge(drains, capacity, hour) == capacity {
    hour
  } else {
    last_full(drains, capacity, hour - 1)
  }
}

proof fn charge_is_at_most(drains: Drains, capacity: Int, start: Int, end: Int) {
  require 0 <= start <= end
  claim charge(drains, capacity, end) <= capacity - drained(drains, end) + drained(drains, start)

  if start < end { charge_is_at_most(drains, capacity, start, end - 1) }
}

proof fn stretch_drains_more(less: Drains, more: Drains, start: Int, end: Int) {
  require every hour in 0..hours_per_week { less[hour] <= more[hour] }
  require 0 <= start <= end
  claim drained(less, end) - drained(less, start) <= drained(more, end) - drained(more, start)

  if start < end { stretch_drains_more(less, more, start, end - 1) }
}

spec fn covers_until(drains: Drains, joules: Int, hour: Int) -> Bool {
  every end in 0..=hour {
    every start in 0..=end { drained(drains, end) - drained(drains, start) <= joules }
  }
}

proof fn first_week(drains: Drains, hour: Int) {
  require 0 <= hour <= hours_per_week
  claim drained(drains, hour) == drains[..hour].sum()

  if hour > 0 { first_week(drains, hour - 1) }
}

proof fn a_week_later(drains: Drains, hour: Int) {
  require hour >= 0
  claim drained(drains, hour + hours_per_week) == drained(drains, hour) + drains.sum()

  if hour > 0 { a_week_later(drains, hour - 1) } else { first_week(drains, hours_per_week) }
}

proof fn two_weeks_cover_all(drains: Drains, joules: Int, start: Int, end: Int) {
  require drains.sum() <= 0 and covers_until(drains, joules, 2 * hours_per_week)
  require 0 <= start <= end
  claim drained(drains, end) - drained(drains, start) <= joules
  decreases end

  if end > 2 * hours_per_week {
    a_week_later(drains, end - hours_per_week)
    if start >= hours_per_week {
      a_week_later(drains, start - hours_per_week)
      two_weeks_cover_all(drains, joules, start - hours_per_week, end - hours_per_week)
    } else {
      two_weeks_cover_all(drains, joules, start, end - hours_per_week)
    }
  }
}
