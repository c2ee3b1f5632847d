// Finds the deepest running shortfall in a week that repeats forever.
import ./week { hours_per_week }

// Two weeks of this fit in 64 bits.
pub const max_joules_per_hour = 4_000_000_000_000_000

// The joules that leave the battery in an hour. An hour that charges it is negative.
pub type Drain = Int where -max_joules_per_hour <= it <= max_joules_per_hour
pub type Drains = [Drain; hours_per_week]

// The stretch of time that drains a battery furthest. It may run on into the next week.
pub data Shortfall { joules: Int, start: Size, end: Size }

// All that has been drained before this hour, over any number of weeks.
pub spec fn drained(drains: Drains, hour: Int) -> Int {
  if hour <= 0 {
    0
  } else {
    drained(drains, hour - 1) + drains[(hour - 1) % hours_per_week]
  }
}

// What's in a battery that started full. It's negative once the lights have gone out.
pub spec fn charge(drains: Drains, capacity: Int, hour: Int) -> Int {
  if hour <= 0 { return capacity }
  min(capacity, charge(drains, capacity, hour - 1) - drains[(hour - 1) % hours_per_week])
}

pub spec fn drained_between(drains: Drains, start: Int, end: Int) -> Int {
  drained(drains, end) - drained(drains, start)
}

// No stretch of time drains more than this, however many midnights and weeks it spans.
pub spec fn covers(drains: Drains, joules: Int) -> Bool {
  every start: Int, end: Int {
    if 0 <= start <= end { drained_between(drains, start, end) <= joules }
  }
}

// Two weeks are enough to search. A whole week drains nothing overall, so a stretch gains nothing
// by being longer than one, and each shorter stretch appears within the first two.
pub fn deepest(drains: Drains) -> Shortfall {
  require drains.sum() <= 0

  claim never panics
  claim result.start <= result.end
  claim result.joules == drained_between(drains, result.start, result.end)
  claim covers(drains, result.joules)

  var worst = Shortfall { joules: 0, start: 0, end: 0 }
  var depth = 0, full_at: Size = 0
  for hour in 0..2 * hours_per_week {
    invariant 0 <= depth <= hour * max_joules_per_hour
    invariant full_at <= hour and depth == drained(drains, hour) - drained(drains, full_at)
    invariant every start in 0..=hour { drained(drains, hour) - drained(drains, start) <= depth }

    // No stretch so far is deeper than the worst.
    invariant covers_until(drains, worst.joules, hour)

    depth += drains[hour % hours_per_week]
    if depth <= 0 { (depth, full_at) = (0, hour + 1) }
    if depth > worst.joules {
      worst = Shortfall { joules: depth, start: full_at, end: hour + 1 }
    }
  }

  prove every start: Int, end: Int {
    if 0 <= start <= end { drained_between(drains, start, end) <= worst.joules }
  } by {
    two_weeks_cover_all(drains, worst.joules, start, end)
  }

  worst
}

// A battery lasts forever if it holds what every stretch drains.
pub proof fn covered_battery_lasts(drains: Drains, capacity: Int, hour: Int) {
  require covers(drains, capacity) and hour >= 0

  claim charge(drains, capacity, hour) >= 0

  holds_what_is_to_come(drains, capacity, hour, hour)
}

// A battery that holds less than a stretch drains has run out by the end of it.
pub proof fn stretch_lowers_charge(drains: Drains, capacity: Int, start: Int, end: Int) {
  require 0 <= start <= end

  claim charge(drains, capacity, end) <= capacity - drained_between(drains, start, end)

  if start < end { stretch_lowers_charge(drains, capacity, start, end - 1) }
}

pub proof fn stretch_drains_more(less: Drains, more: Drains, start: Int, end: Int) {
  require every hour in 0..hours_per_week { less[hour] <= more[hour] }
  require 0 <= start <= end

  claim drained_between(less, start, end) <= drained_between(more, start, end)

  if start < end { stretch_drains_more(less, more, start, end - 1) }
}

pub proof fn more_drain_leaves_less(less: Drains, more: Drains, capacity: Int, hour: Int) {
  require every each in 0..hours_per_week { less[each] <= more[each] }

  claim charge(more, capacity, hour) <= charge(less, capacity, hour)

  if hour > 0 { more_drain_leaves_less(less, more, capacity, hour - 1) }
}

// If each week ends lower than it began, any battery runs out in the end.
pub proof fn weekly_loss_empties(drains: Drains, capacity: Int) {
  require drains.sum() > 0 and capacity >= 0

  claim charge(drains, capacity, (capacity + 1) * hours_per_week) < 0

  loses_each_week(drains, capacity + 1)
  stretch_lowers_charge(drains, capacity, 0, (capacity + 1) * hours_per_week)
}

// A battery that lasts forever is refilled each week, and holds what every stretch drains.
pub proof fn lasting_battery_covers(drains: Drains, capacity: Int) {
  require 0 <= capacity <= max_joules_per_hour
  require every hour: Int {
    if hour >= 0 { charge(drains, capacity, hour) >= 0 }
  }

  claim drains.sum() <= 0 and covers(drains, capacity)

  prove every start: Int, end: Int {
    if 0 <= start <= end { drained_between(drains, start, end) <= capacity }
  } by {
    stretch_lowers_charge(drains, capacity, start, end)
  }

  if drains.sum() > 0 { weekly_loss_empties(drains, capacity) }
}

proof fn loses_each_week(drains: Drains, weeks: Int) {
  require drains.sum() > 0 and weeks >= 0
  claim drained(drains, weeks * hours_per_week) >= weeks

  if weeks > 0 {
    loses_each_week(drains, weeks - 1)
    a_week_later(drains, (weeks - 1) * hours_per_week)
  }
}

proof fn holds_what_is_to_come(drains: Drains, capacity: Int, hour: Int, end: Int) {
  require covers(drains, capacity) and 0 <= hour <= end
  claim charge(drains, capacity, hour) >= drained_between(drains, hour, end)

  if hour > 0 { holds_what_is_to_come(drains, capacity, hour - 1, end) }
}

spec fn covers_until(drains: Drains, joules: Int, hour: Int) -> Bool {
  every end in 0..=hour {
    every start in 0..=end { drained(drains, end) - drained(drains, start) <= joules }
  }
}

proof fn first_week(drains: Drains, hour: Int) {
  require 0 <= hour <= hours_per_week
  claim drained(drains, hour) == drains[..hour].sum()

  if hour > 0 { first_week(drains, hour - 1) }
}

pub proof fn a_week_later(drains: Drains, hour: Int) {
  require hour >= 0
  claim drained(drains, hour + hours_per_week) == drained(drains, hour) + drains.sum()

  if hour > 0 { a_week_later(drains, hour - 1) } else { first_week(drains, hours_per_week) }
}

proof fn two_weeks_cover_all(drains: Drains, joules: Int, start: Int, end: Int) {
  require drains.sum() <= 0 and covers_until(drains, joules, 2 * hours_per_week)
  require 0 <= start <= end
  claim drained(drains, end) - drained(drains, start) <= joules
  decreases end

  if end > 2 * hours_per_week {
    a_week_later(drains, end - hours_per_week)
    if start >= hours_per_week {
      two_weeks_cover_all(drains, joules, start - hours_per_week, end - hours_per_week)
    } else {
      two_weeks_cover_all(drains, joules, start, end - hours_per_week)
    }
  }
}
