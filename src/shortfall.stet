// Finds the deepest running shortfall in a week that repeats forever.
part proofs/shortfall

import ./week { hours_per_week }

// Two weeks of this fit in 64 bits.
pub const max_joules_per_hour = 4_000_000_000_000_000

// The joules that leave the battery in an hour. An hour that charges it is negative.
pub type Drain = Int where -max_joules_per_hour <= it <= max_joules_per_hour
pub type Drains = [Drain; hours_per_week]

// The stretch of time that drains a battery furthest. It may run on into the next week.
pub data Shortfall { joules: Int, start: Size, end: Size }

// All that has been drained before this hour, over any number of weeks.
pub spec fn drained(drains: Drains, hour: Int) -> Int {
  if hour <= 0 {
    0
  } else {
    drained(drains, hour - 1) + drains[(hour - 1) % hours_per_week]
  }
}

// What's in a battery that started full. It's negative once the lights have gone out.
pub spec fn charge(drains: Drains, capacity: Int, hour: Int) -> Int {
  if hour <= 0 { return capacity }
  min(capacity, charge(drains, capacity, hour - 1) - drains[(hour - 1) % hours_per_week])
}

pub spec fn drained_between(drains: Drains, start: Int, end: Int) -> Int {
  drained(drains, end) - drained(drains, start)
}

// No stretch of time drains more than this, however many midnights and weeks it spans.
pub spec fn covers(drains: Drains, joules: Int) -> Bool {
  every start: Int, end: Int {
    if 0 <= start <= end { drained_between(drains, start, end) <= joules }
  }
}

// Two weeks are enough to search. A whole week drains nothing overall, so a stretch gains nothing
// by being longer than one, and each shorter stretch appears within the first two.
pub fn deepest(drains: Drains) -> Shortfall {
  require drains.sum() <= 0

  claim never panics
  claim result.start <= result.end
  claim result.joules == drained_between(drains, result.start, result.end)
  claim covers(drains, result.joules)

  var worst = Shortfall { joules: 0, start: 0, end: 0 }
  var depth = 0, full_at: Size = 0
  for hour in 0..2 * hours_per_week {
    invariant 0 <= depth <= hour * max_joules_per_hour
    invariant full_at <= hour and depth == drained(drains, hour) - drained(drains, full_at)
    invariant every start in 0..=hour { drained(drains, hour) - drained(drains, start) <= depth }

    // No stretch so far is deeper than the worst.
    invariant covers_until(drains, worst.joules, hour)

    depth += drains[hour % hours_per_week]
    if depth <= 0 { (depth, full_at) = (0, hour + 1) }
    if depth > worst.joules {
      worst = Shortfall { joules: depth, start: full_at, end: hour + 1 }
    }
  }

  prove every start: Int, end: Int {
    if 0 <= start <= end { drained_between(drains, start, end) <= worst.joules }
  } by {
    two_weeks_cover_all(drains, worst.joules, start, end)
  }

  worst
}

spec fn covers_until(drains: Drains, joules: Int, hour: Int) -> Bool {
  every end in 0..=hour {
    every start in 0..=end { drained(drains, end) - drained(drains, start) <= joules }
  }
}
