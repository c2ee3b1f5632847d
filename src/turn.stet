// Finds the deepest shortfall across the midnight at which one repeating week gives way to another.
// Hours are counted from a Monday, and both weeks keep to the same weekdays.
import ./shortfall { Drains, Shortfall }
import ./week { hours_per_week }

// A stretch that begins in the old week, which ends at `midnight`, and goes on in the new one.
pub data Crossing { shortfall: Shortfall, midnight: Size }

// Whatever came before and whatever comes after, the deepest stretch through a midnight is the
// deepest that ends there, followed by the deepest that starts there.
pub fn deepest_across(earlier: Drains, later: Drains) -> Crossing {
  require earlier.sum() <= 0 and later.sum() <= 0

  before = deepest_until_midnights(earlier)
  after = deepest_from_midnights(later)
  var day = 0
  for other in 1..7 {
    if before[other].joules + after[other].joules > before[day].joules + after[day].joules {
      day = other
    }
  }

  joules = before[day].joules + after[day].joules
  Crossing {
    shortfall: Shortfall { joules, start: before[day].start, end: after[day].end },
    midnight: midnight_of(day),
  }
}

// The start of a day in the second week, which has a whole week before it.
fn midnight_of(day: Int) -> Int { hours_per_week + day * 24 }

const no_shortfall = Shortfall { joules: 0, start: 0, end: 0 }

fn deepest_until_midnights(drains: Drains) -> [Shortfall; 7] {
  var found = [no_shortfall; 7]
  var depth = 0, start: Size = 0
  for hour in 0..2 * hours_per_week {
    if hour >= hours_per_week and hour % 24 == 0 {
      found[hour / 24 - 7] = Shortfall { joules: depth, start, end: hour }
    }

    depth += drains[hour % hours_per_week]
    if depth <= 0 { (depth, start) = (0, hour + 1) }
  }

  found
}

// This is the same search backward, from the end of the third week.
fn deepest_from_midnights(drains: Drains) -> [Shortfall; 7] {
  var found = [no_shortfall; 7]
  var depth = 0, end: Size = 3 * hours_per_week
  for hour in reverse hours_per_week..3 * hours_per_week {
    depth += drains[hour % hours_per_week]
    if depth <= 0 { (depth, end) = (0, hour) }

    if hour < 2 * hours_per_week and hour % 24 == 0 {
      found[hour / 24 - 7] = Shortfall { joules: depth, start: hour, end }
    }
  }

  found
}
