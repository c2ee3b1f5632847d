// Finds the deepest shortfall across the midnight at which one repeating week gives way to another.
// Hours are counted from a Monday, and both weeks keep to the same weekdays.
part proofs/turn

import ./shortfall {
  Drains, Shortfall, a_week_later, charge, covers, drained_between, max_joules_per_hour,
}
import ./week { hours_per_week }

// A stretch that begins in the old week, which ends at `midnight`, and goes on in the new one.
pub data Crossing { shortfall: Shortfall, midnight: Size }

// What's in a battery that started full, if the later week takes over at `midnight`.
pub spec fn charge_across(
  earlier: Drains,
  later: Drains,
  midnight: Int,
  capacity: Int,
  hour: Int,
) -> Int {
  if hour <= 0 or hour <= midnight { return charge(earlier, capacity, hour) }
  held = charge_across(earlier, later, midnight, capacity, hour - 1)
  min(capacity, held - later[(hour - 1) % hours_per_week])
}

// No stretch through any midnight drains more than this, however many weeks it spans on each side.
pub spec fn covers_turn(earlier: Drains, later: Drains, joules: Int) -> Bool {
  every start: Int, midnight: Int, end: Int {
    if 0 <= start <= midnight <= end and midnight % 24 == 0 {
      drained_between(earlier, start, midnight) + drained_between(later, midnight, end) <= joules
    }
  }
}

pub spec fn is_stretch_across(
  earlier: Drains,
  later: Drains,
  midnight: Int,
  stretch: Shortfall,
) -> Bool {
  midnight % 24 == 0
    and stretch.start <= midnight <= stretch.end
    and stretch.joules
      == drained_between(earlier, stretch.start, midnight)
        + drained_between(later, midnight, stretch.end)
}

// Whatever came before and whatever comes after, the deepest stretch through a midnight is the
// deepest that ends there, followed by the deepest that starts there.
pub fn deepest_across(earlier: Drains, later: Drains) -> Crossing {
  require earlier.sum() <= 0 and later.sum() <= 0

  claim never panics
  claim is_stretch_across(earlier, later, result.midnight, result.shortfall)
  claim covers_turn(earlier, later, result.shortfall.joules)

  before = deepest_until_midnights(earlier)
  after = deepest_from_midnights(later)
  var day = 0
  for other in 1..7 {
    invariant 0 <= day < 7 and every tried in 0..other {
      before[tried].joules + after[tried].joules <= before[day].joules + after[day].joules
    }

    if before[other].joules + after[other].joules > before[day].joules + after[day].joules {
      day = other
    }
  }

  joules = before[day].joules + after[day].joules
  prove every start: Int, midnight: Int, end: Int {
    if 0 <= start <= midnight <= end and midnight % 24 == 0 {
      drained_between(earlier, start, midnight) + drained_between(later, midnight, end) <= joules
    }
  } by {
    spec weekday = midnight / 24 % 7
    one_week_back_covers_all(earlier, before[weekday], start, midnight)
    one_week_on_covers_all(later, after[weekday], midnight, end)
  }

  Crossing {
    shortfall: Shortfall { joules, start: before[day].start, end: after[day].end },
    midnight: midnight_of(day),
  }
}

// The start of a day in the second week, which has a whole week before it.
fn midnight_of(day: Int) -> Int { hours_per_week + day * 24 }

const no_shortfall = Shortfall { joules: 0, start: 0, end: 0 }

fn deepest_until_midnights(drains: Drains) -> [Shortfall; 7] {
  claim never panics
  claim every day in 0..7 {
    0 <= result[day].joules <= 2 * hours_per_week * max_joules_per_hour
  }

  claim every day in 0..7 { is_deepest_until(drains, result[day], midnight_of(day)) }

  var found = [no_shortfall; 7]
  var depth = 0, start: Size = 0
  for hour in 0..2 * hours_per_week {
    invariant 0 <= depth <= hour * max_joules_per_hour
    invariant start <= hour and depth == drained_between(drains, start, hour)
    invariant every other in 0..=hour { drained_between(drains, other, hour) <= depth }
    invariant every day in 0..7 {
      if midnight_of(day) < hour { is_deepest_until(drains, found[day], midnight_of(day)) }
    }

    if hour >= hours_per_week and hour % 24 == 0 {
      found[hour / 24 - 7] = Shortfall { joules: depth, start, end: hour }
    }

    depth += drains[hour % hours_per_week]
    if depth <= 0 { (depth, start) = (0, hour + 1) }
  }

  found
}

// This is the same search backward, from the end of the third week.
fn deepest_from_midnights(drains: Drains) -> [Shortfall; 7] {
  claim never panics
  claim every day in 0..7 {
    0 <= result[day].joules <= 2 * hours_per_week * max_joules_per_hour
  }

  claim every day in 0..7 { is_deepest_from(drains, result[day], midnight_of(day)) }

  var found = [no_shortfall; 7]
  var depth = 0, end: Size = 3 * hours_per_week
  for hour in reverse hours_per_week..3 * hours_per_week {
    invariant 0 <= depth <= (3 * hours_per_week - hour) * max_joules_per_hour
    invariant hour <= end and depth == drained_between(drains, hour, end)
    invariant every other in hour..=3 * hours_per_week {
      drained_between(drains, hour, other) <= depth
    }

    invariant every day in 0..7 {
      if midnight_of(day) >= hour { is_deepest_from(drains, found[day], midnight_of(day)) }
    }

    depth += drains[hour % hours_per_week]
    if depth <= 0 { (depth, end) = (0, hour) }

    if hour < 2 * hours_per_week and hour % 24 == 0 {
      found[hour / 24 - 7] = Shortfall { joules: depth, start: hour, end }
    }
  }

  found
}

spec fn is_deepest_until(drains: Drains, stretch: Shortfall, end: Int) -> Bool {
  stretch.start <= stretch.end == end
    and stretch.joules == drained_between(drains, stretch.start, end)
    and every start in 0..=end { drained_between(drains, start, end) <= stretch.joules }
}

spec fn is_deepest_from(drains: Drains, stretch: Shortfall, start: Int) -> Bool {
  start == stretch.start <= stretch.end
    and stretch.joules == drained_between(drains, start, stretch.end)
    and every end in start..=3 * hours_per_week {
      drained_between(drains, start, end) <= stretch.joules
    }
}
