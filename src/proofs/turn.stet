// The lemmas about stretches and batteries that cross a turn.
part of turn

// A stretch drains the same a week later, and gains nothing by being a whole week longer.
proof fn one_week_back_covers_all(drains: Drains, found: Shortfall, start: Int, end: Int) {
  require drains.sum() <= 0 and is_deepest_until(drains, found, found.end)
  require 0 <= start <= end and found.end == hours_per_week + end % hours_per_week
  claim drained_between(drains, start, end) <= found.joules
  decreases end

  if end < found.end {
    // Move the stretch a week on, to where the search saw it.
    a_week_later(drains, start)

    // Its end moves too.
    a_week_later(drains, end)

    // The search's answer covers the stretch that was moved.
    prove drained_between(drains, start + hours_per_week, found.end) <= found.joules
  } else if end > found.end {
    a_week_later(drains, end - hours_per_week)
    if start >= hours_per_week {
      // Move it a week back.
      a_week_later(drains, start - hours_per_week)
      one_week_back_covers_all(drains, found, start - hours_per_week, end - hours_per_week)
    } else {
      one_week_back_covers_all(drains, found, start, end - hours_per_week)
    }
  }
}

proof fn one_week_on_covers_all(drains: Drains, found: Shortfall, start: Int, end: Int) {
  require drains.sum() <= 0 and is_deepest_from(drains, found, found.start)
  require 0 <= start <= end and found.start == hours_per_week + start % hours_per_week
  claim drained_between(drains, start, end) <= found.joules
  decreases end

  if end - start > hours_per_week {
    a_week_later(drains, end - hours_per_week)
    one_week_on_covers_all(drains, found, start, end - hours_per_week)
  } else if start < found.start {
    // Move the stretch a week on, to where the search saw it.
    a_week_later(drains, start)

    // Its end moves too.
    a_week_later(drains, end)

    // The search's answer covers the stretch that was moved.
    prove drained_between(drains, found.start, end + hours_per_week) <= found.joules
  } else if start > found.start {
    // Move it a week back.
    a_week_later(drains, start - hours_per_week)

    // Its end moves too.
    a_week_later(drains, end - hours_per_week)
    one_week_on_covers_all(drains, found, start - hours_per_week, end - hours_per_week)
  }
}

// A battery lasts through a turn if it holds what every stretch before, across and after it drains.
pub proof fn covered_battery_lasts(
  earlier: Drains,
  later: Drains,
  midnight: Int,
  capacity: Int,
  hour: Int,
) {
  require covers(earlier, capacity)
    and covers(later, capacity)
    and covers_turn(earlier, later, capacity)
  require midnight >= 0 and midnight % 24 == 0 and hour >= 0

  claim charge_across(earlier, later, midnight, capacity, hour) >= 0

  if hour <= midnight {
    shortfall.covered_battery_lasts(earlier, capacity, hour)
  } else {
    holds_what_is_to_come(earlier, later, midnight, capacity, hour, hour)
  }
}

proof fn holds_what_is_to_come(
  earlier: Drains,
  later: Drains,
  midnight: Int,
  capacity: Int,
  hour: Int,
  end: Int,
) {
  require covers(later, capacity) and covers_turn(earlier, later, capacity)
  require midnight % 24 == 0 and 0 <= hour <= end and 0 <= midnight <= end
  claim charge_across(earlier, later, midnight, capacity, hour)
    >= drained_between(earlier, min(hour, midnight), midnight)
      + drained_between(later, max(hour, midnight), end)

  if hour > 0 {
    holds_what_is_to_come(earlier, later, midnight, capacity, hour - 1, end)
  }
}

// A battery that holds less than a stretch across the turn drains has run out by the end of it.
pub proof fn stretch_lowers_charge(
  earlier: Drains,
  later: Drains,
  midnight: Int,
  capacity: Int,
  start: Int,
  end: Int,
) {
  require 0 <= start <= midnight <= end

  claim charge_across(earlier, later, midnight, capacity, end)
    <= capacity - drained_between(earlier, start, midnight) - drained_between(later, midnight, end)

  if end > midnight {
    stretch_lowers_charge(earlier, later, midnight, capacity, start, end - 1)
  } else {
    shortfall.stretch_lowers_charge(earlier, capacity, start, end)
  }
}

pub proof fn more_drain_leaves_less(
  earlier: Drains,
  later: Drains,
  more_earlier: Drains,
  more_later: Drains,
  midnight: Int,
  capacity: Int,
  hour: Int,
) {
  require every each in 0..hours_per_week {
    earlier[each] <= more_earlier[each] and later[each] <= more_later[each]
  }

  claim charge_across(more_earlier, more_later, midnight, capacity, hour)
    <= charge_across(earlier, later, midnight, capacity, hour)

  if hour <= 0 or hour <= midnight {
    shortfall.more_drain_leaves_less(earlier, more_earlier, capacity, hour)
  } else {
    more_drain_leaves_less(earlier, later, more_earlier, more_later, midnight, capacity, hour - 1)
  }
}
