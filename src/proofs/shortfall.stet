// The lemmas about stretches and batteries in one repeating week.
part of shortfall

// A battery lasts forever if it holds what every stretch drains.
pub proof fn covered_battery_lasts(drains: Drains, capacity: Int, hour: Int) {
  require covers(drains, capacity) and hour >= 0

  claim charge(drains, capacity, hour) >= 0

  holds_what_is_to_come(drains, capacity, hour, hour)
}

// A battery that holds less than a stretch drains has run out by the end of it.
pub proof fn stretch_lowers_charge(drains: Drains, capacity: Int, start: Int, end: Int) {
  require 0 <= start <= end

  claim charge(drains, capacity, end) <= capacity - drained_between(drains, start, end)

  if start < end { stretch_lowers_charge(drains, capacity, start, end - 1) }
}

pub proof fn stretch_drains_more(less: Drains, more: Drains, start: Int, end: Int) {
  require every hour in 0..hours_per_week { less[hour] <= more[hour] }
  require 0 <= start <= end

  claim drained_between(less, start, end) <= drained_between(more, start, end)

  if start < end { stretch_drains_more(less, more, start, end - 1) }
}

pub proof fn more_drain_leaves_less(less: Drains, more: Drains, capacity: Int, hour: Int) {
  require every each in 0..hours_per_week { less[each] <= more[each] }

  claim charge(more, capacity, hour) <= charge(less, capacity, hour)

  if hour > 0 { more_drain_leaves_less(less, more, capacity, hour - 1) }
}

// If each week ends lower than it began, any battery runs out in the end.
pub proof fn weekly_loss_empties(drains: Drains, capacity: Int) {
  require drains.sum() > 0 and capacity >= 0

  claim charge(drains, capacity, (capacity + 1) * hours_per_week) < 0

  loses_each_week(drains, capacity + 1)
  stretch_lowers_charge(drains, capacity, 0, (capacity + 1) * hours_per_week)
}

// A battery that lasts forever is refilled each week, and holds what every stretch drains.
pub proof fn lasting_battery_covers(drains: Drains, capacity: Int) {
  require 0 <= capacity <= max_joules_per_hour
  require every hour: Int {
    if hour >= 0 { charge(drains, capacity, hour) >= 0 }
  }

  claim drains.sum() <= 0 and covers(drains, capacity)

  prove every start: Int, end: Int {
    if 0 <= start <= end { drained_between(drains, start, end) <= capacity }
  } by {
    stretch_lowers_charge(drains, capacity, start, end)
  }

  if drains.sum() > 0 { weekly_loss_empties(drains, capacity) }
}

proof fn loses_each_week(drains: Drains, weeks: Int) {
  require drains.sum() > 0 and weeks >= 0
  claim drained(drains, weeks * hours_per_week) >= weeks

  if weeks > 0 {
    loses_each_week(drains, weeks - 1)
    a_week_later(drains, (weeks - 1) * hours_per_week)
  }
}

proof fn holds_what_is_to_come(drains: Drains, capacity: Int, hour: Int, end: Int) {
  require covers(drains, capacity) and 0 <= hour <= end
  claim charge(drains, capacity, hour) >= drained_between(drains, hour, end)

  if hour > 0 { holds_what_is_to_come(drains, capacity, hour - 1, end) }
}

proof fn first_week(drains: Drains, hour: Int) {
  require 0 <= hour <= hours_per_week
  claim drained(drains, hour) == drains[..hour].sum()

  if hour > 0 { first_week(drains, hour - 1) }
}

pub proof fn a_week_later(drains: Drains, hour: Int) {
  require hour >= 0
  claim drained(drains, hour + hours_per_week) == drained(drains, hour) + drains.sum()

  if hour > 0 { a_week_later(drains, hour - 1) } else { first_week(drains, hours_per_week) }
}

proof fn two_weeks_cover_all(drains: Drains, joules: Int, start: Int, end: Int) {
  require drains.sum() <= 0 and covers_until(drains, joules, 2 * hours_per_week)
  require 0 <= start <= end
  claim drained(drains, end) - drained(drains, start) <= joules
  decreases end

  if end > 2 * hours_per_week {
    a_week_later(drains, end - hours_per_week)
    if start >= hours_per_week {
      two_weeks_cover_all(drains, joules, start - hours_per_week, end - hours_per_week)
    } else {
      two_weeks_cover_all(drains, joules, start, end - hours_per_week)
    }
  }
}
