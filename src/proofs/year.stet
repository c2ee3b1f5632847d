// The lemmas about what more demand does to a year's need.
part of year

pub proof fn more_demand_never_needs_less(
  less: Year,
  more: Year,
  panel_watts: PanelWatts,
  need: Dated<Need>,
  greater: Dated<Need>,
) {
  require less.is_at_most(more)
  require less.needs(need.when, need.value, panel_watts)
  require more.needs(greater.when, greater.value, panel_watts)

  claim need.value.is_at_most(greater.value)

  // Whichever time is the worst with less demand drains at least as much with more.
  spec month = need.when.month()
  spec next = month.next()
  spec day = match need.value {
    :capacity(_, first_dull) | :more_panels(_, first_dull) => first_dull
  }

  spec lighter = less.drains(month, panel_watts, day)
  spec heavier = more.drains(month, panel_watts, day)
  more_demand_drains_more(less, more, month, panel_watts, day)
  prove lighter.sum() <= heavier.sum()
  if need.value is :capacity(worst, _) {
    if need.when is :turning(_, midnight) {
      // So does the part of the stretch that's in the next month.
      more_demand_drains_more(less, more, next, panel_watts, day)
      shortfall.stretch_drains_more(lighter, heavier, worst.start, midnight)
      shortfall.stretch_drains_more(
        less.drains(next, panel_watts, day),
        more.drains(next, panel_watts, day),
        midnight,
        worst.end,
      )
    } else {
      shortfall.stretch_drains_more(lighter, heavier, worst.start, worst.end)
    }
  }
}

pub proof fn more_demand_drains_more(
  less: Year,
  more: Year,
  month: Month,
  panel_watts: PanelWatts,
  day: Day,
) {
  require less.is_at_most(more)

  claim every hour in 0..hours_per_week {
    less.drains(month, panel_watts, day)[hour] <= more.drains(month, panel_watts, day)[hour]
  }

  battery.more_demand_drains_more(
    less.site(month),
    less.demand(month),
    more.demand(month),
    panel_watts,
    day,
  )
}
