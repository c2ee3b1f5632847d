// The lemmas behind the claims in kits.stet's other parts.
part of kits

proof fn serving_has_four_parts(kit: Kit, year: Year) {
  claim kit.serves(year)
    == (kit.never_runs_out(year)
      and kit.meets_brief_loads(year)
      and runs_within(year, kit.inverter_watts)
      and starts_within(year, kit.surge_watts))
}

// A battery lasts forever if it holds the capacity that's needed, and runs out if it doesn't.
pub proof fn need_decides(kit: Kit, year: Year, need: Dated<Need>) {
  require year.needs(need.when, need.value, kit.panel_watts)

  spec capacity = kit.battery_wh * joules_per_wh
  claim kit.never_runs_out(year) == (need.value is :capacity(worst, _) and worst.joules <= capacity)
  claim if need.value is :capacity(..) { kit.replaces_use(year) }

  spec worst_month = need.when.month()
  match need.value {
    :more_panels(_, first_dull) => {
      shortfall.weekly_loss_empties(year.drains(worst_month, kit.panel_watts, first_dull), capacity)
    }
    :capacity(worst, first_dull) => {
      if worst.joules > capacity {
        deeper_stretch_empties(kit, year, need.when, worst, first_dull)
      } else {
        prove every month: Month {
          kit.lasts_week(year.site(month), year.demand(month)) and kit.lasts_turn(year, month)
        } by {
          covered_battery_lasts(kit, year, month)
        }
      }

      prove every month: Month, day: Day {
        year.demand(month).joules.sum() <= year.site(month).made_in_week(kit.panel_watts, day)
      } by {
        battery.recovery_needs_the_energy(
          year.site(month),
          year.demand(month),
          kit.panel_watts,
          day,
        )
      }
    }
  }
}

// Between two months that a battery lasts, only the deepest shortfall across the turn matters.
proof fn crossing_decides(kit: Kit, year: Year, month: Month, need: Dated<Need>) {
  require kit.lasts_week(year.site(month), year.demand(month))
  require kit.lasts_week(year.site(month.next()), year.demand(month.next()))
  require need.when.is_turn_from(month)
  require need.value is :capacity(worst, first_dull)
    and year.has_stretch(need.when, worst, kit.panel_watts, first_dull)
    and year.turn_needs_at_most(month, worst.joules, kit.panel_watts)

  spec capacity = kit.battery_wh * joules_per_wh
  claim kit.lasts_turn(year, month)
    == (need.value is :capacity(worst, _) and worst.joules <= capacity)

  if need.value is :capacity(worst, first_dull) and worst.joules > capacity {
    deeper_stretch_empties(kit, year, need.when, worst, first_dull)
  } else {
    lasting_battery_covers(kit, year, month)
    covered_battery_lasts(kit, year, month)
  }
}

proof fn deeper_stretch_empties(kit: Kit, year: Year, when: When, stretch: Shortfall, day: Day) {
  spec capacity = kit.battery_wh * joules_per_wh

  require year.has_stretch(when, stretch, kit.panel_watts, day) and stretch.joules > capacity

  claim match when {
    :during(month) => not kit.lasts_week(year.site(month), year.demand(month))
    :turning(month, _) => not kit.lasts_turn(year, month)
  }

  spec drains = year.drains(when.month(), kit.panel_watts, day)
  if when is :turning(month, midnight) {
    spec later = year.drains(month.next(), kit.panel_watts, day)
    turn.stretch_lowers_charge(drains, later, midnight, capacity, stretch.start, stretch.end)
  } else {
    shortfall.stretch_lowers_charge(drains, capacity, stretch.start, stretch.end)
  }
}

proof fn covered_battery_lasts(kit: Kit, year: Year, month: Month) {
  spec capacity = kit.battery_wh * joules_per_wh

  require year.week_needs_at_most(month, capacity, kit.panel_watts)
  require year.week_needs_at_most(month.next(), capacity, kit.panel_watts)
  require year.turn_needs_at_most(month, capacity, kit.panel_watts)

  claim kit.lasts_week(year.site(month), year.demand(month)) and kit.lasts_turn(year, month)

  prove every day: Day, hour: Int {
    if hour >= 0 {
      charge(year.drains(month, kit.panel_watts, day), capacity, hour) >= 0
    }
  } by {
    shortfall.covered_battery_lasts(year.drains(month, kit.panel_watts, day), capacity, hour)
  }

  prove every day: Day, midnight: Int, hour: Int {
    if midnight >= 0 and midnight % 24 == 0 and hour >= 0 {
      earlier = year.drains(month, kit.panel_watts, day)
      later = year.drains(month.next(), kit.panel_watts, day)
      charge_across(earlier, later, midnight, capacity, hour) >= 0
    }
  } by {
    turn.covered_battery_lasts(
      year.drains(month, kit.panel_watts, day),
      year.drains(month.next(), kit.panel_watts, day),
      midnight,
      capacity,
      hour,
    )
  }
}

proof fn lasting_battery_covers(kit: Kit, year: Year, month: Month) {
  require kit.lasts_week(year.site(month), year.demand(month))

  spec capacity = kit.battery_wh * joules_per_wh
  claim year.week_needs_at_most(month, capacity, kit.panel_watts)

  prove every day: Day {
    recovers_within(year.drains(month, kit.panel_watts, day), capacity)
  } by {
    shortfall.lasting_battery_covers(year.drains(month, kit.panel_watts, day), capacity)
  }
}

// It doesn't matter here whether the demand grew by an appliance or by a month.
proof fn more_demand_never_helps(kit: Kit, less: Year, more: Year) {
  require less.is_at_most(more)

  claim less.need(kit.panel_watts).value.is_at_most(more.need(kit.panel_watts).value)
  claim if kit.serves(more) { kit.serves(less) }

  more_demand_never_needs_less(
    less,
    more,
    kit.panel_watts,
    less.need(kit.panel_watts),
    more.need(kit.panel_watts),
  )

  prove if kit.never_runs_out(more) { kit.never_runs_out(less) } by {
    prove every month: Month {
      kit.lasts_week(less.site(month), less.demand(month)) and kit.lasts_turn(less, month)
    } by {
      less_demand_lasts_too(kit, less, more, month)
    }
  }

  // The other three parts only compare each hour's demand with the kit's ratings and panels.
  serving_has_four_parts(kit, more)
}

// More demand drains more in each hour, which leaves less in the battery.
proof fn less_demand_lasts_too(kit: Kit, less: Year, more: Year, month: Month) {
  require less.is_at_most(more)
  require kit.lasts_week(more.site(month), more.demand(month)) and kit.lasts_turn(more, month)

  claim kit.lasts_week(less.site(month), less.demand(month)) and kit.lasts_turn(less, month)

  spec capacity = kit.battery_wh * joules_per_wh
  spec panels = kit.panel_watts
  spec next = month.next()
  prove every day: Day, hour: Int {
    charge(more.drains(month, panels, day), capacity, hour)
      <= charge(less.drains(month, panels, day), capacity, hour)
  } by {
    more_demand_drains_more(less, more, month, panels, day)

    // This is the induction over the hours.
    shortfall.more_drain_leaves_less(
      less.drains(month, panels, day),
      more.drains(month, panels, day),
      capacity,
      hour,
    )
  }

  prove every day: Day, midnight: Int, hour: Int {
    charge_across(
      more.drains(month, panels, day),
      more.drains(next, panels, day),
      midnight,
      capacity,
      hour,
    )
      <= charge_across(
        less.drains(month, panels, day),
        less.drains(next, panels, day),
        midnight,
        capacity,
        hour,
      )
  } by {
    // No hour of either month drains less.
    more_demand_drains_more(less, more, month, panels, day)
    more_demand_drains_more(less, more, next, panels, day)

    // The same induction goes on through the turn.
    turn.more_drain_leaves_less(
      less.drains(month, panels, day),
      less.drains(next, panels, day),
      more.drains(month, panels, day),
      more.drains(next, panels, day),
      midnight,
      capacity,
      hour,
    )
  }
}
