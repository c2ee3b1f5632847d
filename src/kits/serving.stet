// What it means for a kit to serve a household. Claims are written in these terms, and none of it
// is ever run.
part of kits

// What a household is promised: the power never goes off, in any month or as it turns into the
// next.
pub spec fn Kit.serves(self, year: Year) -> Bool {
  every month: Month {
    @serves_week(year.site(month), year.demand(month)) and @lasts_turn(year, month)
  }
}

spec fn Kit.serves_week(self, site: Site, demand: Demand) -> Bool {
  @lasts_week(site, demand)
    and @meets_brief_loads_in_week(site, demand)
    and every hour in 0..hours_per_week {
      demand.running_watts[hour] <= @inverter_watts and demand.starting_watts[hour] <= @surge_watts
    }
}

pub spec fn Kit.meets_brief_loads(self, year: Year) -> Bool {
  every month: Month {
    @meets_brief_loads_in_week(year.site(month), year.demand(month))
  }
}

// Only a battery can spread a brief load or a start over the hour. Without one, the panels have to
// give all of it at once, whichever days are dull.
spec fn Kit.meets_brief_loads_in_week(self, site: Site, demand: Demand) -> Bool {
  @battery_wh > 0 or every day: Day {
    every hour in 0..hours_per_week {
      demand.starting_watts[hour] * 1000 <= @panel_watts * site.sunshine.yield_in(day, hour)
    }
  }
}

pub spec fn Kit.never_runs_out(self, year: Year) -> Bool {
  every month: Month {
    @lasts_week(year.site(month), year.demand(month)) and @lasts_turn(year, month)
  }
}

// The week repeats forever.
spec fn Kit.lasts_week(self, site: Site, demand: Demand) -> Bool {
  every day: Day, hour: Int {
    if hour >= 0 {
      charge(site.drains(demand, @panel_watts, day), @battery_wh * joules_per_wh, hour) >= 0
    }
  }
}

// This month's week repeats until any midnight, and the next month's from then on.
spec fn Kit.lasts_turn(self, year: Year, month: Month) -> Bool {
  every day: Day, midnight: Int, hour: Int {
    if midnight >= 0 and midnight % 24 == 0 and hour >= 0 {
      earlier = year.drains(month, @panel_watts, day)
      later = year.drains(month.next(), @panel_watts, day)
      charge_across(earlier, later, midnight, @battery_wh * joules_per_wh, hour) >= 0
    }
  }
}

pub spec fn Kit.replaces_use(self, year: Year) -> Bool {
  every month: Month, day: Day {
    year.demand(month).joules.sum() <= year.site(month).made_in_week(@panel_watts, day)
  }
}
