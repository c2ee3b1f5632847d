// A kit with no battery has to run everything from its panels. This finds where they fall short.
part of kits

// An hour in which the load, with its hardest start, is more than the panels can be counted on for.
pub data Gap { load_watts: Int, given_watts: Int, hour: Size }

fn Gap.width(self) -> Int { @load_watts - @given_watts }

// The first hour of the year with the widest gap. Any battery at all is taken to bridge one.
fn Kit.widest_gap(self, year: Year) -> Dated<Gap>? {
  claim (result is none) == @meets_brief_loads(year)
  claim if result is some(gap) { @has_widest(gap.when, gap.value, year) }

  if @battery_wh > 0 { return none }
  gaps = year.map((site, demand) => @widest_gap_in_week(site, demand))
  worst =
    Month.all.max_by(month => gaps.in_month(month)?.width() else 0) else panic("a year has months")
  prove every month: Month {
    gaps.in_month(month) == @widest_gap_in_week(year.site(month), year.demand(month))
  }

  Dated { when: :during(worst), value: try gaps.in_month(worst) }
}

fn Kit.widest_gap_in_week(self, site: Site, demand: Demand) -> Gap? {
  proved require @battery_wh == 0

  claim (result is none) == @meets_brief_loads_in_week(site, demand)
  claim if result is some(gap) { @has_widest_in_week(gap, site, demand) }

  var unmet = [0; hours_per_week]
  for hour in 0..hours_per_week {
    unmet[hour] = demand.starting_watts[hour] - site.sunshine.least_watts_in(@panel_watts, hour)
  }

  hour = unmet.find_max_by(watts => watts) else panic("a week has hours")
  if unmet[hour] <= 0 { return none }
  load_watts = demand.starting_watts[hour]
  Gap { load_watts, given_watts: load_watts - unmet[hour], hour }
}

// The fewest watts of panel that leave no gap all year, or none if any panels would leave one. It's
// one figure for the household, so a whole catalog can be checked without a search for each kit.
pub fn panels_to_leave_no_gap(year: Year) -> Int? {
  claim every kit: Kit {
    kit.meets_brief_loads(year) == (kit.battery_wh > 0 or is_enough(kit.panel_watts, result))
  }

  weeks = year.map((site, demand) => panels_to_leave_no_gap_in_week(site, demand))
  var needed = 0
  for month in Month.all { needed = max(needed, try weeks.in_month(month)) }
  needed
}

fn panels_to_leave_no_gap_in_week(site: Site, demand: Demand) -> Int? {
  claim every kit: Kit {
    kit.meets_brief_loads_in_week(site, demand)
      == (kit.battery_wh > 0 or is_enough(kit.panel_watts, result))
  }

  var needed = 0
  for hour, load_watts in demand.starting_watts {
    invariant every panel_watts: PanelWatts {
      (needed <= panel_watts) == every done in 0..hour {
        demand.starting_watts[done] <= site.sunshine.least_watts_in(panel_watts, done)
      }
    }

    needed = max(needed, try site.sunshine.panels_to_give(load_watts, hour))
  }

  needed
}

spec fn Kit.has_widest(self, when: When, gap: Gap, year: Year) -> Bool {
  when is :during(worst)
    and @has_widest_in_week(gap, year.site(worst), year.demand(worst))
    and every month: Month {
      every hour in 0..hours_per_week {
        given = year.site(month).sunshine.least_watts_in(@panel_watts, hour)
        year.demand(month).starting_watts[hour] - given <= gap.load_watts - gap.given_watts
      }
    }
}

spec fn Kit.has_widest_in_week(self, gap: Gap, site: Site, demand: Demand) -> Bool {
  width = gap.load_watts - gap.given_watts
  @battery_wh == 0
    and width > 0
    and gap.hour < hours_per_week
    and gap.load_watts == demand.starting_watts[gap.hour]
    and gap.given_watts == site.sunshine.least_watts_in(@panel_watts, gap.hour)
    and every hour in 0..hours_per_week {
      other = demand.starting_watts[hour] - site.sunshine.least_watts_in(@panel_watts, hour)
      if hour < gap.hour { other < width } else { other <= width }
    }
}
