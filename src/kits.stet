// Decides whether a kit would serve a household all year.
part proofs/kits

import ./appliances { Appliance, Demand, max_appliances }
import ./battery { Need, Site, recovers_within }
import ./months { Dated, Month, When }
import ./peaks { Peak, running_peak, runs_within, starting_peak, starts_within }
import ./shortfall { Shortfall, charge }
import ./sunshine { PanelWatts }
import ./turn { charge_across }
import ./units { joules_per_wh }
import ./week { Day, hours_per_week }
import ./year { Sites, Year, more_demand_drains_more, more_demand_never_needs_less }

pub type Rating = Int where 0 <= it <= 1_000_000_000
pub type Price = Decimal(2) where it >= 0

pub data Kit {
  name: Text,
  price: Price,
  panel_watts: PanelWatts,
  battery_wh: Rating,  // The usable capacity.
  inverter_watts: Rating,
  surge_watts: Rating,         // What the inverter can supply while a motor starts.
  is_withdrawn: Bool = false,  // It's no longer sold, but a sheet may still name it as a quote.
}

pub fn still_sold(catalog: [Kit]) -> List<Kit> { catalog.filter(kit => not kit.is_withdrawn) }

// An hour in which the load, with its hardest start, is more than the panels can be counted on for.
pub data Gap { load_watts: Int, given_watts: Int, hour: Size }

fn Gap.width(self) -> Int { @load_watts - @given_watts }

// A way in which a kit would let a household down.
pub type Fault =
  | panels(weekly_loss: Int, first_dull: Day)
  | battery(shortfall: Shortfall, first_dull: Day)
  | no_battery(Gap)
  | inverter(Peak)
  | surge(Peak)

// A kit is approved if it has no faults. Each is given once, for the time of year when it's worst.
pub fn Kit.faults(self, year: Year) -> List<Dated<Fault>> {
  claim result.is_empty() == @serves(year)
  claim if result.is_empty() { @replaces_use(year) }
  claim @has_exactly(result, year)

  var faults = List<Dated<Fault>>()
  if @energy_fault(year) is some(fault) {
    faults.push(fault)
  } else if @widest_gap(year) is some(gap) {
    faults.push(Dated { when: gap.when, value: :no_battery(gap.value) })
  }

  running = running_peak(year)
  if running.value.watts > @inverter_watts {
    faults.push(Dated { when: running.when, value: :inverter(running.value) })
  }

  starting = starting_peak(year)
  if starting.value.watts > @surge_watts {
    faults.push(Dated { when: starting.when, value: :surge(starting.value) })
  }

  faults
}

// From January, each month whose own week the kit fails, and each turn that it fails between two
// months that it doesn't.
pub fn Kit.failing_times(self, year: Year) -> List<When> {
  claim every month: Month {
    result.has(:during(month)) == not @serves_week(year.site(month), year.demand(month))
  }

  claim every month: Month {
    result.any(when => when.is_turn_from(month))
      == (not result.has(:during(month))
        and not result.has(:during(month.next()))
        and not @lasts_turn(year, month))
  }

  var is_served = [false; 12]
  for at, month in Month.all {
    invariant every done: Month {
      if Int(done) < at {
        is_served[Int(done)] == @serves_week(year.site(done), year.demand(done))
      }
    }

    is_served[at] = @gets_through(year, month)
  }

  var times = List<When>()
  for at, month in Month.all {
    invariant every done: Month {
      times.has(:during(done)) == (Int(done) < at and not is_served[Int(done)])
    }

    invariant every done: Month {
      times.any(when => when.is_turn_from(done))
        == (Int(done) < at
          and is_served[Int(done)]
          and is_served[Int(done.next())]
          and not @lasts_turn(year, done))
    }

    if not is_served[at] {
      times.push(:during(month))
    } else if is_served[Int(month.next())] and @failing_turn(year, month) is some(when) {
      times.push(when)
    }
  }

  times
}

fn Kit.gets_through(self, year: Year, month: Month) -> Bool {
  claim result == @serves_week(year.site(month), year.demand(month))

  @faults(year.only(month)).is_empty()
}

fn Kit.failing_turn(self, year: Year, month: Month) -> When? {
  proved require @lasts_week(year.site(month), year.demand(month))
  proved require @lasts_week(year.site(month.next()), year.demand(month.next()))

  claim (result is none) == @lasts_turn(year, month)
  claim if result is some(when) { when.is_turn_from(month) }

  proof lasting_battery_covers(self, year, month)
  proof lasting_battery_covers(self, year, month.next())
  need = year.need_across(month, @panel_watts)
  proof crossing_decides(self, year, month, need)
  if @fault_for(need.value) is none { none } else { need.when }
}

fn Kit.energy_fault(self, year: Year) -> Dated<Fault>? {
  claim (result is none) == @never_runs_out(year)
  claim if result is none { @replaces_use(year) }
  claim if result is some(fault) {
    fault.value is :panels(..) | :battery(..) and @has(fault, year)
  }

  need = year.need(@panel_watts)
  proof need_decides(self, year, need)
  Dated { when: need.when, value: try @fault_for(need.value) }
}

fn Kit.fault_for(self, need: Need) -> Fault? {
  match need {
    :more_panels(weekly_loss, first_dull) => :panels(weekly_loss, first_dull)
    :capacity(worst, first_dull) if worst.joules > @battery_wh * joules_per_wh =>
      :battery(worst, first_dull)
    :capacity(..) => none
  }
}

// The first hour of the year with the widest gap. Any battery at all is taken to bridge one.
pub fn Kit.widest_gap(self, year: Year) -> Dated<Gap>? {
  claim (result is none) == @meets_brief_loads(year)
  claim if result is some(gap) { @has_widest(gap.when, gap.value, year) }

  if @battery_wh > 0 { return none }
  gaps = year.map((site, demand) => @widest_gap_in_week(site, demand))
  worst =
    Month.all.max_by(month => gaps.in_month(month)?.width() else 0) else panic("a year has months")
  prove every month: Month {
    gaps.in_month(month) == @widest_gap_in_week(year.site(month), year.demand(month))
  }

  Dated { when: :during(worst), value: try gaps.in_month(worst) }
}

fn Kit.widest_gap_in_week(self, site: Site, demand: Demand) -> Gap? {
  proved require @battery_wh == 0

  claim (result is none) == @meets_brief_loads_in_week(site, demand)
  claim if result is some(gap) { @has_widest_in_week(gap, site, demand) }

  var unmet = [0; hours_per_week]
  for hour in 0..hours_per_week {
    unmet[hour] = demand.starting_watts[hour] - site.sunshine.least_watts_in(@panel_watts, hour)
  }

  hour = unmet.find_max_by(watts => watts) else panic("a week has hours")
  if unmet[hour] <= 0 { return none }
  load_watts = demand.starting_watts[hour]
  Gap { load_watts, given_watts: load_watts - unmet[hour], hour }
}

// What a household is promised: the power never goes off, in any month or as it turns into the
// next.
pub spec fn Kit.serves(self, year: Year) -> Bool {
  every month: Month {
    @serves_week(year.site(month), year.demand(month)) and @lasts_turn(year, month)
  }
}

spec fn Kit.serves_week(self, site: Site, demand: Demand) -> Bool {
  @lasts_week(site, demand)
    and @meets_brief_loads_in_week(site, demand)
    and every hour in 0..hours_per_week {
      demand.running_watts[hour] <= @inverter_watts and demand.starting_watts[hour] <= @surge_watts
    }
}

pub spec fn Kit.meets_brief_loads(self, year: Year) -> Bool {
  every month: Month {
    @meets_brief_loads_in_week(year.site(month), year.demand(month))
  }
}

// Only a battery can spread a brief load or a start over the hour. Without one, the panels have to
// give all of it at once, whichever days are dull.
spec fn Kit.meets_brief_loads_in_week(self, site: Site, demand: Demand) -> Bool {
  @battery_wh > 0 or every day: Day {
    every hour in 0..hours_per_week {
      demand.starting_watts[hour] * 1000 <= @panel_watts * site.sunshine.yield_in(day, hour)
    }
  }
}

pub spec fn Kit.never_runs_out(self, year: Year) -> Bool {
  every month: Month {
    @lasts_week(year.site(month), year.demand(month)) and @lasts_turn(year, month)
  }
}

// The week repeats forever.
spec fn Kit.lasts_week(self, site: Site, demand: Demand) -> Bool {
  every day: Day, hour: Int {
    if hour >= 0 {
      charge(site.drains(demand, @panel_watts, day), @battery_wh * joules_per_wh, hour) >= 0
    }
  }
}

// This month's week repeats until any midnight, and the next month's from then on.
spec fn Kit.lasts_turn(self, year: Year, month: Month) -> Bool {
  every day: Day, midnight: Int, hour: Int {
    if midnight >= 0 and midnight % 24 == 0 and hour >= 0 {
      earlier = year.drains(month, @panel_watts, day)
      later = year.drains(month.next(), @panel_watts, day)
      charge_across(earlier, later, midnight, @battery_wh * joules_per_wh, hour) >= 0
    }
  }
}

pub spec fn Kit.replaces_use(self, year: Year) -> Bool {
  every month: Month, day: Day {
    year.demand(month).joules.sum() <= year.site(month).made_in_week(@panel_watts, day)
  }
}

// Each of these faults is true of the kit, and no part that would fail is left out.
pub spec fn Kit.has_exactly(self, faults: [Dated<Fault>], year: Year) -> Bool {
  (every fault in faults { @has(fault, year) })
    and (@never_runs_out(year) or faults.any(fault => fault.value is :panels(..) | :battery(..)))
    and (@meets_brief_loads(year)
      or faults.any(fault => fault.value is :panels(..) | :battery(..) | :no_battery(_)))
    and (runs_within(year, @inverter_watts) or faults.any(fault => fault.value is :inverter(_)))
    and (starts_within(year, @surge_watts) or faults.any(fault => fault.value is :surge(_)))
}

// A fault's figures are the ones that a field agent passes on. They're true of its time of year,
// and no other time is worse.
spec fn Kit.has(self, fault: Dated<Fault>, year: Year) -> Bool {
  match fault.value {
    :panels(loss, first_dull) =>
      year.needs(fault.when, :more_panels(loss, first_dull), @panel_watts)
    :battery(worst, first_dull) => year.needs(
      fault.when,
      :capacity(worst, first_dull),
      @panel_watts,
    ) and worst.joules > @battery_wh * joules_per_wh
    :no_battery(gap) => @never_runs_out(year) and @has_widest(fault.when, gap, year)
    :inverter(most) => most.watts > @inverter_watts
      and fault.when is :during(month)
      and most.is_in(year.demand(month).running_watts)
      and runs_within(year, most.watts)
    :surge(most) => most.watts > @surge_watts
      and fault.when is :during(month)
      and most.is_in(year.demand(month).starting_watts)
      and starts_within(year, most.watts)
  }
}

spec fn Kit.has_widest(self, when: When, gap: Gap, year: Year) -> Bool {
  when is :during(worst)
    and @has_widest_in_week(gap, year.site(worst), year.demand(worst))
    and every month: Month {
      every hour in 0..hours_per_week {
        given = year.site(month).sunshine.least_watts_in(@panel_watts, hour)
        year.demand(month).starting_watts[hour] - given <= gap.load_watts - gap.given_watts
      }
    }
}

spec fn Kit.has_widest_in_week(self, gap: Gap, site: Site, demand: Demand) -> Bool {
  width = gap.load_watts - gap.given_watts
  @battery_wh == 0
    and width > 0
    and gap.hour < hours_per_week
    and gap.load_watts == demand.starting_watts[gap.hour]
    and gap.given_watts == site.sunshine.least_watts_in(@panel_watts, gap.hour)
    and every hour in 0..hours_per_week {
      other = demand.starting_watts[hour] - site.sunshine.least_watts_in(@panel_watts, hour)
      if hour < gap.hour { other < width } else { other <= width }
    }
}

// Whatever the hour and the weather, any motor can start while all the rest is running.
pub proof fn panels_alone_run_everything(
  kit: Kit,
  sites: Sites,
  all: [Appliance],
  month: Month,
  day: Day,
  hour: Size,
) {
  require all.size <= max_appliances and hour < hours_per_week
  require kit.battery_wh == 0 and kit.serves(Year.of(all, sites))

  spec running = all.sum(appliance => appliance.watts_in(month, hour))
  claim every motor in all {
    (running + motor.extra_start_watts_in(month, hour)) * 1000
      <= kit.panel_watts * sites.in_month(month).sunshine.yield_in(day, hour)
  }

  spec year = Year.of(all, sites)
  prove kit.meets_brief_loads_in_week(year.site(month), year.demand(month))
}

pub proof fn adding_an_appliance_never_helps(
  sites: Sites,
  kit: Kit,
  fewer: [Appliance],
  more: [Appliance],
  added_at: Size,
) {
  require more.size <= max_appliances
  require added_at < more.size and fewer == more.without(added_at)

  spec before = Year.of(fewer, sites)
  spec after = Year.of(more, sites)
  claim before.need(kit.panel_watts).value.is_at_most(after.need(kit.panel_watts).value)
  claim if kit.serves(after) { kit.serves(before) }

  prove every month: Month { before.demand(month).is_at_most(after.demand(month)) } by {
    appliances.adding_never_lowers_demand(fewer, more, added_at, month)
  }

  more_demand_never_needs_less(
    before,
    after,
    kit.panel_watts,
    before.need(kit.panel_watts),
    after.need(kit.panel_watts),
  )
  more_demand_never_helps(kit, before, after)
}

pub proof fn adding_a_month_never_helps(
  sites: Sites,
  kit: Kit,
  fewer: [Appliance],
  more: [Appliance],
) {
  require more.size <= max_appliances and appliances.has_more_months(fewer, more)

  spec before = Year.of(fewer, sites)
  spec after = Year.of(more, sites)
  claim before.need(kit.panel_watts).value.is_at_most(after.need(kit.panel_watts).value)
  claim if kit.serves(after) { kit.serves(before) }

  prove every month: Month { before.demand(month).is_at_most(after.demand(month)) } by {
    appliances.more_months_never_lower_demand(fewer, more, month)
  }

  more_demand_never_needs_less(
    before,
    after,
    kit.panel_watts,
    before.need(kit.panel_watts),
    after.need(kit.panel_watts),
  )
  more_demand_never_helps(kit, before, after)
}
