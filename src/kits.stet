// Decides whether a kit would serve a household.
import csv
import ./appliances { Appliance, Demand, max_appliances }
import ./battery { Need, Site }
import ./shortfall { Shortfall, charge }
import ./sunshine { PanelWatts }
import ./week { Day, hours_per_week }

const joules_per_wh = 3600

// Rounds up, so that a battery of the size that's shown is always enough.
pub fn watt_hours(joules: Int) -> Int {
  claim (result - 1) * 3600 < joules <= result * 3600

  joules.ceil_div(joules_per_wh)
}

pub type Rating = Int where 0 <= it <= 1_000_000_000
pub type Price = Decimal(2) where it >= 0

pub data Kit {
  name: Text,
  price: Price,
  panel_watts: PanelWatts,
  battery_wh: Rating,  // The usable capacity.
  inverter_watts: Rating,
  surge_watts: Rating,  // What the inverter can supply while a motor starts.
}

pub Kit is csv.Csv { name as "kit" }

pub data Peak { watts: Int, hour: Size }

// An hour in which the load, with its hardest start, is more than the panels can be counted on for.
pub data Gap { load_watts: Int, given_watts: Int, hour: Size }

// A way in which a kit would let a household down.
pub type Fault =
  | panels(weekly_loss: Int, first_dull: Day)
  | battery(shortfall: Shortfall, first_dull: Day)
  | no_battery(Gap)
  | inverter(Peak)
  | surge(Peak)

// The first hour with the highest draw.
pub fn peak(watts: [Int; hours_per_week]) -> Peak {
  claim result.hour < hours_per_week and result.watts == watts[result.hour]
  claim every hour in 0..hours_per_week { watts[hour] <= result.watts }
  claim every hour in 0..result.hour { watts[hour] < result.watts }

  hour = watts.find_max_by(each => each) else panic("a week has hours")
  Peak { watts: watts[hour], hour }
}

// A kit is approved if it has no faults.
pub fn Kit.faults(self, site: Site, demand: Demand) -> List<Fault> {
  claim result.is_empty() == @serves(site, demand)
  claim if result.is_empty() { @replaces_use(site, demand) }
  claim @has_exactly(result, site, demand)

  var faults = List<Fault>()
  if @energy_fault(site, demand) is some(fault) {
    faults.push(fault)
  } else if @widest_gap(site, demand) is some(gap) {
    faults.push(:no_battery(gap))
  }

  running = peak(demand.running_watts)
  if running.watts > @inverter_watts { faults.push(:inverter(running)) }

  starting = peak(demand.starting_watts)
  if starting.watts > @surge_watts { faults.push(:surge(starting)) }

  faults
}

fn Kit.energy_fault(self, site: Site, demand: Demand) -> Fault? {
  claim (result is none) == @never_runs_out(site, demand)
  claim if result is none { @replaces_use(site, demand) }
  claim if result is some(fault) {
    fault is :panels(..) | :battery(..) and @has(fault, site, demand)
  }

  need = site.need(demand, @panel_watts)
  proof need_decides(self, site, demand, need)
  match need {
    :more_panels(weekly_loss, first_dull) => :panels(weekly_loss, first_dull)
    :capacity(worst, first_dull) if worst.joules > @battery_wh * joules_per_wh =>
      :battery(worst, first_dull)
    :capacity(..) => none
  }
}

// The first hour with the widest gap. Any battery at all is taken to bridge one.
pub fn Kit.widest_gap(self, site: Site, demand: Demand) -> Gap? {
  claim (result is none) == @meets_brief_loads(site, demand)
  claim if result is some(gap) { @has_widest(gap, site, demand) }

  if @battery_wh > 0 { return none }
  var unmet = [0; hours_per_week]
  for hour in 0..hours_per_week {
    unmet[hour] = demand.starting_watts[hour] - site.sunshine.least_watts_in(@panel_watts, hour)
  }

  widest = peak(unmet)
  if widest.watts <= 0 { return none }
  load_watts = demand.starting_watts[widest.hour]
  Gap { load_watts, given_watts: load_watts - widest.watts, hour: widest.hour }
}

// What a household is promised: the power never goes off.
pub spec fn Kit.serves(self, site: Site, demand: Demand) -> Bool {
  @never_runs_out(site, demand)
    and @meets_brief_loads(site, demand)
    and every hour in 0..hours_per_week {
      demand.running_watts[hour] <= @inverter_watts and demand.starting_watts[hour] <= @surge_watts
    }
}

// Only a battery can spread a brief load or a start over the hour. Without one, the panels have to
// give all of it at once, whichever days are dull.
pub spec fn Kit.meets_brief_loads(self, site: Site, demand: Demand) -> Bool {
  @battery_wh > 0 or every day: Day {
    every hour in 0..hours_per_week {
      demand.starting_watts[hour] * 1000 <= @panel_watts * site.sunshine.yield_in(day, hour)
    }
  }
}

spec fn Kit.never_runs_out(self, site: Site, demand: Demand) -> Bool {
  every day: Day, hour: Int {
    if hour >= 0 {
      charge(site.drains(demand, @panel_watts, day), @battery_wh * joules_per_wh, hour) >= 0
    }
  }
}

pub spec fn Kit.replaces_use(self, site: Site, demand: Demand) -> Bool {
  every day: Day { demand.joules.sum() <= site.made_in_week(@panel_watts, day) }
}

// Each of these faults is true of the kit, and no part that would fail is left out.
pub spec fn Kit.has_exactly(self, faults: [Fault], site: Site, demand: Demand) -> Bool {
  (every fault in faults { @has(fault, site, demand) })
    and (@never_runs_out(site, demand) or faults.any(fault => fault is :panels(..) | :battery(..)))
    and (@meets_brief_loads(site, demand)
      or faults.any(fault => fault is :panels(..) | :battery(..) | :no_battery(_)))
    and (is_within(demand.running_watts, @inverter_watts)
      or faults.any(fault => fault is :inverter(_)))
    and (is_within(demand.starting_watts, @surge_watts) or faults.any(fault => fault is :surge(_)))
}

// A fault's figures are the ones that a field agent passes on.
spec fn Kit.has(self, fault: Fault, site: Site, demand: Demand) -> Bool {
  match fault {
    :panels(loss, first_dull) => site.needs(:more_panels(loss, first_dull), demand, @panel_watts)
    :battery(worst, first_dull) => site.needs(:capacity(worst, first_dull), demand, @panel_watts)
      and worst.joules > @battery_wh * joules_per_wh
    :no_battery(gap) => @never_runs_out(site, demand) and @has_widest(gap, site, demand)
    :inverter(most) => most.watts > @inverter_watts and most.is_highest_of(demand.running_watts)
    :surge(most) => most.watts > @surge_watts and most.is_highest_of(demand.starting_watts)
  }
}

spec fn Kit.has_widest(self, gap: Gap, site: Site, demand: Demand) -> Bool {
  width = gap.load_watts - gap.given_watts
  @battery_wh == 0
    and width > 0
    and gap.hour < hours_per_week
    and gap.load_watts == demand.starting_watts[gap.hour]
    and gap.given_watts == site.sunshine.least_watts_in(@panel_watts, gap.hour)
    and every hour in 0..hours_per_week {
      other = demand.starting_watts[hour] - site.sunshine.least_watts_in(@panel_watts, hour)
      if hour < gap.hour { other < width } else { other <= width }
    }
}

spec fn Peak.is_highest_of(self, watts: [Int; hours_per_week]) -> Bool {
  @hour < hours_per_week and @watts == watts[@hour] and is_within(watts, @watts)
}

spec fn is_within(watts: [Int; hours_per_week], limit: Int) -> Bool {
  every hour in 0..hours_per_week { watts[hour] <= limit }
}

// A battery lasts forever if it holds the capacity that's needed, and runs out if it doesn't.
pub proof fn need_decides(kit: Kit, site: Site, demand: Demand, need: Need) {
  require site.needs(need, demand, kit.panel_watts)

  spec capacity = kit.battery_wh * joules_per_wh
  claim kit.never_runs_out(site, demand)
    == (need is :capacity(worst, _) and worst.joules <= capacity)
  claim if need is :capacity(..) { kit.replaces_use(site, demand) }

  match need {
    :more_panels(_, first_dull) => {
      shortfall.weekly_loss_empties(site.drains(demand, kit.panel_watts, first_dull), capacity)
    }
    :capacity(worst, first_dull) => {
      spec drains = site.drains(demand, kit.panel_watts, first_dull)
      shortfall.stretch_lowers_charge(drains, capacity, worst.start, worst.end)
      prove every day: Day, hour: Int {
        if hour >= 0 and worst.joules <= capacity {
          charge(site.drains(demand, kit.panel_watts, day), capacity, hour) >= 0
        }
      } by {
        shortfall.covered_battery_lasts(site.drains(demand, kit.panel_watts, day), capacity, hour)
      }

      prove every day: Day {
        demand.joules.sum() <= site.made_in_week(kit.panel_watts, day)
      } by {
        battery.recovery_needs_the_energy(site, demand, kit.panel_watts, day)
      }
    }
  }
}

// Whatever the hour and the weather, any motor can start while all the rest is running.
pub proof fn panels_alone_run_everything(
  kit: Kit,
  site: Site,
  all: [Appliance],
  day: Day,
  hour: Size,
) {
  require all.size <= max_appliances and hour < hours_per_week
  require kit.battery_wh == 0 and kit.serves(site, Demand.of(all, :jan))

  spec running = all.sum(appliance => appliance.watts_in(:jan, hour))
  claim every motor in all {
    (running + motor.extra_start_watts_in(:jan, hour)) * 1000
      <= kit.panel_watts * site.sunshine.yield_in(day, hour)
  }
}

pub proof fn adding_an_appliance_never_helps(
  site: Site,
  kit: Kit,
  fewer: [Appliance],
  more: [Appliance],
  added_at: Size,
) {
  require more.size <= max_appliances
  require added_at < more.size and fewer == more.without(added_at)

  spec before = Demand.of(fewer, :jan)
  spec after = Demand.of(more, :jan)
  claim site.need(before, kit.panel_watts).is_at_most(site.need(after, kit.panel_watts))
  claim if kit.serves(site, after) { kit.serves(site, before) }

  // More appliances make more demand, which drains more, which leaves less in the battery.
  appliances.adding_never_lowers_demand(fewer, more, added_at, :jan)
  battery.more_demand_never_needs_less(site, before, after, kit.panel_watts)
  spec capacity = kit.battery_wh * joules_per_wh
  prove every day: Day, hour: Int {
    charge(site.drains(after, kit.panel_watts, day), capacity, hour)
      <= charge(site.drains(before, kit.panel_watts, day), capacity, hour)
  } by {
    // No single hour drains less.
    battery.more_demand_drains_more(site, before, after, kit.panel_watts, day)

    // This is the induction over the hours.
    shortfall.more_drain_leaves_less(
      site.drains(before, kit.panel_watts, day),
      site.drains(after, kit.panel_watts, day),
      capacity,
      hour,
    )
  }
}
