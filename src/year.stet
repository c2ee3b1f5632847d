// A household's twelve repeating weeks, and the battery that it needs to get through them all.
part proofs/year

import ./appliances { Appliance, Demand, all_year_demand_is_januarys, max_appliances }
import ./battery { Need, Site, is_stretch_of, recovers_within }
import ./months { ByMonth, Dated, Month, When, every_month }
import ./shortfall { Drains, Shortfall }
import ./sunshine { PanelWatts }
import ./turn { covers_turn, deepest_across, is_stretch_across }
import ./week { Day, hours_per_week }

pub type Sites = ByMonth<Site>
pub data Year { sites: Sites, demands: ByMonth<Demand> }

pub fn Year.of(appliances: [Appliance], sites: Sites) -> Year {
  require appliances.size <= max_appliances

  claim result.sites == sites
  claim every month: Month { result.demand(month) == Demand.of(appliances, month) }

  if appliances.all(appliance => appliance.months == every_month) {
    prove every month: Month { Demand.of(appliances, month) == Demand.of(appliances, :jan) } by {
      all_year_demand_is_januarys(appliances, month)
    }

    return Year { sites, demands: :all_year(Demand.of(appliances, :jan)) }
  }

  Year { sites, demands: :monthly(Month.all.map(month => Demand.of(appliances, month))) }
}

pub fn Year.site(self, month: Month) -> read Site { @sites.in_month(month) }
pub fn Year.demand(self, month: Month) -> read Demand { @demands.in_month(month) }

// Whether any of the household's rows, or any sunshine row, leaves out a month.
pub fn Year.is_seasonal(self) -> Bool { @sites is :monthly(_) or @demands is :monthly(_) }

// A year in which this month's week never stops repeating.
pub fn Year.only(self, month: Month) -> Year {
  Year { sites: :all_year(@site(month)), demands: :all_year(@demand(month)) }
}

pub fn Year.map<T>(self, measure: fn(Site, Demand) -> T) -> ByMonth<T> {
  if not @is_seasonal() { return :all_year(measure(@site(:jan), @demand(:jan))) }
  :monthly(Month.all.map(month => measure(@site(month), @demand(month))))
}

pub fn Year.drains(self, month: Month, panel_watts: PanelWatts, first_dull: Day) -> Drains {
  @site(month).drains(@demand(month), panel_watts, first_dull)
}

// The greatest need of any month or turn. On a tie, a month goes before a turn, and then the first
// from January.
pub fn Year.need(self, panel_watts: PanelWatts) -> Dated<Need> {
  claim never panics
  claim @needs(result.when, result.value, panel_watts)

  var worst = @need_of_months(panel_watts)
  if not @is_seasonal() or worst.value is :more_panels(..) { return worst }

  for at, month in Month.all {
    invariant worst.value is :capacity(deepest, first_dull)
      and @has_stretch(worst.when, deepest, panel_watts, first_dull)
      and every other: Month {
        @week_needs_at_most(other, deepest.joules, panel_watts)
          and (Int(other) >= at or @turn_needs_at_most(other, deepest.joules, panel_watts))
      }

    across = @need_across(month, panel_watts)
    if across.value.exceeds(worst.value) { worst = across }
  }

  worst
}

// The greatest need of any month's own week.
fn Year.need_of_months(self, panel_watts: PanelWatts) -> Dated<Need> {
  claim never panics
  claim if result.value is :more_panels(..) { @needs(result.when, result.value, panel_watts) }
  claim if result.value is :capacity(deepest, first_dull) {
    @has_stretch(result.when, deepest, panel_watts, first_dull)
      and every month: Month { @week_needs_at_most(month, deepest.joules, panel_watts) }
  }

  var worst = Dated { when: When.during(:jan), value: @need_in(:jan, panel_watts) }
  if not @is_seasonal() { return worst }

  for at in 1..12 {
    invariant worst.when is :during(found)
      and @site(found).needs(worst.value, @demand(found), panel_watts)
    invariant every other: Month {
      if Int(other) < at { @is_within(other, worst.value, panel_watts) }
    }

    month = Month.all[at]
    need = @need_in(month, panel_watts)
    if need.exceeds(worst.value) { worst = Dated { when: :during(month), value: need } }
  }

  worst
}

fn Year.need_in(self, month: Month, panel_watts: PanelWatts) -> Need {
  claim never panics
  claim @site(month).needs(result, @demand(month), panel_watts)
  claim @is_within(month, result, panel_watts)

  @site(month).need(@demand(month), panel_watts)
}

// The deepest shortfall across the turn from this month into the next. The panels have to be enough
// for both.
pub fn Year.need_across(self, month: Month, panel_watts: PanelWatts) -> Dated<Need> {
  proved require @recovers(month, panel_watts) and @recovers(month.next(), panel_watts)

  claim never panics
  claim result.when.is_turn_from(month)
  claim result.value is :capacity(deepest, first_dull)
    and @has_stretch(result.when, deepest, panel_watts, first_dull)
    and @turn_needs_at_most(month, deepest.joules, panel_watts)

  var worst = @crossing(month, panel_watts, :mon), worst_day = Day.mon
  for at in 1..7 {
    invariant every day: Day {
      if Int(day) < at {
        covers_turn(
          @drains(month, panel_watts, day),
          @drains(month.next(), panel_watts, day),
          worst.shortfall.joules,
        )
      }
    }

    first_dull = Day.all[at]
    found = @crossing(month, panel_watts, first_dull)
    if found.shortfall.joules > worst.shortfall.joules { (worst, worst_day) = (found, first_dull) }
  }

  Dated { when: :turning(month, worst.midnight), value: :capacity(worst.shortfall, worst_day) }
}

fn Year.crossing(self, month: Month, panel_watts: PanelWatts, first_dull: Day) -> turn.Crossing {
  deepest_across(
    @drains(month, panel_watts, first_dull),
    @drains(month.next(), panel_watts, first_dull),
  )
}

// A capacity is what some stretch of that month or turn drains, and none in the year exceeds. A
// weekly loss is what that month brings about, and none exceeds.
pub spec fn Year.needs(self, when: When, need: Need, panel_watts: PanelWatts) -> Bool {
  match need {
    :capacity(worst, first_dull) => @has_stretch(when, worst, panel_watts, first_dull)
      and every month: Month {
        @week_needs_at_most(month, worst.joules, panel_watts)
          and @turn_needs_at_most(month, worst.joules, panel_watts)
      }
    :more_panels(loss, first_dull) => when is :during(losing)
      and 0 < loss == @drains(losing, panel_watts, first_dull).sum()
      and every month: Month, day: Day { @drains(month, panel_watts, day).sum() <= loss }
  }
}

// Whether a month's own week needs no more than this.
spec fn Year.is_within(self, month: Month, need: Need, panel_watts: PanelWatts) -> Bool {
  match need {
    :capacity(worst, _) => @week_needs_at_most(month, worst.joules, panel_watts)
    :more_panels(loss, _) => every day: Day { @drains(month, panel_watts, day).sum() <= loss }
  }
}

pub spec fn Year.recovers(self, month: Month, panel_watts: PanelWatts) -> Bool {
  every day: Day { @drains(month, panel_watts, day).sum() <= 0 }
}

pub spec fn Year.week_needs_at_most(
  self,
  month: Month,
  joules: Int,
  panel_watts: PanelWatts,
) -> Bool {
  every day: Day { recovers_within(@drains(month, panel_watts, day), joules) }
}

pub spec fn Year.turn_needs_at_most(
  self,
  month: Month,
  joules: Int,
  panel_watts: PanelWatts,
) -> Bool {
  every day: Day {
    covers_turn(@drains(month, panel_watts, day), @drains(month.next(), panel_watts, day), joules)
  }
}

pub spec fn Year.has_stretch(
  self,
  when: When,
  stretch: Shortfall,
  panel_watts: PanelWatts,
  day: Day,
) -> Bool {
  match when {
    :during(month) => is_stretch_of(@drains(month, panel_watts, day), stretch)
    :turning(month, midnight) => is_stretch_across(
      @drains(month, panel_watts, day),
      @drains(month.next(), panel_watts, day),
      midnight,
      stretch,
    )
  }
}

pub spec fn Year.is_at_most(self, other: Year) -> Bool {
  @sites == other.sites and every month: Month { @demand(month).is_at_most(other.demand(month)) }
}
