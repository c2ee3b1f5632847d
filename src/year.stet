// A household's twelve repeating weeks, and the battery that it needs to get through them all.
import arrays
import ./appliances { Appliance, Demand, max_appliances }
import ./battery { Need, Site, is_stretch_of, recovers_within }
import ./months { ByMonth, Dated, Month, When, every_month }
import ./shortfall { Drains, Shortfall }
import ./sunshine { PanelWatts }
import ./turn { covers_turn, deepest_across, is_stretch_across }
import ./week { Day }

pub type Sites = ByMonth<Site>
pub data Year { sites: Sites, demands: ByMonth<Demand> }

pub fn Year.of(appliances: [Appliance], sites: Sites) -> Year {
  require appliances.size <= max_appliances

  claim result.sites == sites
  claim every month: Month { result.demand(month) == Demand.of(appliances, month) }

  if appliances.all(appliance => appliance.months == every_month) {
    return Year { sites, demands: :all_year(Demand.of(appliances, :jan)) }
  }

  Year { sites, demands: :monthly(arrays.map(Month.all, month => Demand.of(appliances, month))) }
}

pub fn Year.site(self, month: Month) -> read Site { @sites.in_month(month) }
pub fn Year.demand(self, month: Month) -> read Demand { @demands.in_month(month) }

// Whether any of the household's rows, or any sunshine row, leaves out a month.
pub fn Year.is_seasonal(self) -> Bool { @sites is :monthly(_) or @demands is :monthly(_) }

// A year in which this month's week never stops repeating.
pub fn Year.only(self, month: Month) -> Year {
  Year { sites: :all_year(@site(month)), demands: :all_year(@demand(month)) }
}

// The first of the months that measure highest.
pub fn Year.worst_month(self, measure: fn(Month) -> Int) -> Month {
  if not @is_seasonal() { return :jan }
  Month.all.max_by(measure) else panic("a year has months")
}

pub fn Year.drains(self, month: Month, panel_watts: PanelWatts, first_dull: Day) -> Drains {
  @site(month).drains(@demand(month), panel_watts, first_dull)
}

// The greatest need of any month or turn. On a tie, a month goes before a turn, and then the first
// from January.
pub fn Year.need(self, panel_watts: PanelWatts) -> Dated<Need> {
  claim @needs(result.when, result.value, panel_watts)

  var worst = Dated { when: When.during(:jan), value: @need_in(:jan, panel_watts) }
  if not @is_seasonal() { return worst }

  for month in Month.all[1..] {
    need = @need_in(month, panel_watts)
    if need.exceeds(worst.value) { worst = Dated { when: :during(month), value: need } }
  }

  if worst.value is :more_panels(..) { return worst }
  for month in Month.all {
    across = @need_across(month, panel_watts)
    if across.value.exceeds(worst.value) { worst = across }
  }

  worst
}

fn Year.need_in(self, month: Month, panel_watts: PanelWatts) -> Need {
  @site(month).need(@demand(month), panel_watts)
}

// The deepest shortfall across the turn from this month into the next. The panels have to be enough
// for both.
pub fn Year.need_across(self, month: Month, panel_watts: PanelWatts) -> Dated<Need> {
  var worst = @crossing(month, panel_watts, :mon), worst_day = Day.mon
  for first_dull in Day.all[1..] {
    found = @crossing(month, panel_watts, first_dull)
    if found.shortfall.joules > worst.shortfall.joules { (worst, worst_day) = (found, first_dull) }
  }

  Dated { when: :turning(month, worst.midnight), value: :capacity(worst.shortfall, worst_day) }
}

fn Year.crossing(self, month: Month, panel_watts: PanelWatts, first_dull: Day) -> turn.Crossing {
  deepest_across(
    @drains(month, panel_watts, first_dull),
    @drains(month.next(), panel_watts, first_dull),
  )
}

// A capacity is what some stretch of that month or turn drains, and none in the year exceeds. A
// weekly loss is what that month brings about, and none exceeds.
pub spec fn Year.needs(self, when: When, need: Need, panel_watts: PanelWatts) -> Bool {
  match need {
    :capacity(worst, first_dull) => @has_stretch(when, worst, panel_watts, first_dull)
      and every month: Month, day: Day {
        drains = @drains(month, panel_watts, day)
        recovers_within(drains, worst.joules)
          and covers_turn(drains, @drains(month.next(), panel_watts, day), worst.joules)
      }
    :more_panels(loss, first_dull) => when is :during(losing)
      and 0 < loss == @drains(losing, panel_watts, first_dull).sum()
      and every month: Month, day: Day { @drains(month, panel_watts, day).sum() <= loss }
  }
}

spec fn Year.has_stretch(
  self,
  when: When,
  stretch: Shortfall,
  panel_watts: PanelWatts,
  day: Day,
) -> Bool {
  match when {
    :during(month) => is_stretch_of(@drains(month, panel_watts, day), stretch)
    :turning(month, midnight) => is_stretch_across(
      @drains(month, panel_watts, day),
      @drains(month.next(), panel_watts, day),
      midnight,
      stretch,
    )
  }
}
