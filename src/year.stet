// A household's twelve repeating weeks, and the battery that it needs to get through them all.
import arrays
import ./appliances { Appliance, Demand, max_appliances }
import ./battery { Need, Site }
import ./months { ByMonth, Dated, Month, every_month }
import ./shortfall { Drains }
import ./sunshine { PanelWatts }
import ./turn { deepest_across }
import ./week { Day }

pub type Sites = ByMonth<Site>
pub data Year { sites: Sites, demands: ByMonth<Demand> }

pub fn Year.of(appliances: [Appliance], sites: Sites) -> Year {
  require appliances.size <= max_appliances

  if appliances.all(appliance => appliance.months == every_month) {
    return Year { sites, demands: :all_year(Demand.of(appliances, :jan)) }
  }

  Year { sites, demands: :monthly(arrays.map(Month.all, month => Demand.of(appliances, month))) }
}

pub fn Year.site(self, month: Month) -> read Site { @sites.in_month(month) }
pub fn Year.demand(self, month: Month) -> read Demand { @demands.in_month(month) }

// Whether any of the household's rows, or any sunshine row, leaves out a month.
pub fn Year.is_seasonal(self) -> Bool { @sites is :monthly(_) or @demands is :monthly(_) }

// The first of the months that measure highest.
pub fn Year.worst_month(self, measure: fn(Month) -> Int) -> Month {
  if not @is_seasonal() { return :jan }
  Month.all.max_by(measure) else panic("a year has months")
}

pub fn Year.drains(self, month: Month, panel_watts: PanelWatts, first_dull: Day) -> Drains {
  @site(month).drains(@demand(month), panel_watts, first_dull)
}

// The greatest need of any month or turn. On a tie, a month goes before a turn, and then the first
// from January.
pub fn Year.need(self, panel_watts: PanelWatts) -> Dated<Need> {
  var worst = Dated { when: months.When.during(:jan), value: @need_in(:jan, panel_watts) }
  if not @is_seasonal() { return worst }

  for month in Month.all[1..] {
    need = @need_in(month, panel_watts)
    if need.exceeds(worst.value) { worst = Dated { when: :during(month), value: need } }
  }

  if worst.value is :more_panels(..) { return worst }
  for month in Month.all {
    across = @need_across(month, panel_watts)
    if across.value.exceeds(worst.value) { worst = across }
  }

  worst
}

pub fn Year.need_in(self, month: Month, panel_watts: PanelWatts) -> Need {
  @site(month).need(@demand(month), panel_watts)
}

// The deepest shortfall across the turn from this month into the next. The panels have to be enough
// for both.
pub fn Year.need_across(self, month: Month, panel_watts: PanelWatts) -> Dated<Need> {
  var worst = @crossing(month, panel_watts, :mon), worst_day = Day.mon
  for first_dull in Day.all[1..] {
    found = @crossing(month, panel_watts, first_dull)
    if found.shortfall.joules > worst.shortfall.joules { (worst, worst_day) = (found, first_dull) }
  }

  Dated { when: :turning(month, worst.midnight), value: :capacity(worst.shortfall, worst_day) }
}

fn Year.crossing(self, month: Month, panel_watts: PanelWatts, first_dull: Day) -> turn.Crossing {
  deepest_across(
    @drains(month, panel_watts, first_dull),
    @drains(month.next(), panel_watts, first_dull),
  )
}
