// Works out the battery that a household needs with a given size of panel.
part proofs/battery

import ./appliances { Demand, Joules }
import ./shortfall { Drain, Drains, Shortfall, covers, deepest, drained_between }
import ./sunshine { PanelWatts, Sunshine }
import ./week { Day, hours_per_week }

pub type Percent = Int where 1 <= it <= 100

// `charge_efficiency` is how much of the energy that's put into a battery comes back out.
pub data Site { sunshine: Sunshine, charge_efficiency: Percent }

pub type Need =
  // The deepest shortfall, and the start of the dull spell that brings it about.
  | capacity(shortfall: Shortfall, first_dull: Day)
  // No battery would do. With the worst dull spell, it would end each week this many joules lower.
  | more_panels(weekly_loss: Int, first_dull: Day)

// Any weekly loss is worse than any shortfall.
pub fn Need.exceeds(self, other: Need) -> Bool {
  match (self, other) {
    (:capacity(mine, _), :capacity(theirs, _)) => mine.joules > theirs.joules
    (:capacity(..), :more_panels(..)) => false
    (:more_panels(..), :capacity(..)) => true
    (:more_panels(mine, _), :more_panels(theirs, _)) => mine > theirs
  }
}

// Sun that's used as it arrives loses nothing. Only what's left over goes through the battery.
fn drain(used: Joules, made: Joules, charge_efficiency: Percent) -> Drain {
  // A battery never gives back more than was put in.
  claim result >= used - made

  claim if used >= made { result == used - made }

  // What's stored is rounded down, by less than a joule.
  spec stored = -result
  claim if used < made {
    stored * 100 <= (made - used) * charge_efficiency < (stored + 1) * 100
  }

  if used >= made { used - made } else { -((made - used) * charge_efficiency / 100) }
}

pub fn Site.drains(self, demand: Demand, panel_watts: PanelWatts, first_dull: Day) -> Drains {
  claim never panics
  claim every hour in 0..hours_per_week {
    result[hour] == drain(
      demand.joules[hour],
      @sunshine.joules_in(panel_watts, first_dull, hour),
      @charge_efficiency,
    )
  }

  var drains: Drains = [0; hours_per_week]
  for hour in 0..hours_per_week {
    made = @sunshine.joules_in(panel_watts, first_dull, hour)
    drains[hour] = drain(demand.joules[hour], made, @charge_efficiency)
  }

  drains
}

// The weather doesn't keep to the household's week, so this tries the dull spell from each day.
pub fn Site.need(self, demand: Demand, panel_watts: PanelWatts) -> Need {
  claim never panics
  claim @needs(result, demand, panel_watts)

  var weekly_loss = 0, losing_day = Day.mon
  var worst = Shortfall { joules: 0, start: 0, end: 0 }, worst_day = Day.mon
  for at, first_dull in Day.all {
    // No spell that's been tried loses more than the weekly loss.
    invariant every day: Day {
      if Int(day) < at { @drains(demand, panel_watts, day).sum() <= weekly_loss }
    }

    // Until some spell loses energy, the worst shortfall covers every spell that's been tried.
    invariant every day: Day {
      if Int(day) < at and weekly_loss == 0 {
        recovers_within(@drains(demand, panel_watts, day), worst.joules)
      }
    }

    drains = @drains(demand, panel_watts, first_dull)
    loss = drains.sum()
    if loss > weekly_loss { (weekly_loss, losing_day) = (loss, first_dull) }
    if weekly_loss > 0 { continue }

    found = deepest(drains)
    if found.joules > worst.joules { (worst, worst_day) = (found, first_dull) }
  }

  if weekly_loss > 0 { :more_panels(weekly_loss, losing_day) } else { :capacity(worst, worst_day) }
}

// A capacity is what some stretch drains and none exceeds. A weekly loss is what some dull spell
// brings about and none exceeds.
pub spec fn Site.needs(self, need: Need, demand: Demand, panel_watts: PanelWatts) -> Bool {
  match need {
    :capacity(worst, first_dull) => is_stretch_of(@drains(demand, panel_watts, first_dull), worst)
      and every day: Day {
        recovers_within(@drains(demand, panel_watts, day), worst.joules)
      }
    :more_panels(loss, first_dull) => 0 < loss == @drains(demand, panel_watts, first_dull).sum()
      and every day: Day { @drains(demand, panel_watts, day).sum() <= loss }
  }
}

pub spec fn is_stretch_of(drains: Drains, stretch: Shortfall) -> Bool {
  stretch.start <= stretch.end
    and stretch.joules == drained_between(drains, stretch.start, stretch.end)
}

pub spec fn recovers_within(drains: Drains, joules: Int) -> Bool {
  drains.sum() <= 0 and covers(drains, joules)
}

// Needing more panels counts as more than any battery.
pub spec fn Need.is_at_most(self, other: Need) -> Bool {
  :capacity(theirs, _) = other else return true
  self is :capacity(mine, _) and mine.joules <= theirs.joules
}

pub spec fn Site.made_in_week(self, panel_watts: PanelWatts, first_dull: Day) -> Int {
  range_list(0, hours_per_week).sum(hour => @sunshine.joules_in(panel_watts, first_dull, hour))
}
