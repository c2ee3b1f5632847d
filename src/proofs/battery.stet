// The lemmas about what demand and sunshine do to each hour's drain.
part of battery

pub proof fn more_demand_drains_more(
  site: Site,
  less: Demand,
  more: Demand,
  panel_watts: PanelWatts,
  day: Day,
) {
  require less.is_at_most(more)

  claim every hour in 0..hours_per_week {
    site.drains(less, panel_watts, day)[hour] <= site.drains(more, panel_watts, day)[hour]
  }
}

// A battery can only recover each week if the panels make all that the household uses.
pub proof fn recovery_needs_the_energy(
  site: Site,
  demand: Demand,
  panel_watts: PanelWatts,
  day: Day,
) {
  claim demand.joules.sum() - site.made_in_week(panel_watts, day)
    <= site.drains(demand, panel_watts, day).sum()
}
