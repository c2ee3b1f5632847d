// The lemmas about how demand changes with a household's appliances and months.
part of appliances

// This holds wherever in the list the appliance is added.
pub proof fn adding_never_lowers_demand(
  fewer: [Appliance],
  more: [Appliance],
  added_at: Size,
  month: Month,
) {
  require more.size <= max_appliances
  require added_at < more.size and fewer == more.without(added_at)

  claim Demand.of(fewer, month).is_at_most(Demand.of(more, month))
}

pub proof fn more_months_never_lower_demand(fewer: [Appliance], more: [Appliance], month: Month) {
  require more.size <= max_appliances and has_more_months(fewer, more)

  claim Demand.of(fewer, month).is_at_most(Demand.of(more, month))

  prove every hour in 0..hours_per_week {
    Demand.of(fewer, month).joules[hour] <= Demand.of(more, month).joules[hour]
      and Demand.of(fewer, month).running_watts[hour] <= Demand.of(more, month).running_watts[hour]
      and hardest_start(fewer, month, hour) <= hardest_start(more, month, hour)
  } by {
    more_months_never_lower_an_hour(fewer, more, month, hour, more.size)
  }
}

proof fn more_months_never_lower_an_hour(
  fewer: [Appliance],
  more: [Appliance],
  month: Month,
  hour: Size,
  rows: Size,
) {
  require more.size <= max_appliances and has_more_months(fewer, more) and rows <= more.size

  claim fewer[..rows].sum(appliance => appliance.joules_in(month, hour))
    <= more[..rows].sum(appliance => appliance.joules_in(month, hour))
  claim fewer[..rows].sum(appliance => appliance.watts_in(month, hour))
    <= more[..rows].sum(appliance => appliance.watts_in(month, hour))
  claim every at in 0..rows {
    fewer[at].extra_start_watts_in(month, hour) <= more[at].extra_start_watts_in(month, hour)
  }

  if rows > 0 {
    more_months_never_lower_an_hour(fewer, more, month, hour, rows - 1)
    prove fewer[rows - 1].joules_in(month, hour) <= more[rows - 1].joules_in(month, hour)
    prove fewer[rows - 1].watts_in(month, hour) <= more[rows - 1].watts_in(month, hour)
  }
}

pub proof fn all_year_demand_is_januarys(all: [Appliance], month: Month) {
  require all.size <= max_appliances
  require every appliance in all { appliance.months == every_month }

  claim Demand.of(all, month) == Demand.of(all, :jan)

  prove every hour in 0..hours_per_week {
    all.sum(appliance => appliance.joules_in(month, hour))
      == all.sum(appliance => appliance.joules_in(:jan, hour))
  }

  prove every hour in 0..hours_per_week {
    all.sum(appliance => appliance.watts_in(month, hour))
      == all.sum(appliance => appliance.watts_in(:jan, hour))
  }

  prove every hour in 0..hours_per_week {
    hardest_start(all, month, hour) == hardest_start(all, :jan, hour)
  }
}
