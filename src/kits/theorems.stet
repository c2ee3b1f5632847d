// The main results about kits that serve a household. Their lemmas are in proofs/kits.stet.
part of kits

// Whatever the hour and the weather, any motor can start while all the rest is running.
pub proof fn panels_alone_run_everything(
  kit: Kit,
  sites: Sites,
  all: [Appliance],
  month: Month,
  day: Day,
  hour: Size,
) {
  require all.size <= max_appliances and hour < hours_per_week
  require kit.battery_wh == 0 and kit.serves(Year.of(all, sites))

  spec running = all.sum(appliance => appliance.watts_in(month, hour))
  claim every motor in all {
    (running + motor.extra_start_watts_in(month, hour)) * 1000
      <= kit.panel_watts * sites.in_month(month).sunshine.yield_in(day, hour)
  }

  spec year = Year.of(all, sites)
  prove kit.meets_brief_loads_in_week(year.site(month), year.demand(month))
}

pub proof fn adding_an_appliance_never_helps(
  sites: Sites,
  kit: Kit,
  fewer: [Appliance],
  more: [Appliance],
  added_at: Size,
) {
  require more.size <= max_appliances
  require added_at < more.size and fewer == more.without(added_at)

  spec before = Year.of(fewer, sites)
  spec after = Year.of(more, sites)
  claim before.need(kit.panel_watts).value.is_at_most(after.need(kit.panel_watts).value)
  claim if kit.serves(after) { kit.serves(before) }

  prove every month: Month { before.demand(month).is_at_most(after.demand(month)) } by {
    appliances.adding_never_lowers_demand(fewer, more, added_at, month)
  }

  more_demand_never_helps(kit, before, after)
}

pub proof fn adding_a_month_never_helps(
  sites: Sites,
  kit: Kit,
  fewer: [Appliance],
  more: [Appliance],
) {
  require more.size <= max_appliances and appliances.has_more_months(fewer, more)

  spec before = Year.of(fewer, sites)
  spec after = Year.of(more, sites)
  claim before.need(kit.panel_watts).value.is_at_most(after.need(kit.panel_watts).value)
  claim if kit.serves(after) { kit.serves(before) }

  prove every month: Month { before.demand(month).is_at_most(after.demand(month)) } by {
    appliances.more_months_never_lower_demand(fewer, more, month)
  }

  more_demand_never_helps(kit, before, after)
}
