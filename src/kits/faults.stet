// Finds how a kit would let a household down, and at what times of year.
part of kits

// A way in which a kit would let a household down.
pub type Fault =
  | panels(weekly_loss: Int, first_dull: Day)
  | battery(shortfall: Shortfall, first_dull: Day)
  | no_battery(Gap)
  | inverter(Peak)
  | surge(Peak)

// A kit is approved if it has no faults. Each is given once, for the time of year when it's worst.
pub fn Kit.faults(self, year: Year) -> List<Dated<Fault>> {
  claim result.is_empty() == @serves(year)
  claim if result.is_empty() { @replaces_use(year) }
  claim @has_exactly(result, year)

  var faults = List<Dated<Fault>>()
  if @energy_fault(year) is some(fault) {
    faults.push(fault)
  } else if @widest_gap(year) is some(gap) {
    faults.push(Dated { when: gap.when, value: :no_battery(gap.value) })
  }

  running = running_peak(year)
  if running.value.watts > @inverter_watts {
    faults.push(Dated { when: running.when, value: :inverter(running.value) })
  }

  starting = starting_peak(year)
  if starting.value.watts > @surge_watts {
    faults.push(Dated { when: starting.when, value: :surge(starting.value) })
  }

  faults
}

// From January, each month whose own week the kit fails, and each turn that it fails between two
// months that it doesn't.
pub fn Kit.failing_times(self, year: Year) -> List<When> {
  claim every month: Month {
    result.has(:during(month)) == not @serves_week(year.site(month), year.demand(month))
  }

  claim every month: Month {
    result.any(when => when.is_turn_from(month))
      == (not result.has(:during(month))
        and not result.has(:during(month.next()))
        and not @lasts_turn(year, month))
  }

  var is_served = [false; 12]
  for at, month in Month.all {
    invariant every done: Month {
      if Int(done) < at {
        is_served[Int(done)] == @serves_week(year.site(done), year.demand(done))
      }
    }

    is_served[at] = @gets_through(year, month)
  }

  var times = List<When>()
  for at, month in Month.all {
    invariant every done: Month {
      times.has(:during(done)) == (Int(done) < at and not is_served[Int(done)])
    }

    invariant every done: Month {
      times.any(when => when.is_turn_from(done))
        == (Int(done) < at
          and is_served[Int(done)]
          and is_served[Int(done.next())]
          and not @lasts_turn(year, done))
    }

    if not is_served[at] {
      times.push(:during(month))
    } else if is_served[Int(month.next())] and @failing_turn(year, month) is some(when) {
      times.push(when)
    }
  }

  times
}

// The search for faults takes a whole year, so it's given one in which this month's week never
// stops repeating. That year's turns change nothing, so its faults are just the week's own, and a
// week needs no second search that could disagree with the first.
fn Kit.gets_through(self, year: Year, month: Month) -> Bool {
  claim result == @serves_week(year.site(month), year.demand(month))

  @faults(year.only(month)).is_empty()
}

fn Kit.failing_turn(self, year: Year, month: Month) -> When? {
  proved require @lasts_week(year.site(month), year.demand(month))
  proved require @lasts_week(year.site(month.next()), year.demand(month.next()))

  claim (result is none) == @lasts_turn(year, month)
  claim if result is some(when) { when.is_turn_from(month) }

  proof lasting_battery_covers(self, year, month)
  proof lasting_battery_covers(self, year, month.next())
  need = year.need_across(month, @panel_watts)
  proof crossing_decides(self, year, month, need)
  if @fault_for(need.value) is none { none } else { need.when }
}

fn Kit.energy_fault(self, year: Year) -> Dated<Fault>? {
  claim (result is none) == @never_runs_out(year)
  claim if result is none { @replaces_use(year) }
  claim if result is some(fault) {
    fault.value is :panels(..) | :battery(..) and @has(fault, year)
  }

  need = year.need(@panel_watts)
  proof need_decides(self, year, need)
  Dated { when: need.when, value: try @fault_for(need.value) }
}

fn Kit.fault_for(self, need: Need) -> Fault? {
  match need {
    :more_panels(weekly_loss, first_dull) => :panels(weekly_loss, first_dull)
    :capacity(worst, first_dull) if worst.joules > @battery_wh * joules_per_wh =>
      :battery(worst, first_dull)
    :capacity(..) => none
  }
}

// Each of these faults is true of the kit, and no part that would fail is left out.
pub spec fn Kit.has_exactly(self, faults: [Dated<Fault>], year: Year) -> Bool {
  (every fault in faults { @has(fault, year) })
    and (@never_runs_out(year) or faults.any(fault => fault.value is :panels(..) | :battery(..)))
    and (@meets_brief_loads(year)
      or faults.any(fault => fault.value is :panels(..) | :battery(..) | :no_battery(_)))
    and (runs_within(year, @inverter_watts) or faults.any(fault => fault.value is :inverter(_)))
    and (starts_within(year, @surge_watts) or faults.any(fault => fault.value is :surge(_)))
}

// A fault's figures are the ones that a field agent passes on. They're true of its time of year,
// and no other time is worse.
spec fn Kit.has(self, fault: Dated<Fault>, year: Year) -> Bool {
  match fault.value {
    :panels(loss, first_dull) =>
      year.needs(fault.when, :more_panels(loss, first_dull), @panel_watts)
    :battery(worst, first_dull) => year.needs(
      fault.when,
      :capacity(worst, first_dull),
      @panel_watts,
    ) and worst.joules > @battery_wh * joules_per_wh
    :no_battery(gap) => @never_runs_out(year) and @has_widest(fault.when, gap, year)
    :inverter(most) => most.watts > @inverter_watts
      and fault.when is :during(month)
      and most.is_in(year.demand(month).running_watts)
      and runs_within(year, most.watts)
    :surge(most) => most.watts > @surge_watts
      and fault.when is :during(month)
      and most.is_in(year.demand(month).starting_watts)
      and starts_within(year, most.watts)
  }
}
