import ./samples { appliance, sample_site, sample_sites }

const wh = 3600

fn need_of(loads: [Appliance], dull_days: sunshine.DullDays = 0) -> Dated<Need> {
  Year.of(loads, sample_sites(dull_days)).need(100)
}

fn party(months: Str) -> Appliance { appliance("sound system", 75, "sun", "18-24", months) }
fn chicks(months: Str) -> Appliance { appliance("chick lamp", 40, "mon", "0-6", months) }

test "a shortfall across a turn is one, December into January too" {
  month = each(Month.all)
  expect need_of([party(month.name), chicks(month.next().name)]) == Dated {
    when: When.turning(month, 168),
    value: Need.capacity(Shortfall { joules: 690 * wh, start: 162, end: 174 }, :mon),
  }
}

test "months that don't meet, or meet the other way round, don't add up" {
  month = each(Month.nov, Month.feb)
  need = need_of([party(month.name), chicks("jan")])
  expect need.when == :during(month)
  expect need.value is :capacity(worst, _) and worst.joules == 450 * wh
}

test "on a tie, a month goes before a turn, and then the first from January" {
  expect need_of([party("nov-feb")]).when == :during(:jan)
  expect need_of([party("jan oct"), chicks("feb oct")]).when == :during(:oct)
  expect need_of([party("dec may"), chicks("jan jun")]).when == :turning(:may, 168)
}

test "the dull spell starts on the same weekday on both sides of a turn" {
  // A dull day leaves 80 Wh of a pump's hour to the battery, and a clear one refills it.
  pumps = [
    appliance("pump", 100, "tue", "10-15", "mar"),
    appliance("pump", 100, "wed", "10-15", "apr"),
  ]
  expect need_of(pumps, dull_days: 1).when == :during(:mar)
  expect need_of(pumps, dull_days: 2) == Dated {
    when: When.turning(:mar, 216),
    value: Need.capacity(Shortfall { joules: 800 * wh, start: 202, end: 231 }, :tue),
  }
}

test "the largest weekly loss of any month comes before any shortfall" {
  loads = [
    appliance("mill", 3000, "mon", "20-21", "jan"),
    appliance("heater", 501, "daily", "20-21", "mar jul aug"),
    appliance("lamp", 1, "daily", "20-21", "jul aug"),
  ]
  expect need_of(loads) == Dated { when: When.during(:jul), value: Need.more_panels(14 * wh, :mon) }
}

test "each month has its own sun" {
  sites = Month.all.map(month => sample_site(if month == :jul { 2 } else { 0 }))
  need = Year.of([appliance("television", 100, "daily", "18-21")], :monthly(sites)).need(100)
  expect need.when == :during(:jul)
  expect need.value is :capacity(worst, _) and worst.joules == 700 * wh
}

test "a household is seasonal if a row leaves out a month, even if the months come out alike" {
  expect not Year.of([party("jan-dec"), chicks("")], sample_sites(0)).is_seasonal()
  expect Year.of([party("jan-jun"), party("jul-dec")], sample_sites(0)).is_seasonal()
}
