// The highest loads of a household's year, which any kit's inverter has to carry.
import ./months { ByMonth, Dated, Month }
import ./week { hours_per_week }
import ./year { Year }

// A load, and the hour of the week in which it's drawn.
pub data Peak { watts: Int, hour: Size }

// The first hour with the highest draw.
fn peak(watts: [Int; hours_per_week]) -> Peak {
  claim result.hour < hours_per_week and result.watts == watts[result.hour]
  claim every hour in 0..hours_per_week { watts[hour] <= result.watts }
  claim every hour in 0..result.hour { watts[hour] < result.watts }

  hour = watts.find_max_by(each => each) else panic("a week has hours")
  Peak { watts: watts[hour], hour }
}

// The first month with the highest peak.
fn highest(peaks: ByMonth<Peak>) -> Dated<Peak> {
  claim result.when is :during(worst) and result.value == peaks.in_month(worst)
  claim every month: Month { peaks.in_month(month).watts <= result.value.watts }

  worst = Month.all.max_by(month => peaks.in_month(month).watts) else panic("a year has months")
  Dated { when: :during(worst), value: peaks.in_month(worst) }
}

pub fn running_peak(year: Year) -> Dated<Peak> {
  claim result.when is :during(worst) and result.value.is_in(year.demand(worst).running_watts)
  claim runs_within(year, result.value.watts)

  highest(year.map((_, demand) => peak(demand.running_watts)))
}

pub fn starting_peak(year: Year) -> Dated<Peak> {
  claim result.when is :during(worst) and result.value.is_in(year.demand(worst).starting_watts)
  claim starts_within(year, result.value.watts)

  highest(year.map((_, demand) => peak(demand.starting_watts)))
}

pub spec fn Peak.is_in(self, watts: [Int; hours_per_week]) -> Bool {
  @hour < hours_per_week and @watts == watts[@hour]
}

pub spec fn runs_within(year: Year, limit: Int) -> Bool {
  every month: Month { is_within(year.demand(month).running_watts, limit) }
}

pub spec fn starts_within(year: Year, limit: Int) -> Bool {
  every month: Month { is_within(year.demand(month).starting_watts, limit) }
}

spec fn is_within(watts: [Int; hours_per_week], limit: Int) -> Bool {
  every hour in 0..hours_per_week { watts[hour] <= limit }
}
