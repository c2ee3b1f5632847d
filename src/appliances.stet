// What a household's appliances draw in each hour of a month's week.
part proofs/appliances

import ./months { Month, Months, every_month }
import ./schedule { Schedule }
import ./shortfall { max_joules_per_hour }
import ./week { hours_per_week }

// These limits are far beyond any household, and are only there to keep the sums within 64 bits.
pub const max_appliances = 10_000
pub type Watts = Int where 1 <= it <= 100_000
pub type Count = Int where 1 <= it <= 1000
pub type Joules = Int where 0 <= it <= max_joules_per_hour

pub type Minutes = Int where 1 <= it <= 60
pub type Starts = Int where 1 <= it <= 60

const seconds_per_start = 3

pub data Appliance {
  name: Text,
  count: Count = 1,
  watts: Watts,
  schedule: Schedule,
  months: Months = every_month,
  minutes_per_hour: Minutes = 60,

  // What a motor draws as it starts, over and above `watts`.
  extra_start_watts: Watts? = none,
  starts_per_hour: Starts = 1,
}

pub fn Appliance.joules_in(self, month: Month, hour: Size) -> Int {
  claim result >= 0

  // It draws its watts for each second that it runs, and the extra for three seconds at each start.
  spec running_seconds = @minutes_per_hour * 60
  spec starting_seconds = @starts_per_hour * 3
  claim result
    == @number_on(month, hour) * @watts * running_seconds
      + @number_on(month, hour) * (@extra_start_watts else 0) * starting_seconds

  if not @is_on(month, hour) { return 0 }
  running = @watts * @minutes_per_hour * 60
  starting = (@extra_start_watts else 0) * @starts_per_hour * seconds_per_start
  @count * (running + starting)
}

// The inverter carries the full power, however few minutes it's drawn for.
pub fn Appliance.watts_in(self, month: Month, hour: Size) -> Int {
  claim result == @number_on(month, hour) * @watts

  if @is_on(month, hour) { @count * @watts } else { 0 }
}

// Only one of the row's motors starts at a time.
pub fn Appliance.extra_start_watts_in(self, month: Month, hour: Size) -> Int {
  claim result == min(@number_on(month, hour), 1) * (@extra_start_watts else 0)

  if @is_on(month, hour) { @extra_start_watts else 0 } else { 0 }
}

fn Appliance.is_on(self, month: Month, hour: Size) -> Bool {
  @months[Int(month)] and @schedule[hour % hours_per_week]
}

spec fn Appliance.number_on(self, month: Month, hour: Size) -> Int {
  if @months[Int(month)] and @schedule[hour % hours_per_week] { @count } else { 0 }
}

// The figures for each hour of the week.
pub data Demand {
  joules: [Joules; hours_per_week],
  running_watts: [Int; hours_per_week],

  // Motors are taken to start one at a time, while everything else in that hour is running.
  starting_watts: [Int; hours_per_week],
}

pub fn Demand.of(appliances: [Appliance], month: Month) -> Demand {
  require appliances.size <= max_appliances

  claim every hour in 0..hours_per_week {
    result.joules[hour] == appliances.sum(appliance => appliance.joules_in(month, hour))
  }

  claim every hour in 0..hours_per_week {
    result.running_watts[hour] == appliances.sum(appliance => appliance.watts_in(month, hour))
  }

  claim every hour in 0..hours_per_week {
    result.starting_watts[hour]
      == result.running_watts[hour] + hardest_start(appliances, month, hour)
  }

  var demand = Demand {
    joules: [0; hours_per_week],
    running_watts: [0; hours_per_week],
    starting_watts: [0; hours_per_week],
  }

  for hour in 0..hours_per_week {
    demand.joules[hour] = appliances.sum(appliance => appliance.joules_in(month, hour))
    demand.running_watts[hour] = appliances.sum(appliance => appliance.watts_in(month, hour))
    demand.starting_watts[hour] =
      demand.running_watts[hour] + hardest_start(appliances, month, hour)
  }

  demand
}

fn hardest_start(appliances: [Appliance], month: Month, hour: Size) -> Int {
  claim every appliance in appliances { appliance.extra_start_watts_in(month, hour) <= result }
  claim result == 0
    or appliances.any(appliance => appliance.extra_start_watts_in(month, hour) == result)

  var hardest = 0
  for appliance in appliances {
    hardest = max(hardest, appliance.extra_start_watts_in(month, hour))
  }

  hardest
}

pub spec fn Demand.is_at_most(self, other: Demand) -> Bool {
  every hour in 0..hours_per_week {
    @joules[hour] <= other.joules[hour]
      and @running_watts[hour] <= other.running_watts[hour]
      and @starting_watts[hour] <= other.starting_watts[hour]
  }
}

// The appliances are the same, but any of them may be used in more months.
pub spec fn has_more_months(fewer: [Appliance], more: [Appliance]) -> Bool {
  fewer.size == more.size and every at in 0..more.size {
    more[at] == Appliance { ..fewer[at], months: more[at].months } and every month in 0..12 {
      if fewer[at].months[month] { more[at].months[month] }
    }
  }
}
