// What panels make in each hour of a week that has one spell of dull days.
import ./week { Day, hours_per_week }

// The watt-hours that each kilowatt of panel makes in an hour. Full sun gives about 1,000.
pub type Yield = Int where 0 <= it <= 2000
pub type DullDays = Int where 0 <= it <= 7
pub type PanelWatts = Int where 1 <= it <= 1_000_000_000

// The yields are by hour of the day.
pub data Sunshine { clear: [Yield; 24], dull: [Yield; 24], dull_days: DullDays }

// Part of a joule is rounded down, so that panels are never credited with more than they make.
pub fn Sunshine.joules_in(self, panel_watts: PanelWatts, first_dull: Day, hour: Size) -> Int {
  spec millijoules = panel_watts * @yield_in(first_dull, hour) * 3600
  claim result * 1000 <= millijoules < (result + 1) * 1000

  is_dull = (hour / 24 - Int(first_dull)).floor_mod(7) < @dull_days
  hour_yield = if is_dull { @dull[hour % 24] } else { @clear[hour % 24] }
  panel_watts * hour_yield * 3600 / 1000
}

// The least that the panels give in this hour, whichever days are dull, rounded down to the watt.
pub fn Sunshine.least_watts_in(self, panel_watts: PanelWatts, hour: Size) -> Int {
  claim every day: Day { result * 1000 <= panel_watts * @yield_in(day, hour) }
  claim any day: Day { panel_watts * @yield_in(day, hour) < (result + 1) * 1000 }

  panel_watts * @weakest_yield(hour) / 1000
}

// The fewest watts of panel that give this load in this hour, whichever days are dull. It's none if
// the hour may have no sun.
pub fn Sunshine.panels_to_give(self, load_watts: Int, hour: Size) -> Int? {
  claim every panel_watts: PanelWatts {
    is_enough(panel_watts, result) == (load_watts <= @least_watts_in(panel_watts, hour))
  }

  if load_watts <= 0 { return 0 }
  weakest = @weakest_yield(hour)
  if weakest == 0 { none } else { (load_watts * 1000).ceil_div(weakest) }
}

pub fn is_enough(panel_watts: PanelWatts, needed: Int?) -> Bool {
  needed is some(watts) and watts <= panel_watts
}

fn Sunshine.weakest_yield(self, hour: Size) -> Yield {
  (clear, dull) = (@clear[hour % 24], @dull[hour % 24])
  match @dull_days {
    0 => clear
    7 => dull
    else => min(clear, dull)
  }
}

// A spell that passes the week's end goes on from Monday.
pub spec fn Sunshine.yield_in(self, first_dull: Day, hour: Size) -> Int {
  today = hour / 24 % 7
  spell_end = Int(first_dull) + @dull_days
  is_dull = Int(first_dull) <= today < spell_end or today + 7 < spell_end
  if is_dull { @dull[hour % 24] } else { @clear[hour % 24] }
}

// The watt-hours that a kilowatt of panel makes in a week, whichever days are dull.
pub fn Sunshine.weekly_yield(self) -> Int {
  @clear.sum() * (7 - @dull_days) + @dull.sum() * @dull_days
}

test "a dull spell goes on past the week's end" {
  sunshine = Sunshine { clear: [500; 24], dull: [100; 24], dull_days: 3 }
  noons = Day.all.map(day => sunshine.joules_in(10, :sat, Int(day) * 24 + 12) / 3600)
  expect noons == [1, 5, 5, 5, 5, 1, 1]
}

test "part of a joule isn't credited to the panels" {
  // One watt of panel makes 3.6 J in a dull hour, and 3,596.4 J in a clear one.
  sunshine = Sunshine { clear: [999; 24], dull: [1; 24], dull_days: 1 }
  expect sunshine.joules_in(1, :mon, 0) == 3 and sunshine.joules_in(1, :tue, 0) == 3596
}

test "the least that panels give is under the weaker sky that the week has" {
  (dull_days, watts) = each((0, [49, 9]), (1, [9, 9]), (6, [9, 9]), (7, [9, 49]))
  var sunshine = Sunshine { clear: [499; 24], dull: [99; 24], dull_days }
  (sunshine.clear[1], sunshine.dull[1]) = (99, 499)
  expect [sunshine.least_watts_in(100, 24), sunshine.least_watts_in(100, 25)] == watts
}

test "the panels that give a load are rounded up, and none do without sun" {
  var sunshine = Sunshine { clear: [500; 24], dull: [230; 24], dull_days: 2 }
  sunshine.dull[0] = 0
  expect [184, 185].map(load => sunshine.panels_to_give(load, 12)) == [some(800), some(805)]
  expect [0, 1].map(load => sunshine.panels_to_give(load, 24)) == [some(0), none]
}

test "a week's hours add up to its yield" (sunshine: Sunshine, first_dull: Day) {
  hours = List.filled_by(hours_per_week, hour => sunshine.joules_in(1000, first_dull, hour))
  expect hours.sum() == sunshine.weekly_yield() * 3600
}
