// Energy is counted in joules, but batteries and the report use watt-hours.

pub const joules_per_wh = 3600

// Rounds up, so that a battery of the size that's shown is always enough.
pub fn watt_hours(joules: Int) -> Int {
  claim (result - 1) * 3600 < joules <= result * 3600

  joules.ceil_div(joules_per_wh)
}

test watt_hours {
  0    => 0
  1    => 1
  3600 => 1
  3601 => 2
}
