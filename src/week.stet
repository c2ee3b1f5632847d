// The repeating week, whose hours are counted from midnight at the start of Monday.

pub const hours_per_week = 168

pub table Day | title: Str {
  mon         | "Monday"
  tue         | "Tuesday"
  wed         | "Wednesday"
  thu         | "Thursday"
  fri         | "Friday"
  sat         | "Saturday"
  sun         | "Sunday"
}

// Names an hour of this week or a later one, as in "Tuesday 07:00".
pub fn hour_name(hour: Size) -> Text {
  "{Day.all[hour / 24 % 7].title} {(hour % 24).zero_pad(2)}:00"
}

expect hour_name(31) == "Tuesday 07:00"
expect hour_name(167) == "Sunday 23:00"
expect hour_name(168) == "Monday 00:00"
