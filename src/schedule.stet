// When an appliance runs, read from days such as "mon-fri" and hours such as "18:00-22:00".
import ./week { Day, hours_per_week }

// Whether the appliance is on in each hour of the week.
pub type Schedule = [Bool; hours_per_week]

pub table Problem | message: Str {
  bad_days        | "days: expected daily, or days such as mon-fri or sat sun"
  bad_hours       | "hours: expected whole hours, such as 18:00-22:00, or 00:00-24:00 for all day"
  unclear_hours   | "hours: could be morning or evening, so use two digits on the 24-hour clock, such as 09:00-17:00"
}

// Hours that pass midnight run on into the next day, and Sunday's run on into Monday.
pub fn parse(days: Str, hours: Str) -> Schedule {
  starting_days = parse_list(days.lower_ascii(), parse_days) else fail Problem.bad_days
  hours_after_midnight = parse_list(hours, parse_hours) else fail Problem.bad_hours

  var schedule: Schedule = [false; hours_per_week]
  for day in starting_days {
    for hour in hours_after_midnight { schedule[(day * 24 + hour) % hours_per_week] = true }
  }

  schedule
}

// Reads one or more ranges, with spaces between them.
fn parse_list<E>(text: Str, parse_range: fn(Str) -> (Int, Int)? fails E) -> Set<Int>? {
  var members = Set<Int>()
  for word in text.words() {
    (start, end) = try parse_range(word)
    for member in start..end { members.add(member) }
  }

  if members.is_empty() { none } else { members }
}

// The range leaves out its end, and goes on into a second week for days such as fri-mon.
fn parse_days(word: Str) -> (Int, Int)? {
  if word == "daily" { return (0, 7) }
  (first_name, last_name) = word.cut('-')
  first = Int(try Day.from_name(first_name))
  last = Int(try Day.from_name(last_name else first_name))
  (first, if last < first { last + 8 } else { last + 1 })
}

// A range such as 06:00-06:00 is refused, since it could mean all day or never.
fn parse_hours(word: Str) -> (Int, Int)? {
  (start_text, some(end_text)) = word.cut('-') else return none
  start = try parse_hour(start_text)
  end = try parse_hour(end_text)

  // Whoever writes 9-5 or 6-10 may be thinking of a 12-hour clock.
  has_one_digit = [start_text, end_text].any(text => text.trim_suffix(":00").size == 1)
  if has_one_digit and 1 <= start <= 12 and 1 <= end <= 12 { fail Problem.unclear_hours }

  if start == end or start == 24 { return none }
  (start, if end < start { end + 24 } else { end })
}

fn parse_hour(text: Str) -> Int? {
  hour = try text.trim_suffix(":00").parse_digits(10)
  if hour <= 24 { Int(hour) } else { none }
}
