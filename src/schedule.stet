// When a row counts, read from days such as "mon-fri", hours such as "18:00-22:00" and months such
// as "nov-feb".
import ./months { Month, Months, every_month }
import ./week { Day, hours_per_week }

// Whether the appliance is on in each hour of the week.
pub type Schedule = [Bool; hours_per_week]

pub table Problem | message: Str {
  bad_days        | "days: expected daily, or days such as mon-fri or sat sun"
  unclear_days    | "days: a range that ends on the day it starts is unclear, so write one day, such as mon, or daily for every day"
  bad_hours       | "hours: expected whole hours, such as 18:00-22:00, or 00:00-24:00 for all day"
  unclear_hours   | "hours: could be morning or evening, so use two digits on the 24-hour clock, such as 09:00-17:00"
  bad_months      | "months: expected months such as nov-feb or jun aug, or a blank for all year"
  unclear_months  | "months: a range that ends in the month it starts is unclear, so write one month, such as jul, or a blank for all year"
}

// Hours that pass midnight run on into the next day, and Sunday's run on into Monday.
pub fn parse(days: Str, hours: Str) -> Schedule {
  starting_days = parse_list(days.lower_ascii(), parse_days) else fail Problem.bad_days
  hours_after_midnight = parse_list(hours, parse_hours) else fail Problem.bad_hours

  var schedule: Schedule = [false; hours_per_week]
  for day in starting_days {
    for hour in hours_after_midnight { schedule[(day * 24 + hour) % hours_per_week] = true }
  }

  schedule
}

pub fn parse_months(text: Str) -> Months {
  if text.is_blank() { return every_month }
  listed = parse_list(text.lower_ascii(), parse_month_range) else fail Problem.bad_months

  var counted: Months = [false; 12]
  for month in listed { counted[month % 12] = true }
  counted
}

// Reads one or more ranges, with spaces between them.
fn parse_list<E>(text: Str, parse_range: fn(Str) -> (Int, Int)? fails E) -> Set<Int>? {
  var members = Set<Int>()
  for word in text.words() {
    (start, end) = try parse_range(word)
    for member in start..end { members.add(member) }
  }

  if members.is_empty() { none } else { members }
}

fn parse_days(word: Str) -> (Int, Int)? {
  if word == "daily" { return (0, 7) }
  parse_names(word, 7, :unclear_days, name => Int(try Day.from_name(name)))
}

fn parse_month_range(word: Str) -> (Int, Int)? {
  parse_names(word, 12, :unclear_months, name => Int(try Month.from_name(name)))
}

// The range leaves out its end, and goes on into a second cycle for fri-mon or nov-feb.
fn parse_names(
  word: Str,
  cycle: Int,
  unclear: Problem,
  position_of: fn(Str) -> Int?,
) -> (Int, Int)? {
  (first_name, last_name) = word.cut('-')
  first = try position_of(first_name)
  last = try position_of(last_name else first_name)

  // Whoever writes mon-mon may mean Monday alone, or every day.
  if last_name is not none and first == last { fail unclear }

  (first, if last < first { last + cycle + 1 } else { last + 1 })
}

// A range such as 06:00-06:00 is refused, since it could mean all day or never.
fn parse_hours(word: Str) -> (Int, Int)? {
  (start_text, some(end_text)) = word.cut('-') else return none
  start = try parse_hour(start_text)
  end = try parse_hour(end_text)

  // Whoever writes 9-5 or 6-10 may be thinking of a 12-hour clock.
  has_one_digit = [start_text, end_text].any(text => text.trim_suffix(":00").size == 1)
  if has_one_digit and 1 <= start <= 12 and 1 <= end <= 12 { fail Problem.unclear_hours }

  if start == end or start == 24 { return none }
  (start, if end < start { end + 24 } else { end })
}

fn parse_hour(text: Str) -> Int? {
  hour = try text.trim_suffix(":00").parse_digits(10)
  if hour <= 24 { Int(hour) } else { none }
}
