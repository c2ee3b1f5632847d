// When a row counts, read from days such as "mon-fri", hours such as "18:00-22:00" and months such
// as "nov-feb".
import ./months { Month, Months, every_month }
import ./week { Day, hours_per_week }

// Whether the appliance is on in each hour of the week.
pub type Schedule = [Bool; hours_per_week]

// A bad cell can't be read at all. An unclear one could be read in two ways.
pub table Problem | message: Str {
  bad_days        | "days: expected daily, or days such as mon-fri or sat sun"
  unclear_days    | "days: a range that ends on the day it starts is unclear, so write one day, such as mon, or daily for every day"
  bad_hours       | "hours: expected whole hours, such as 18:00-22:00, or 00:00-24:00 for all day"
  unclear_hours   | "hours: could be morning or evening, so use two digits on the 24-hour clock, such as 09:00-17:00"
  bad_months      | "months: expected months such as nov-feb or jun aug, or a blank for all year"
  unclear_months  | "months: a range that ends in the month it starts is unclear, so write one month, such as jul, or a blank for all year"
}

// Hours that pass midnight run on into the next day, and Sunday's run on into Monday.
pub fn parse(days: Str, hours: Str) -> Schedule {
  starting_days = parse_days(days)
  hours_after_midnight = parse_hours(hours)

  var schedule: Schedule = [false; hours_per_week]
  for day in starting_days {
    for hour in hours_after_midnight { schedule[(day * 24 + hour) % hours_per_week] = true }
  }

  schedule
}

fn parse_days(cell: Str) -> Set<Int> {
  if cell.is_blank() { fail Problem.bad_days }
  covered_by(cell.lower_ascii(), day_range)
}

fn parse_hours(cell: Str) -> Set<Int> {
  if cell.is_blank() { fail Problem.bad_hours }
  covered_by(cell, hour_range)
}

pub fn parse_months(cell: Str) -> Months {
  if cell.is_blank() { return every_month }

  var counted: Months = [false; 12]
  for month in covered_by(cell.lower_ascii(), month_range) { counted[month % 12] = true }
  counted
}

// Each word of a cell is a range, which leaves out its end.
fn covered_by(cell: Str, range_of: fn(Str) -> (Int, Int) fails Problem) -> Set<Int> {
  var members = Set<Int>()
  for word in cell.words() {
    (start, end) = range_of(word)
    for member in start..end { members.add(member) }
  }

  members
}

fn day_range(word: Str) -> (Int, Int) {
  if word == "daily" { return (0, 7) }
  range_in_cycle(word, 7, :unclear_days, day_number)
}

fn month_range(word: Str) -> (Int, Int) { range_in_cycle(word, 12, :unclear_months, month_number) }

fn day_number(name: Str) -> Int { Int(Day.from_name(name) else fail Problem.bad_days) }
fn month_number(name: Str) -> Int { Int(Month.from_name(name) else fail Problem.bad_months) }

// The range goes on into a second cycle for fri-mon or nov-feb.
fn range_in_cycle(
  word: Str,
  cycle: Int,
  unclear: Problem,
  number_of: fn(Str) -> Int fails Problem,
) -> (Int, Int) {
  (first_name, last_name) = word.cut('-')
  first = number_of(first_name)
  last = number_of(last_name else first_name)

  // Whoever writes mon-mon may mean Monday alone, or every day.
  if last_name is not none and first == last { fail unclear }

  (first, if last < first { last + cycle + 1 } else { last + 1 })
}

fn hour_range(word: Str) -> (Int, Int) {
  (start_text, some(end_text)) = word.cut('-') else fail Problem.bad_hours
  start = hour_number(start_text)
  end = hour_number(end_text)

  // Whoever writes 9-5 or 6-10 may be thinking of a 12-hour clock.
  has_one_digit = [start_text, end_text].any(text => text.trim_suffix(":00").size == 1)
  if has_one_digit and 1 <= start <= 12 and 1 <= end <= 12 { fail Problem.unclear_hours }

  // 06:00-06:00 could mean all day or never. It counts as bad, since that message shows how to
  // write all day.
  if start == end or start == 24 { fail Problem.bad_hours }
  (start, if end < start { end + 24 } else { end })
}

fn hour_number(text: Str) -> Int {
  hour = text.trim_suffix(":00").parse_digits(10) else fail Problem.bad_hours
  if hour > 24 { fail Problem.bad_hours }
  Int(hour)
}
