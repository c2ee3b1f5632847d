fn hours_on(days: Str, hours: Str) -> List<Int> {
  var on = List<Int>()
  for hour, is_on in parse(days, hours) {
    if is_on { on.push(hour) }
  }

  on
}

test "days and hours" {
  expect hours_on("mon", "18:00-20:00") == [18, 19]
  expect hours_on("Tue-WED", "06-07 23-24") == [30, 47, 54, 71]
  expect hours_on("mon sun", "12:00-13:00") == [12, 156]
  expect hours_on("daily", "00:00-24:00").size == 168
}

test "ranges go on past midnight and the week's end" {
  expect hours_on("mon", "23:00-01:00") == [23, 24]
  expect hours_on("mon", "22:00-00:00") == [22, 23]
  expect hours_on("sun", "23:00-02:00") == [0, 1, 167]
  expect hours_on("sat-mon", "01:00-02:00") == [1, 121, 145]
}

type HourOfDay = Int where 0 <= it <= 23

test "any range is read as a clock and a calendar would count it" (
  first: Day,
  last: Day,
  start: HourOfDay,
  end: HourOfDay,
) {
  days = if first == last { "{first.name}" } else { "{first.name}-{last.name}" }
  hours = "{start.zero_pad(2)}:00-{end.zero_pad(2)}:00"
  if start == end {
    expect parse(days, hours) fails :bad_hours
    return
  }

  var expected = List<Int>(), day = Int(first)
  loop {
    var hour = day * 24 + start
    while hour % 24 != end {
      expected.push(hour % 168)
      hour += 1
    }

    if day == Int(last) { break }
    day = (day + 1) % 7
  }

  expect hours_on(days, hours) == expected.sorted()
}

fn spellings(hour: Int) -> List<Text> {
  ["{hour}", "{hour}:00", hour.zero_pad(2), "{hour.zero_pad(2)}:00"]
}

// How the hours are read, or why they aren't.
fn reading(hours: Str) -> Text { "{hours_on("mon", hours) catch e { return e.message }}" }

test "a range is refused just if it might be on a 12-hour clock, however it's written" {
  for start in 0..=24 {
    for end in 0..=24 {
      in_full = "{start.zero_pad(2)}:00-{end.zero_pad(2)}:00"
      for from in spellings(start) {
        for to in spellings(end) {
          // A 12-hour clock shows 1 to 12. Two digits for both are taken to mean the other clock.
          might_be = 1 <= start <= 12
            and 1 <= end <= 12
            and [from, to].any(hour => hour.cut(':').0.size == 1)
          for others in ["", "20-21 "] {
            if might_be {
              expect reading("{others}{from}-{to}").contains("24-hour")
            } else {
              expect reading("{others}{from}-{to}") == reading(others + in_full)
            }
          }
        }
      }
    }
  }
}

// The positions that a list of days or months covers, or none if it's refused.
fn covered(names: [Str], text: Str) -> List<Int>? {
  if names.size == 7 {
    return (hours_on(text, "00-01") catch _ { return none }).map(hour => hour / 24)
  }

  counted = parse_months(text) catch _ { return none }
  Month.all.map(month => Int(month)).filter(at => counted[at])
}

test "a range of days or months is refused just if its ends are the same, however it's written" {
  names = each(Day.all.map(day => day.name), Month.all.map(month => month.name))
  for first, from in names {
    for last, to in names {
      length = (last - first).floor_mod(names.size) + 1
      between = List.filled_by(length, step => (first + step) % names.size).sorted()
      expected = if first == last { none } else { some(between) }
      for text in [
        "{from}-{to}",
        "{from.upper_ascii()}-{to}",
        "{from} {from}-{to.upper_ascii()}",
        "{from}-{to} {to}",
      ] {
        expect (text, covered(names, text)) == (text, expected)
      }
    }

    expect covered(names, from) == [first]
  }
}

test "ranges that overlap count once" { expect hours_on("mon mon", "01-03 02-04") == [1, 2, 3] }

test "days that can't be read are refused as bad" {
  expect parse(
    each("", "monday", "mon-", "-fri", "mon-wed-fri", "mon,tue"),
    "01-02",
  ) fails :bad_days
}

test "hours that can't be read are refused as bad" {
  hours =
    each("", "18", "06-06", "24-0", "24-2", "18-25", "18:30-19:00", "-1-2", "6 - 8", "6pm-9pm")
  expect parse("daily", hours) fails :bad_hours
}

fn months_in(text: Str) -> Text {
  counted = parse_months(text)
  Month.all.filter(month => counted[Int(month)]).map(month => month.name).join(" ")
}

test months_in {
  "jan-mar"         => "jan feb mar"
  "nov-feb"         => "jan feb nov dec"
  "jun aug"         => "jun aug"
  "Dec  JUN-jul"    => "jun jul dec"
  "may"             => "may"
  "jan-mar feb feb" => "jan feb mar"
}

test "a blank, or a range that leaves out no month, is all year" {
  expect parse_months(each("", " ", "jan-dec", "jul-jun", "jan-jun jul-dec")) == every_month
}

test "anything else in place of months is refused" {
  text = each(
    "summer",
    "daily",
    "january",
    "1-3",
    "jan-",
    "-jan",
    "jan - mar",
    "jan,feb",
    "jan-feb-mar",
    "jan mon",
  )
  expect parse_months(text) fails Problem.bad_months
}

test "days, hours or months that could be read in two ways are refused as unclear" {
  expect parse(each("mon-mon", "tue Sun-sun"), "01-02") fails :unclear_days
  expect parse("daily", each("9-5", "6-6", "20-21 6:00-10:00")) fails :unclear_hours
  expect parse_months(each("jul-jul", "mar Dec-dec")) fails :unclear_months
}
