// The months of the year, and values that depend on them.

pub table Month | title: Str {
  jan           | "January"
  feb           | "February"
  mar           | "March"
  apr           | "April"
  may           | "May"
  jun           | "June"
  jul           | "July"
  aug           | "August"
  sep           | "September"
  oct           | "October"
  nov           | "November"
  dec           | "December"
}

// Whether a row counts in each month.
pub type Months = [Bool; 12]
pub const every_month: Months = [true; 12]

pub fn Month.next(self) -> Month {
  claim if self == :dec { result == :jan } else { Int(result) == Int(self) + 1 }

  Month.all[(Int(self) + 1) % 12]
}

// A value for each month. One that holds all year is kept once, so it's only worked on once.
pub type ByMonth<T> = all_year(T) | monthly(Twelve<T>)
pub type Twelve<T> = List<T> where it.size == 12

pub fn ByMonth.in_month(self, month: Month) -> read T {
  match self {
    :all_year(value) => value
    :monthly(values) => values[Int(month)]
  }
}

pub fn ByMonth.map<T, R>(self, convert: fn(T) -> R) -> ByMonth<R> {
  match self {
    :all_year(value) => :all_year(convert(value))
    :monthly(values) => :monthly(values.map(convert))
  }
}

// A month's own repeating week, or its turn into the next month at an hour that's a midnight.
pub type When = during(Month) | turning(from: Month, midnight: Size)

// The month in which the time begins.
pub fn When.month(self) -> Month {
  match self {
    :during(month) | :turning(month, _) => month
  }
}

pub fn When.month_at(self, hour: Size) -> Month {
  claim result == match self {
    :during(month) => month
    :turning(month, midnight) => if hour < midnight { month } else { month.next() }
  }

  if self is :turning(month, midnight) and hour >= midnight { month.next() } else { @month() }
}

pub spec fn When.is_turn_from(self, month: Month) -> Bool {
  self is :turning(from, _) and from == month
}

pub fn When.title(self) -> Text {
  match self {
    :during(month) => month.title
    :turning(month, _) => "{month.title} into {month.next().title}"
  }
}

pub data Dated<T> { when: When, value: T }
