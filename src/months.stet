// The months of the year.

pub table Month | title: Str {
  jan           | "January"
  feb           | "February"
  mar           | "March"
  apr           | "April"
  may           | "May"
  jun           | "June"
  jul           | "July"
  aug           | "August"
  sep           | "September"
  oct           | "October"
  nov           | "November"
  dec           | "December"
}

// Whether a row counts in each month.
pub type Months = [Bool; 12]
pub const every_month: Months = [true; 12]
