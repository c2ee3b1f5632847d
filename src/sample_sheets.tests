// The text of the three sheets, for any test that needs one.

pub const example_households: Str = embed "../example/households.csv"
pub const example_kits: Str = embed "../example/kits.csv"
pub const example_sunshine: Str = embed "../example/sunshine.csv"
pub const seasons_sunshine: Str = embed "../example/seasons-sunshine.csv"

// Each of these puts the rows under the example's headings, followed by any more that are given.
pub fn households_sheet(rows: Str, more_headings: [Str] = []) -> Text {
  sheet_like(example_households, rows, more_headings)
}

pub fn kits_sheet(rows: Str, more_headings: [Str] = []) -> Text {
  sheet_like(example_kits, rows, more_headings)
}

pub fn sunshine_sheet(rows: Str, more_headings: [Str] = []) -> Text {
  sheet_like(example_sunshine, rows, more_headings)
}

fn sheet_like(example: Str, rows: Str, more_headings: [Str]) -> Text {
  "{example.lines()[0]}{more_headings.map(heading => ",{heading}").join("")}\n{rows}"
}

// Adds a column that has the same cell on every row.
pub fn add_column(sheet: Str, heading: Str, cell: Str = "") -> Text {
  lines = sheet.lines()
  "{lines[0]},{heading}\n" + lines[1..].map(row => "{row},{cell}\n").join("")
}
