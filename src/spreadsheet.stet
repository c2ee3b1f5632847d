// Reads any of the CSV sheets: matches its headings to a record's fields, and decodes its rows.
import csv
import unicode
import ./names

// Why a sheet is refused, in words for the user.
pub data Invalid { message: Text }

pub fn on_line(line: Int, message: Str) -> Invalid { Invalid { message: "line {line}: {message}" } }

// A sheet whose headings have been matched to the fields of Row.
pub type Sheet<Row: csv.Csv + Owned> {
  reader: csv.Reader,
  optional_columns: [Str],
  pub readonly ignored_headings: List<Text>,
}

// Every column but the optional ones has to be there even if it's blank, or a misspelled heading
// could hide the motors.
pub fn open<Row: csv.Csv + Owned>(text: Str, optional_columns: [Str]) -> Sheet<Row> {
  columns = csv.column_names<Row>()
  var reader = csv.named_reader(text, ',') catch e { fail malformed(e) }
  ignored_headings = headings_outside(columns, reader.names)
  reader.rename_columns(heading => names.key(heading)) catch e { fail malformed(e) }
  for column in columns {
    if not reader.names.has(column) and not optional_columns.has(column) {
      fail Invalid { message: "there's no column named {column}" }
    }
  }

  Sheet { reader, optional_columns, ignored_headings }
}

// The headings that name none of these columns, as they were typed. Blank ones are left out.
fn headings_outside(columns: [Text], headings: [Text]) -> List<Text> {
  headings
    .filter(heading => not names.key(heading).is_empty() and not columns.has(names.key(heading)))
    .map(heading => Text(unicode.trim(heading)))
}

// `handle` is given each row that isn't blank, and the line that it starts on. If it fails, that
// line is added to its message.
pub fn Sheet.for_each_row(edit self, handle: fn(Row, Size) fails Invalid) {
  options = csv.RecordOptions { allow_missing: @optional_columns, trim_cells: true }
  while @reader.next() catch e { fail malformed(e) } {
    if @reader.row.all(cell => cell.is_blank()) { continue }
    row = @reader.decode<Row>(options) catch e { fail on_line(e.line, "{e.column}: {e.message}") }
    handle(row, @reader.line) catch e { fail on_line(@reader.line, e.message) }
  }
}

fn malformed(error: csv.ParseError) -> Invalid { on_line(error.line, "{error.kind.message()}") }
