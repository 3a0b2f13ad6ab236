// Reads the CSV of a sheet or a schedule, and says which line is at fault.
import csv
import zone { Zone }
import ./clock_times
import ./names { Name }

// Why a sheet, or the schedule that it's built from, can't be used.
pub data Unreadable { reason: Text }

// The current row of a CSV file with named columns. `typed_headings` are as the file has them.
pub data Row { reader: read csv.Reader, typed_headings: [Text] }

// What's wrong with one row.
pub data Refusal { problem: Text }

pub fn is_blank(cell: Str) -> Bool { Name.parse(cell) is none }

// A column that the file doesn't have is blank.
pub fn Row.cell(self, column: Str) -> Str { (@reader.get(column) else "").trim() }

pub fn Row.has(self, column: Str) -> Bool { @reader.names.has(column) }

// Returns the heading, as it's typed, of the first value that's in none of these columns.
pub fn Row.heading_outside(self, columns: [Str]) -> Str? {
  for at, cell in @reader.row {
    if not columns.has(@reader.names[at]) and not is_blank(cell) { return @typed_headings[at] }
  }

  none
}

pub fn Row.name(self, column: Str) -> Name {
  Name.parse(@cell(column)) else fail Refusal { problem: "{column} is blank" }
}

pub fn Row.local_time(self, column: Str) -> zone.LocalTime {
  clock_times.parse(@cell(column))
    else fail Refusal { problem: "{column} isn't like 2027-01-08 06:30" }
}

fn Row.instants(self, column: Str, time_zone: Zone) -> (Moment, Moment) {
  clock_times.instants(@local_time(column), time_zone)
    else fail Refusal { problem: "{column} is at a time that the clocks skip" }
}

// A time that the clocks show twice is read in the way that leaves less rest.
pub fn Row.call_time(self, column: Str, time_zone: Zone) -> Moment {
  @instants(column, time_zone).0
}

pub fn Row.wrap_time(self, column: Str, time_zone: Zone) -> Moment {
  @instants(column, time_zone).1
}

// Earlier versions matched headings exactly, apart from case and the spaces around them.
pub type Headings = loose | exact

// Case, spaces, hyphens and underscores don't count in a heading.
fn heading_key(heading: Str) -> Text? {
  Name.parse(heading).map(name => name.key.replace(" ", "").replace("-", "").replace("_", ""))
}

// Other columns keep their headings, so that two of them aren't refused for being alike.
fn column_under(heading: Str, used: [Str]) -> Text {
  key = heading_key(heading)
  if used.first_where(column => heading_key(column) == key) is some(column) { return column }
  heading.trim().lower_ascii()
}

// Converts each row, after checking that the header has the required columns, and no column twice.
pub fn read_rows<T: Owned>(
  text: Str,
  required: [Str],
  optional: [Str],
  convert: fn(Row) -> T fails Refusal,
  headings: Headings = :loose,
) -> List<T> {
  var reader = csv.named_reader(text, ',') catch e { fail Unreadable { reason: "{e}" } }
  typed_headings = copy reader.names
  loosely_matched = if headings is :loose { required + optional } else { [] }
  reader.rename_columns(heading => column_under(heading, loosely_matched)) catch e {
    fail Unreadable { reason: "{e}" }
  }

  for column in required {
    if not reader.names.has(column) { fail Unreadable { reason: "there's no {column} column" } }
  }

  var converted = List<T>()
  while (reader.next() catch e { fail Unreadable { reason: "{e}" } }) {
    converted.push(convert(Row { reader, typed_headings }) catch e {
      fail Unreadable { reason: "line {reader.line}: {e.problem}" }
    })
  }

  converted
}

// Empties the lines of each row whose cells are all blank, however many it has. `read_rows` then
// skips them, and the other rows keep their line numbers.
pub fn without_blank_rows(text: Str) -> Text {
  var lines = text.split('\n').list(), reader = csv.reader(text, ',')
  while (reader.next() catch e { fail Unreadable { reason: "{e}" } }) {
    if reader.row.all(cell => is_blank(cell)) {
      line_breaks = reader.row.sum(cell => cell.count("\n"))
      for line in reader.line..=reader.line + line_breaks { lines[line - 1] = "" }
    }
  }

  lines.join("\n")
}
