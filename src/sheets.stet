// A unit's call sheet, and the CSV that a sheet builder prints.
import csv
import zone { Zone }
import ./clock_times
import ./names { Name }

// One person's stretch of work. They wrap somewhere else than they start if the unit moves.
pub data Call { crew: Name, start: Moment, location: Name, wrap: Moment, wrap_location: Name }
  where start < wrap

// The CSV is what's kept from night to night.
pub type Sheet {
  pub readonly built_at: Moment,
  pub readonly csv: Text,
  pub readonly calls: List<Call>,
}

// Why a sheet, or the schedule that it's built from, can't be used.
pub data Unreadable { reason: Text }

// The current row of a CSV file with named columns.
pub data Row { reader: read csv.Reader }

pub fn Row.refuse(self, problem: Str) -> Unreadable {
  Unreadable { reason: "line {@reader.line}: {problem}" }
}

// A column that the file doesn't have is blank.
pub fn Row.cell(self, column: Str) -> Str { (@reader.get(column) else "").trim() }

pub fn Row.name(self, column: Str) -> Name {
  Name.parse(@cell(column)) else fail @refuse("{column} is blank")
}

pub fn Row.local_time(self, column: Str) -> zone.LocalTime {
  clock_times.parse(@cell(column)) else fail @refuse("{column} isn't like 2027-01-08 06:30")
}

// Converts each row, after checking that the header has the required columns.
pub fn read_rows<T: Owned>(
  text: Str,
  required: [Str],
  convert: fn(Row) -> T fails Unreadable,
) -> List<T> {
  var reader = csv.named_reader(text, ',') catch e { fail Unreadable { reason: "{e}" } }
  reader.rename_columns(name => name.trim().lower_ascii()) catch e {
    fail Unreadable { reason: "{e}" }
  }

  for column in required {
    if not reader.names.has(column) { fail Unreadable { reason: "there's no {column} column" } }
  }

  var converted = List<T>()
  while (reader.next() catch e { fail Unreadable { reason: "{e}" } }) {
    converted.push(convert(Row { reader }))
  }

  converted
}

fn Row.instants(self, column: Str, time_zone: Zone) -> (Moment, Moment) {
  clock_times.instants(@local_time(column), time_zone)
    else fail @refuse("{column} is at a time that the clocks skip")
}

fn Row.call(self, time_zone: Zone) -> Call {
  crew = @name("crew")
  location = @name("location")

  // A time that the clocks show twice is read in the way that leaves less rest.
  (start, _) = @instants("call", time_zone)
  (_, wrap) = @instants("wrap", time_zone)
  if wrap <= start { fail @refuse("wrap isn't after call") }

  wrap_location = Name.parse(@cell("wrap_location")) else location
  Call { crew, start, location, wrap, wrap_location }
}

// One bad row spoils the sheet, since leaving it out would drop somebody's call.
pub fn Sheet.parse(text: Str, built_at: Moment, time_zone: Zone) -> Sheet {
  calls = read_rows(text, ["crew", "location", "call", "wrap"], row => row.call(time_zone))
  Sheet { built_at, csv: text, calls }
}
