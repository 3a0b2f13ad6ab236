// A unit's call sheet, and the CSV that a sheet builder prints.
import zone { Zone }
import ./names { Name }
import ./rows { Headings, Refusal, Row, read_rows }

// One person's stretch of work. They wrap somewhere else than they start if the unit moves.
// `is_actual` means that a real wrap has replaced the sheet's.
pub data Call {
  crew: Name,
  start: Moment,
  location: Name,
  wrap: Moment,
  wrap_location: Name,
  is_actual: Bool = false,
} where start < wrap

// The CSV is what's kept from night to night.
pub type Sheet {
  pub readonly built_at: Moment,
  pub readonly csv: Text,
  pub readonly calls: List<Call>,
}

fn read_call(row: Row, time_zone: Zone) -> Call {
  crew = row.name("crew")
  location = row.name("location")
  start = row.call_time("call", time_zone)
  wrap = row.wrap_time("wrap", time_zone)
  if wrap <= start { fail Refusal { problem: "wrap isn't after call" } }

  wrap_location = Name.parse(row.cell("wrap_location")) else location
  Call { crew, start, location, wrap, wrap_location }
}

// One bad row spoils the sheet, since leaving it out would drop somebody's call.
pub fn Sheet.parse(
  text: Str,
  built_at: Moment,
  time_zone: Zone,
  headings: Headings = :loose,
) -> Sheet {
  claim if succeeds { result.csv == text and result.built_at == built_at }

  calls = read_rows(
    text,
    ["crew", "location", "call", "wrap"],
    ["wrap_location"],
    row => read_call(row, time_zone),
    headings,
  )
  Sheet { built_at, csv: text, calls }
}
