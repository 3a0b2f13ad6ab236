// Times as a production office writes them, and the instants that they stand for. Rest is measured
// between instants, so a night on which the clocks go forward is an hour shorter.
import time
import zone { LocalTime, Zone }

// Reads a time such as "2027-01-08 06:30".
pub fn parse(text: Str) -> LocalTime? {
  (date, some(clock)) = text.cut(' ') else return none
  if clock.size != "06:30".size { return none }
  LocalTime { date: try time.Date.parse(date), time: try time.TimeOfDay.parse(clock) }
}

pub fn written(local: LocalTime) -> Text {
  "{local.date} {local.time.hour.zero_pad(2)}:{local.time.minute.zero_pad(2)}"
}

// Returns the first and the last instant at which the clocks show this time, which differ only when
// the clocks go back. Returns none if they skip it.
pub fn instants(local: LocalTime, time_zone: Zone) -> (Moment, Moment)? {
  match time_zone.to_moment(local) {
    :unique(only) => (only, only)
    :ambiguous(first, last) => (first, last)
    :skipped(_, _) => none
  }
}

// Returns the first time that, typed as a call, is at `due` or later. A call at a time that the
// clocks show twice is read as the earlier, so once they've gone back it has to wait until the
// repeat is over. Returns none if that's after the year 9999.
pub fn first_call_from(due: Moment, time_zone: Zone) -> LocalTime? {
  claim if result is some(local) {
    instants(local, time_zone) is some((start, _)) and start >= due
  }

  // A call is typed to the minute, so the search starts on one. `due` may lie between two, since
  // some zones once had an offset with seconds in it, as London did until 1847.
  shown = time_zone.to_local(due)
  past_the_minute = 1ms * (shown.time.ms_since_midnight() % 1m.ms())
  var local = try shown.plus(0s - past_the_minute)
  while not (instants(local, time_zone) is some((start, _)) and start >= due) {
    local = try local.plus(1m)
  }

  local
}

expect parse("2027-01-08 06:30").map(local => written(local)) == "2027-01-08 06:30"

test "anything but a whole date and a time to the minute is refused" {
  text = each(
    "",
    "06:30",
    "2027-01-08",
    "27-01-08 06:30",
    "2027-02-30 06:30",
    "2027-01-08 24:00",
    "2027-01-08 06:3",
    "2027-01-08 06:30:15",
  )
  expect parse(text) is none
}
