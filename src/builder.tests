import zone { Zone }
import ./names { named }
import ./rows { Unreadable }
import ./sheets { Call, Sheet }
import ./travel { Travel }
import ./turnarounds { Booking, RestRules, Turnaround }

const header = "day,scene,location,start,end,crew\n"

test "a day's call runs from the first scene to the end of the last, and a clash gets its own" {
  scenes = """
    15,9,Studio,2027-01-09 14:00,2027-01-09 15:00,Ann
    14,7,"Quarry, top",2027-01-08 22:00,2027-01-09 02:00,"ann; Bo Cho;"
    14,3,Studio,2027-01-08 16:00,2027-01-08 19:00,Ann
    14,8,Barn,2027-01-08 23:00,2027-01-08 23:30,Ann
    14,6,"Quarry, top",2027-01-08 23:30,2027-01-08 23:45,Ann
    """
  expect build_sheet("{header}{scenes}").lines() == [
    "crew,location,call,wrap,wrap_location",
    `Ann,Studio,2027-01-08 16:00,2027-01-09 02:00,"Quarry, top"`,
    "Ann,Barn,2027-01-08 23:00,2027-01-08 23:30,Barn",
    `Bo Cho,"Quarry, top",2027-01-08 22:00,2027-01-09 02:00,"Quarry, top"`,
    "Ann,Studio,2027-01-09 14:00,2027-01-09 15:00,Studio",
  ]
}

expect build_sheet(header) == "crew,location,call,wrap,wrap_location\n"
expect build_sheet("") fails Unreadable { reason: "there's no day column" }

expect build_sheet("{header}14,3,Studio,2027-01-08 22:00,2027-01-08 02:00,Ann") fails Unreadable {
  reason: "line 2: end isn't after start",
}

expect build_sheet("{header}14,3,Studio,2027-01-08 08:00,2027-01-08 09:00, ; ") fails Unreadable {
  reason: "line 2: crew is blank",
}

fn calls_for(scenes: Str) -> List<Call> {
  Sheet.parse(build_sheet("{header}{scenes}"), Moment.epoch(), Zone.new_utc()).calls
}

// The minimum rest is 11 hours, and the quarry is 45 minutes from the studio.
fn short_turnarounds(calls: [Call]) -> List<Turnaround> {
  var travel = Travel.new()
  expect travel.add(named("Studio"), named("Quarry"), 45)
  bookings = calls.map(call => Booking { unit: "Main", is_stale: false, position: 0, call })
  turnarounds.check(bookings, RestRules { minimum_rest: 660, travel })
    .filter(turnaround => turnaround.verdict == :short)
}

test "someone who's in two places at once is flagged, and so is the night after the farther one" {
  (one, other) = each(("Studio", "Quarry"), ("Quarry", "Studio"))
  calls = calls_for("""
    13,1,{one},2027-01-07 08:00,2027-01-07 20:00,Ann
    13,2,{other},2027-01-07 08:00,2027-01-07 20:00,Ann
    14,3,Studio,2027-01-08 07:00,2027-01-08 18:00,Ann
    """)
  expect short_turnarounds(calls).map(it => it.rest) == [0s - 12h - 45m, 10h + 15m]
}

type Person = ann | bo
type Place = studio | quarry
type Day = first | second
type Hour = Int where 0 <= it <= 12
type Length = Int where 1 <= it <= 8
data Planned { day: Day, place: Place, start: Hour, length: Length, who: Person }

fn Planned.end(self) -> Int { @start + @length }

fn Planned.row(self) -> Text {
  times = "1970-01-01 {@start.zero_pad(2)}:00,1970-01-01 {@end().zero_pad(2)}:00"
  "{@day.name},1,{@place.name},{times},{@who.name}\n"
}

fn at_hour(hour: Int) -> Moment { Moment.epoch() + 1h * hour }

fn are_in_two_places(scenes: [Planned]) -> Bool {
  scenes.any(
    one => scenes.any(other => one.place != other.place and one.start <= other.start < one.end())
  )
}

test "a sheet hides nothing in its schedule, and makes nothing up" (schedule: List<Planned>) {
  all_calls = calls_for(schedule.map(scene => scene.row()).join(""))
  for who in Person.all {
    scenes = schedule.filter(scene => scene.who == who)
    calls = all_calls.filter(call => call.crew.typed == who.name)

    // They're on call for every scene, and each call starts and wraps with a scene.
    for scene in scenes {
      expect calls.any(
        call => call.start <= at_hour(scene.start) and at_hour(scene.end()) <= call.wrap
      )
    }

    starts = scenes.map(scene => (at_hour(scene.start), named(scene.place.name)))
    ends = scenes.map(scene => (at_hour(scene.end()), named(scene.place.name)))
    wraps = calls.map(call => (call.wrap, call.wrap_location))
    expect calls.all(call => starts.has((call.start, call.location)))
    expect wraps.all(wrap => ends.has(wrap))

    // Their next turnaround may run from any place where they finish last.
    latest = ends.map(end => end.0).max()
    expect ends.all(end => end.0 != latest or wraps.has(end))

    if are_in_two_places(scenes) {
      expect short_turnarounds(calls).any(it => it.next.call.start < it.last.call.wrap)
    } else {
      expect calls.size == Day.all.count(day => scenes.any(scene => scene.day == day))
    }
  }
}

const long_day = "13,1,Studio,2027-01-07 08:00,2027-01-07 23:00"

test "crew on separate lines are separate people, so a short night is flagged" {
  calls = calls_for("""
    {long_day},"Ann Lee\nBo Okafor;\r\nCy Marsh"
    14,2,Quarry,2027-01-08 06:00,2027-01-08 12:00,Ann Lee
    """)
  expect calls.map(call => call.crew.typed) == ["Ann Lee", "Bo Okafor", "Cy Marsh", "Ann Lee"]
  expect short_turnarounds(calls).map(it => it.rest) == [6h + 15m]
}

expect build_sheet("{header}{long_day},\"Ann Lee, Bo Okafor\"") fails Unreadable {
  reason: "line 2: crew has a comma: use a semicolon between names",
}

// What may be typed after a name in a crew cell. Word and Excel have line breaks of their own.
table Gap             | text: Str {
  semicolon           | ";"
  spaced_semicolon    | " ; "
  line_feed           | "\n"
  return_and_feed     | "\r\n"
  carriage_return     | "\r"
  semicolon_and_lines | ";\n\n"
  vertical_tab        | "\u{b}"
  form_feed           | "\u{c}"
  next_line           | "\u{85}"
  line_separator      | "\u{2028}"
  paragraph_separator | "\u{2029}"
  comma               | ", "
}

test "everyone in a crew cell gets a call of their own, unless a comma has it refused" (
  gaps: List<Gap>,
) {
  crew = List.filled_by(gaps.size + 1, at => "Grip No {at}")
  cell = List.filled_by(gaps.size, at => "{crew[at]}{gaps[at].text}").join("") + crew[gaps.size]
  scene = "{long_day},\"{cell}\""
  if gaps.has(:comma) {
    expect calls_for(scene) fails Unreadable { .. }
  } else {
    expect calls_for(scene).map(call => call.crew.typed) == crew
  }
}

test "a day number that's left unchanged is refused, and doesn't make two days one call" {
  copied = "{long_day},Ann Lee\n13,2,Studio,2027-01-08 06:00,2027-01-08 18:00,Ann Lee"
  expect calls_for(copied) fails Unreadable {
    reason: "day 13 runs for more than 24 hours, from 2027-01-07 08:00 to 2027-01-08 18:00",
  }
}

// The clocks in London go back on 2027-10-31, which makes no difference to the times as written.
test "a day may run for just 24 hours as written, whoever is in its scenes" {
  (date, next) = each(("2027-01-07", "2027-01-08"), ("2027-10-30", "2027-10-31"))
  morning = "13,1,\"Studio, Stage 2\",{date} 08:00,{date} 12:00,Ann Lee\n"
  night = "13,2,Quarry,{date} 22:00,{next} 08:00,Bo Okafor\n"
  expect build_sheet("{header}{morning}{night}").lines()[1..] == [
    "Ann Lee,\"Studio, Stage 2\",{date} 08:00,{date} 12:00,\"Studio, Stage 2\"",
    "Bo Okafor,Quarry,{date} 22:00,{next} 08:00,Quarry",
  ]

  expect build_sheet("{header}{night.replace("08:00", "08:01")}{morning}") fails Unreadable {
    reason: "day 13 runs for more than 24 hours, from {date} 08:00 to {next} 08:01",
  }
}

type LateHour = Int where 0 <= it <= 30
type LongLength = Int where 1 <= it <= 26
data Loose { day: Day, is_in_capitals: Bool, start: LateHour, length: LongLength, who: Person }

// The hours run from the last evening of a year.
fn on_the_clock(hour: Int) -> Text {
  dates = ["2026-12-31", "2027-01-01", "2027-01-02", "2027-01-03"]
  "{dates[(hour + 20) / 24]} {((hour + 20) % 24).zero_pad(2)}:00"
}

fn Loose.row(self) -> Text {
  day = if @is_in_capitals { @day.name.upper_ascii() } else { @day.name }
  "{day},1,Studio,{on_the_clock(@start)},{on_the_clock(@start + @length)},{@who.name}\n"
}

test "no call is over 24 hours, and a schedule is refused only for a day that is" (
  schedule: List<Loose>,
) {
  long_days = schedule
    .filter(
      one => schedule.any(
        other => one.day == other.day and other.start + other.length - one.start > 24
      )
    )
    .map(scene => scene.day.name)
  calls = calls_for(schedule.map(scene => scene.row()).join("")) catch e {
    expect long_days.any(
      day => e.reason.lower_ascii().starts_with("day {day} runs for more than 24 hours")
    )
    return
  }

  expect calls.all(call => call.wrap - call.start <= 24h)
  expect long_days.is_empty()
}
