// The built-in sheet builder, which turns a unit's schedule of scenes into its call sheet.
import csv
import unicode
import zone { LocalTime }
import ./clock_times
import ./names { Name }
import ./rows { Refusal, Row, Unreadable, read_rows }

data Scene { day: Name, location: Name, start: LocalTime, end: LocalTime, crew: List<Name> }

// The scenes that start and end one person's call.
type Shift { crew: Name, first: read Scene, last: read Scene }
  // Whatever the schedule says, nobody gets a call of more than 24 hours.
  claim is_within_24_hours(@first.start, @last.end)

// As written: it ends no later than the same time on the next date.
spec fn is_within_24_hours(start: LocalTime, end: LocalTime) -> Bool {
  days = end.date.day_number() - start.date.day_number()
  days < 1 or (days == 1 and end.time.ms_since_midnight() <= start.time.ms_since_midnight())
}

fn is_before(a: LocalTime, b: LocalTime) -> Bool { (a.date, a.time) < (b.date, b.time) }

// The instant on a clock that never changes, for measuring between times as they're written.
fn on_steady_clock(local: LocalTime) -> Moment { local.date.at(local.time) }

// Whether the person would have to be in two places at once. Scenes are added in order of their
// starts, so any that's still running overlaps `last`, and is at its location.
fn Shift.clashes_with(self, scene: Scene) -> Bool {
  is_before(scene.start, @last.end) and scene.location.key != @last.location.key
}

// A semicolon, or any of Unicode's line breaks.
fn separates_names(char: Char) -> Bool {
  char is ';' | '\n' | '\u{b}' | '\u{c}' | '\r' | '\u{85}' | '\u{2028}' | '\u{2029}'
}

fn read_crew(row: Row) -> List<Name> {
  cell = row.cell("crew")

  // "Lee, Ann" is one person and "Ann, Bo" is two, and a wrong guess would hide someone's call.
  if cell.has(',') {
    fail Refusal { problem: "crew has a comma: use a semicolon between names" }
  }

  crew = unicode.split_where(cell, separates_names).filter_map(name => Name.parse(name))
  if crew.is_empty() { fail Refusal { problem: "crew is blank" } }
  crew
}

fn read_scene(row: Row) -> Scene {
  start = row.local_time("start")
  end = row.local_time("end")
  if not is_before(start, end) { fail Refusal { problem: "end isn't after start" } }

  crew = read_crew(row)
  Scene { day: row.name("day"), location: row.name("location"), start, end, crew }
}

// A day of over 24 hours is likely two with one number, which would hide the night between them.
fn refuse_long_days(scenes: [Scene]) {
  claim succeeds == every one in scenes {
    every other in scenes {
      if one.day.key == other.day.key { is_within_24_hours(one.start, other.end) }
    }
  }

  for _, own in scenes.group_by(scene => scene.day.key) {
    first = own.min_by(scene => on_steady_clock(scene.start)) else panic("a day has a scene")
    last = own.max_by(scene => on_steady_clock(scene.end)) else panic("a day has a scene")
    if on_steady_clock(last.end) - on_steady_clock(first.start) > 24h {
      prove scenes.has(first) and scenes.has(last) and first.day.key == last.day.key
      prove not is_within_24_hours(first.start, last.end)
      span = "from {clock_times.written(first.start)} to {clock_times.written(last.end)}"
      fail Unreadable { reason: "day {first.day.typed} runs for more than 24 hours, {span}" }
    }
  }
}

spec fn are_from_their_days(shifts: Map<(Text, Text), List<Shift>>, scenes: [Scene]) -> Bool {
  every key, own in shifts {
    every shift in own { scenes.has(shift.first) and shift.first.day.key == key.0 }
  }
}

// On each shooting day, a person is called for their first scene and wraps after their last. A
// scene that clashes gets a call of its own, so that the merge sees the overlap and flags it.
pub fn build_sheet(schedule: Str) -> Text {
  var scenes = read_rows(schedule, ["day", "location", "start", "end", "crew"], [], read_scene)
  scenes.sort_with((a, b) => is_before(a.start, b.start))
  refuse_long_days(scenes)

  var by_day_and_person = Map<(Text, Text), List<Shift>>()
  for scene in scenes {
    invariant are_from_their_days(by_day_and_person, scenes)

    for crew in scene.crew {
      edit shifts = by_day_and_person.get_or_insert((scene.day.key, crew.key), [])
      if shifts.find_where(shift => not shift.clashes_with(scene)) is some(at) {
        if is_before(shifts[at].last.end, scene.end) { shifts[at].last = scene }
      } else {
        shifts.push(Shift { crew, first: scene, last: scene })
      }
    }
  }

  var sheet = csv.Writer.for_programs(',', line_ending: :lf)
  sheet.write_row(["crew", "location", "call", "wrap", "wrap_location"])
  for _, shifts in by_day_and_person {
    for shift in shifts {
      sheet.write_row([
        shift.crew.typed,
        shift.first.location.typed,
        clock_times.written(shift.first.start),
        clock_times.written(shift.last.end),
        shift.last.location.typed,
      ])
    }
  }

  sheet.take_text()
}
