// The built-in sheet builder, which turns a unit's schedule of scenes into its call sheet.
import csv
import zone { LocalTime }
import ./clock_times
import ./names { Name }
import ./rows { Row, read_rows }

data Scene { day: Name, location: Name, start: LocalTime, end: LocalTime, crew: List<Name> }

// The scenes that start and end one person's shooting day.
data Shift { crew: Name, first: read Scene, last: read Scene }

fn is_before(a: LocalTime, b: LocalTime) -> Bool { (a.date, a.time) < (b.date, b.time) }

fn read_scene(row: Row) -> Scene {
  start = row.local_time("start")
  end = row.local_time("end")
  if not is_before(start, end) { fail row.refuse("end isn't after start") }

  crew = row.cell("crew").split(';').filter_map(name => Name.parse(name))
  if crew.is_empty() { fail row.refuse("crew is blank") }
  Scene { day: row.name("day"), location: row.name("location"), start, end, crew }
}

// On each shooting day, a person is called for their first scene and wraps after their last.
pub fn build_sheet(schedule: Str) -> Text {
  var scenes = read_rows(schedule, ["day", "location", "start", "end", "crew"], read_scene)
  scenes.sort_with((a, b) => is_before(a.start, b.start))

  var shifts = Map<(Text, Text), Shift>()
  for scene in scenes {
    for crew in scene.crew {
      alone = Shift { crew, first: scene, last: scene }
      edit shift = shifts.get_or_insert((scene.day.key, crew.key), alone)
      if is_before(shift.last.end, scene.end) { shift.last = scene }
    }
  }

  var sheet = csv.Writer.for_programs(',', line_ending: :lf)
  sheet.write_row(["crew", "location", "call", "wrap", "wrap_location"])
  for _, shift in shifts {
    sheet.write_row([
      shift.crew.typed,
      shift.first.location.typed,
      clock_times.written(shift.first.start),
      clock_times.written(shift.last.end),
      shift.last.location.typed,
    ])
  }

  sheet.take_text()
}
