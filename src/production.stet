// The production's settings, which the office keeps in production.json.
import json { Json }
import time
import tzdata
import zone { Zone }
import ./names { Name }
import ./travel { Minutes, Travel }
import ./turnarounds { RestRules }

type Timeout = time.Seconds where it > 0s, "must be more than 0"

data Settings is Json {
  time_zone: Text,
  minimum_rest_minutes: Minutes,
  units: List<UnitSettings>,
  travel: List<Route> = [],
  max_sheet_bytes: Size = 64 << 20,
}

data UnitSettings is Json { name: Text, schedule: Text, timeout_seconds: Timeout = 60s }
data Route is Json { from: Text, to: Text, minutes: Minutes }

pub data Unit { name: Name, schedule: Path, timeout: Duration }

pub data Production {
  time_zone: Zone,
  rules: RestRules,
  units: List<Unit>,
  // A builder that prints without end is stopped here, before it uses up the other units' memory.
  max_sheet_bytes: Size,
}

pub fn Production.position_of(self, name: Name) -> Int? {
  @units.find_where(unit => unit.name.key == name.key)
}

// Returns the position of the unit whose name matches what was typed.
pub fn Production.find_unit(self, typed: Str) -> Int? {
  claim if result is some(at) {
    0 <= at < @units.size and Name.parse(typed)?.key == @units[at].name.key
  }

  claim if result is none {
    every unit in @units { Name.parse(typed)?.key != unit.name.key }
  }

  @position_of(try Name.parse(typed))
}

pub data BadSettings { reason: Text }

fn read_name(text: Str, of: Str) -> Name {
  Name.parse(text) else fail BadSettings { reason: "a {of} has a blank name" }
}

fn bad_schedule(unit: Name, problem: Str) -> BadSettings {
  BadSettings { reason: "the schedule of {unit.typed} {problem}" }
}

// A . part or a doubled slash makes no difference, so the builder is given the path without them.
fn read_schedule(path: Str, unit: Name, folder: Path) -> Path {
  parts = path.split('/').list()
  if path.starts_with("/") { fail bad_schedule(unit, "begins with a slash") }
  if parts.has("..") { fail bad_schedule(unit, "has a .. part") }
  if parts.last() is some("" | ".") { fail bad_schedule(unit, "doesn't end with a file's name") }

  names = parts.filter(part => part is not "" | ".")
  folder.inside(names.join("/")) else fail bad_schedule(unit, "has a NUL character")
}

// Sheets are kept by name, so two units with one name would fall back on each other's.
pub spec fn have_different_names(units: [Unit]) -> Bool {
  every at, unit in units {
    every other in units[..at] { other.name.key != unit.name.key }
  }
}

fn read_units(listed: [UnitSettings], folder: Path) -> List<Unit> {
  claim if succeeds { result.size == listed.size and have_different_names(result) }

  if listed.is_empty() { fail BadSettings { reason: "there are no units" } }

  var units = List<Unit>()
  for unit in listed {
    name = read_name(unit.name, "unit")
    if units.any(other => other.name.key == name.key) {
      fail BadSettings { reason: "two units are called {name.typed}" }
    }

    // The unit's sheet is kept in a file that's named after it.
    if name.typed.contains("/") or name.typed.chars.any(char => char.is_unsafe_to_print()) {
      fail BadSettings { reason: "a unit's name can't have a slash or a control character" }
    }

    schedule = read_schedule(unit.schedule, name, folder)
    units.push(Unit { name, schedule, timeout: unit.timeout_seconds })
  }

  units
}

fn read_travel(routes: [Route]) -> Travel {
  var travel = Travel.new()
  for route in routes {
    from = read_name(route.from, "location")
    to = read_name(route.to, "location")
    if not travel.add(from, to, route.minutes) {
      problem = if from.key == to.key { "goes nowhere" } else { "is listed twice" }
      fail BadSettings { reason: "the travel from {from.typed} to {to.typed} {problem}" }
    }
  }

  travel
}

// The schedules are named from `folder`. A misspelled field is refused, and doesn't get a default.
pub fn Production.parse(text: Str, folder: Path) -> Production {
  claim if succeeds { result.units.size > 0 and have_different_names(result.units) }

  settings = json.decode_strict<Settings>(text) catch e { fail BadSettings { reason: "{e}" } }
  time_zone = tzdata.load(settings.time_zone)
    else fail BadSettings { reason: "there's no time zone called {settings.time_zone}" }
  travel = read_travel(settings.travel)
  Production {
    time_zone,
    rules: RestRules { minimum_rest: settings.minimum_rest_minutes, travel },
    units: read_units(settings.units, folder),
    max_sheet_bytes: settings.max_sheet_bytes,
  }
}
