const good = `
  {
    "time_zone": "Europe/London",
    "minimum_rest_minutes": 660,
    "units": [
      {"name": "Main", "schedule": "main.csv", "timeout_seconds": 5},
      {"name": "Second", "schedule": "plans/second.csv"}
    ],
    "travel": [{"from": "A", "to": "B", "minutes": 45}, {"from": "A", "to": "C", "minutes": 9}]
  }
  `

fn refusal(text: Str) -> Text {
  _ = Production.parse(text, "film") catch e { return e.reason }
  "accepted"
}

test "the settings are read, and a unit's time limit has a default" {
  production = Production.parse(good, "film")
  expect production.units.map(unit => "{unit.name.typed} {unit.schedule} {unit.timeout.seconds()}")
    == ["Main film/main.csv 5", "Second film/plans/second.csv 60"]
  expect production.rules.minimum_rest == 660
  expect production.rules.travel.minutes(read_name("b", "place"), read_name("a", "place")) == 45
}

table Mistake | right: Str | wrong: Str  | reason: Str {
  zone        | "London"   | "Ealing"    | "there's no time zone called Europe/Ealing"
  same_unit   | "Second"   | " MAIN"     | "two units are called MAIN"
  blank_unit  | "Second"   | " "         | "a unit has a blank name"
  slash       | "Second"   | "../Second" | "can't have a slash"
  outside     | "main.csv" | "../a.csv"  | "the schedule of Main has a .. part"
  same_route  | `"C"`      | `"b"`       | "the travel from A to b is listed twice"
  no_route    | `"C"`      | `"a"`       | "the travel from A to a goes nowhere"
  rest        | "660"      | "-1"        | "minimum_rest_minutes"
  travel      | "45"       | "-45"       | "travel[0].minutes"
  timeout     | ": 5"      | ": 0"       | "must be more than 0"
  misspelled  | `"travel"` | `"travels"` | "travels"
}

test "a mistake in the settings is refused, and named" {
  mistake = each(Mistake.all)
  expect refusal(good.replace(mistake.right, mistake.wrong)).contains(mistake.reason)
}

expect refusal(`{"time_zone": "UTC", "minimum_rest_minutes": 0, "units": []}`)
  == "there are no units"

table Part | typed: Str {
  blank    | ""
  here     | "."
  above    | ".."
  days     | "days"
  dotted   | "..main.csv"
}

fn with_schedule(path: Str) -> Text { good.replace("main.csv", path) }

test "a schedule's path is read by where it leads, or refused for a true reason" (
  parts: List<Part>,
) {
  path = parts.map(part => part.typed).join("/")
  names = parts.filter(part => part is :days | :dotted).map(part => part.typed)
  var faults = List<Text>()
  if path.starts_with("/") { faults.push("the schedule of Main begins with a slash") }
  if parts.has(:above) { faults.push("the schedule of Main has a .. part") }
  if parts.last() is not some(:days | :dotted) {
    faults.push("the schedule of Main doesn't end with a file's name")
  }

  if faults.is_empty() {
    schedule = Production.parse(with_schedule(path), "film").units[0].schedule
    expect "{schedule}" == "film/{names.join("/")}"
  } else {
    expect faults.has(refusal(with_schedule(path)))
  }
}

expect refusal(with_schedule(`a\u0000b`)) == "the schedule of Main has a NUL character"
