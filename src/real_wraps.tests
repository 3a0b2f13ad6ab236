import ./production { Production }
import ./sheets { Sheet }

const settings = `
  {"time_zone": "UTC", "minimum_rest_minutes": 660,
   "units": [{"name": "Main", "schedule": "main.csv"}, {"name": "Second", "schedule": "second.csv"},
             {"name": "Splinter", "schedule": "splinter.csv"}]}
  `

// These tests write T for the one date that they use.
fn dated(text: Str) -> Text { text.replace("T", "2027-01-07 ") }

// Returns each call's real wrap, in the units' order, and the rows that are left out. Second's
// sheet is stale, and Splinter has none.
fn outcome(lines: [Str]) -> (Text, List<Text>) {
  film = Production.parse(settings, "film")
  [main, second] = [
    "Ann,Set,T08:00,T19:00\nBo,Set,T14:00,T19:00\nCy,Set,T08:00,T13:00",
    "Ann,Set,T08:00,T19:00",
  ].map(calls => {
    Sheet.parse("crew,location,call,wrap\n{dated(calls)}", Moment.epoch(), film.time_zone)
  }) else panic("there are two sheets")

  units = [
    UnitSheet { name: "Main", standing: :fresh(main) },
    UnitSheet { name: "Second", standing: :stale(second, "it hung") },
    UnitSheet { name: "Splinter", standing: :no_sheet("it hung", "there's no earlier sheet") },
  ]

  rows = wrap_rows.parse("unit,planned,actual,crew\n{dated(lines.join("\n"))}", film)
  wraps = RealWraps(rows, units)
  actuals = units.flat_map(unit => unit.calls().map(call => {
    wraps.actual_for(unit.name, call).map(actual => film.time_zone.format("%R", actual)) else "-"
  }))

  (actuals.join(" "), wraps.unused.map(row => "{row.line}: {row.reason}"))
}

test "a row fits its own unit's calls that wrap as planned, on a fresh sheet or a stale one" {
  expect outcome([]) == ("- - - -", [])
  expect outcome(["Main,T19:00,T21:30,"]) == ("21:30 21:30 - -", [])
  expect outcome(["main,T19:00,T08:01,ANN"]) == ("08:01 - - -", [])
  expect outcome(["Second,T19:00,T19:00,"]) == ("- - - 19:00", [])
}

test "a named row beats a blank one wherever it stands, and otherwise the last counts" {
  expect outcome([
    "Main,T19:00,T23:00,Ann",
    "Main,T19:00,T20:00,Ann",
    "Main,T19:00,T23:30,",
    "Main,T19:00,T21:30,",
  ]) == ("20:00 21:30 - -", [])
}

test "a row fits the wrap on the sheet, and not one that another row gave" {
  expect outcome(["Main,T13:00,T19:00,", "Main,T19:00,T20:00,", "Main,T20:00,T22:00,"])
    == ("20:00 20:00 19:00 -", ["4: no call on Main's sheet wraps at the planned time"])
}

test "a row that's left out changes no call, and beats no other row" {
  (row, reason) = each(
    ("Main,T19:00,T14:00,", "actual isn't after the start of every call that it fits"),
    ("Main,T19:00,T08:00,Ann", "actual isn't after the start of every call that it fits"),
    ("Main,T19:00,T22:00,Cy", "no call for Cy on Main's sheet wraps at the planned time"),
    ("Splinter,T19:00,T22:00,", "no call on Splinter's sheet wraps at the planned time"),
    ("Main,T19:00,late,Ann", "actual isn't like 2027-01-08 06:30"),
  )
  expect outcome(["Main,T19:00,T21:30,", row]) == ("21:30 21:30 - -", ["3: {reason}"])
}

test "a row is left out whole, even if the call that it's too early for has a row of its own" {
  expect outcome(["Main,T19:00,T20:00,Bo", "Main,T19:00,T12:00,"])
    == ("- 20:00 - -", ["3: actual isn't after the start of every call that it fits"])
}
