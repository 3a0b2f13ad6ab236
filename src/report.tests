import time
import ./sheets { Sheet }
import ./wrap_rows

const settings = `
  {"time_zone": "Europe/London", "minimum_rest_minutes": 660,
   "units": [{"name": "Main", "schedule": "main.csv"}],
   "travel": [{"from": "Studio", "to": "Quarry", "minutes": 45}]}
  `

const timed_out = "the builder timed out"

fn film() -> Production { Production.parse(settings, "film") }
fn tonight() -> Moment { Moment.from_seconds(1_799_355_600) }

fn sheet(rows: Str, age: Duration = 0s) -> Sheet {
  Sheet.parse("crew,location,call,wrap,wrap_location\n{rows}", tonight() - age, film().time_zone)
}

fn report_of(units: [UnitSheet], wraps: Str = "") -> Text {
  rows = wrap_rows.parse("unit,planned,actual,crew\n{wraps}", film())
  render(merge.merge(units, film().rules, rows), film(), tonight())
}

test "a night with a bit of everything" {
  main = sheet("""
    Ann,Studio,2027-01-07 08:00,2027-01-07 20:00,
    Bo,Quarry,2027-01-07 08:00,2027-01-07 18:00,Studio
    Cy,Studio,2027-01-07 08:00,2027-01-07 18:00,
    Di,Studio,2027-01-07 08:00,2027-01-07 18:00,
    Di,Studio,2027-01-08 08:00,2027-01-08 18:00,
    """)
  second = sheet(
    """
      Ann,Quarry,2027-01-08 07:00,2027-01-08 19:00,
      Bo,Quarry,2027-01-08 07:00,2027-01-08 19:00,
      Cy,Beach,2027-01-08 07:00,2027-01-08 19:00,
      """,
    age: 24h,
  )
  report = report_of([
    UnitSheet { name: "Main", standing: :fresh(main) },
    UnitSheet { name: "Second", standing: :stale(second, timed_out) },
    UnitSheet {
      name: "Splinter",
      standing: :no_sheet("the builder exited with code 1", "there's no earlier sheet"),
    },
    UnitSheet { name: "Aerial", standing: :fresh(sheet("")) },
  ])
  expect report == """
    DAILY CALL REPORT, merged Thu 2027-01-07 21:00
    2 of 4 units fresh; 4 turnarounds checked, 1 short, 1 undecided.
    The minimum rest is 11h00, after travel.
    A person's first call on these sheets has no wrap to be checked against.
    CHASE BEFORE PRINTING: Second is stale.
    CHASE BEFORE PRINTING: Splinter has no sheet, so no check counts its calls.

    SHORT TURNAROUNDS
    Crew  Last wrap                  Next call                    Earliest call     Travel  Rest   Notes
    Ann   Thu 2027-01-07 20:00 Main  Fri 2027-01-08 07:00 Second  2027-01-08 07:45  0h45    10h15  rests on stale times

    UNDECIDED TURNAROUNDS
    Crew  Last wrap                  Next call                    Travel  Rest           Notes
    Cy    Thu 2027-01-07 18:00 Main  Fri 2027-01-08 07:00 Second  ?       at most 13h00  no travel time from Studio to Beach; rests on stale times

    SHARED CREW WITH ENOUGH REST
    Crew  Last wrap                  Next call                    Travel  Rest   Notes
    Bo    Thu 2027-01-07 18:00 Main  Fri 2027-01-08 07:00 Second  0h45    12h15  rests on stale times

    UNIT Main: fresh, built Thu 2027-01-07 21:00
    Crew  Call                  Wrap                  Location
    Ann   Thu 2027-01-07 08:00  Thu 2027-01-07 20:00  Studio
    Bo    Thu 2027-01-07 08:00  Thu 2027-01-07 18:00  Quarry to Studio
    Cy    Thu 2027-01-07 08:00  Thu 2027-01-07 18:00  Studio
    Di    Thu 2027-01-07 08:00  Thu 2027-01-07 18:00  Studio
    Di    Fri 2027-01-08 08:00  Fri 2027-01-08 18:00  Studio

    UNIT Second: STALE, from Wed 2027-01-06 21:00: the builder timed out
    Crew  Call                  Wrap                  Location
    Ann   Fri 2027-01-08 07:00  Fri 2027-01-08 19:00  Quarry
    Bo    Fri 2027-01-08 07:00  Fri 2027-01-08 19:00  Quarry
    Cy    Fri 2027-01-08 07:00  Fri 2027-01-08 19:00  Beach

    UNIT Splinter: NO SHEET: the builder exited with code 1, and there's no earlier sheet
    Its calls aren't known.

    UNIT Aerial: fresh, built Thu 2027-01-07 21:00
    No calls.\n
    """
}

test "a skipped unit's title says when its sheet was built, and that it wasn't rebuilt" {
  report = report_of([
    UnitSheet { name: "Main", standing: :skipped(sheet("", age: 2h)) },
    UnitSheet { name: "Second", standing: :stale(sheet("", age: 24h), "it hung, not rebuilt") },
    UnitSheet {
      name: "Splinter",
      standing: :no_sheet("it was skipped", "there's no earlier sheet"),
    },
  ])
  expect report.lines().filter(line => line.starts_with("UNIT") or line.starts_with("CHASE")) == [
    "CHASE BEFORE PRINTING: Second is stale.",
    "CHASE BEFORE PRINTING: Splinter has no sheet, so no check counts its calls.",
    "UNIT Main: built Thu 2027-01-07 19:00, not rebuilt",
    "UNIT Second: STALE, from Wed 2027-01-06 21:00: it hung, not rebuilt",
    "UNIT Splinter: NO SHEET: it was skipped, and there's no earlier sheet",
  ]
  expect report.contains("\n1 of 3 units fresh;")
}

fn main_report(rows: Str) -> Text {
  report_of([UnitSheet { name: "Main", standing: :fresh(sheet(rows)) }])
}

test "the night on which the clocks go forward is an hour shorter" {
  report = main_report("""
    Ann,Studio,2027-03-27 08:00,2027-03-27 20:00,
    Ann,Studio,2027-03-28 07:30,2027-03-28 19:00,
    """)
  expect report.contains("1 short")
    and report.contains("07:30 Main  2027-03-28 08:00  0h00    10h30\n")
}

test "calls that overlap have a negative rest" {
  report = main_report("""
    Ann,Studio,2027-01-08 08:00,2027-01-08 12:30,
    Ann,Studio,2027-01-08 12:00,2027-01-08 19:00,
    """)
  expect report.contains("-0h30  calls overlap\n")
}

test "the first and last times that a sheet can hold are printed" {
  report = main_report("Ann,Studio,0000-01-01 00:00,9999-12-31 23:59,")
  expect report.contains("Sat 0000-01-01 00:00  Fri 9999-12-31 23:59")
}

type Person = ann | bo | cy

test "each call is printed once under its own unit, even if it's repeated" (
  sheets_of: List<(List<Person>, Bool)>,
) {
  var units = List<UnitSheet>()
  for at, (crew, is_stale) in sheets_of {
    built = sheet(crew.map(who => "{who.name},Set,2027-01-08 07:00,2027-01-08 19:00,\n").join(""))
    standing: merge.Standing = if is_stale { :stale(built, timed_out) } else { :fresh(built) }
    units.push(UnitSheet { name: "{at}", standing })
  }

  sections = report_of(units).split_text("\nUNIT ").list()[1..]
  expect sections.size == sheets_of.size
  for at, (crew, is_stale) in sheets_of {
    lines = sections[at].lines()
    expect lines[0].starts_with("{at}: {if is_stale { "STALE" } else { "fresh" }}")
    expect lines[2..].map(line => line.cut(' ').0) == crew.map(who => who.name)
  }
}

test "a name that was pasted or autocorrected on one sheet doesn't hide a short night" {
  typed = each(
    "Ann O\u{2019}Neil-Lee",
    "Ann O'Neil\u{2011}Lee",
    "Ann O'Neil-Lee\u{200b}",
    "\u{200e}Ann \u{feff} O'Ne\u{ad}il-Lee",
  )
  main = sheet("Ann O'Neil-Lee,Studio,2027-01-07 08:00,2027-01-07 23:00,")
  second = sheet("{typed},Studio,2027-01-08 06:00,2027-01-08 19:00,")
  report = report_of([
    UnitSheet { name: "Main", standing: :fresh(main) },
    UnitSheet { name: "Second", standing: :fresh(second) },
  ])
  expect report.contains("1 turnaround checked, 1 short")
}

test "Turkish capitals, or another keyboard's apostrophe or spacing, don't hide a short night" {
  (one, other) = each(
    ("Ali Yılmaz", "ALI YILMAZ"),
    ("Elif Kaya", "ELİF KAYA"),
    ("Ann O'Neil", "Ann O´Neil"),
    ("Ann O'Neil", "Ann O`Neil"),
    ("J.J. Lee", "J. J. Lee"),
    ("Bo Smith-Jones", "Bo Smith – Jones"),
  )
  main = sheet("{one},Studio,2027-01-07 08:00,2027-01-07 23:00,")
  second = sheet("{other},Studio,2027-01-08 06:00,2027-01-08 19:00,")
  report = report_of([
    UnitSheet { name: "Main", standing: :fresh(main) },
    UnitSheet { name: "Second", standing: :fresh(second) },
  ])
  expect report.contains("1 turnaround checked, 1 short")
}

test "a name that's spelled two ways stays two people, and the office is told" {
  main = sheet("Zoë Ng,Studio,2027-01-07 08:00,2027-01-07 23:00,")
  second = sheet("Zoe Ng,Quarry,2027-01-08 06:00,2027-01-08 12:00,")
  report = report_of([
    UnitSheet { name: "Main", standing: :fresh(main) },
    UnitSheet { name: "Second", standing: :stale(second, timed_out) },
  ])
  expect report.cut_text("\n\n").0 == """
    DAILY CALL REPORT, merged Thu 2027-01-07 21:00
    1 of 2 units fresh; 0 turnarounds checked, 0 short, 0 undecided; 2 names to check.
    The minimum rest is 11h00, after travel.
    A person's first call on these sheets has no wrap to be checked against.
    CHASE BEFORE PRINTING: Second is stale.
    CHECK NAMES: Zoë Ng / Zoe Ng may be one person.
    """
}

test "a name to check is shown as it is in its unit's list, and can't upset a terminal" {
  report = main_report("""
    \u{200e}Zoë Ng,Studio,2027-01-07 08:00,2027-01-07 23:00,
    Zoe\u{1b} Ng,Studio,2027-01-08 06:00,2027-01-08 12:00,
    """)
  expect report.contains("\nCHECK NAMES: Zoë Ng / Zoe\u{fffd} Ng may be one person.\n\n")
  expect report.contains("\nZoë Ng  ") and report.contains("\nZoe\u{fffd} Ng  ")
}

// Spellings with the same `person` match, and those with the same `family` look alike.
table Spelling | typed: Str  | person: Int | family: Int {
  zoe          | "Zoe Ng"    | 0           | 0
  accented     | "Zoë Ng"    | 1           | 0
  in_capitals  | "ZOË NG"    | 1           | 0
  dashed       | "Zoe-Ng"    | 2           | 0
  pat          | "Pat O'Day" | 3           | 1
  curly        | "Pat O’Day" | 3           | 1
  joined       | "Pat ODay"  | 4           | 1
  slashed_o    | "Zøe Ng"    | 5           | 2
}

test "names that look alike are each listed once, in the order and the way that they're first typed" (
  sheets_of: List<(List<Spelling>, Bool)>,
) {
  var units = List<UnitSheet>(), firsts = List<Spelling>()
  for at, (crew, is_stale) in sheets_of {
    built = sheet(crew.map(who => "{who.typed},Set,2027-01-08 07:00,2027-01-08 19:00,\n").join(""))
    standing: merge.Standing = if is_stale { :stale(built, timed_out) } else { :fresh(built) }
    units.push(UnitSheet { name: "{at}", standing })
    for who in crew {
      if firsts.all(first => first.person != who.person) { firsts.push(who) }
    }
  }

  var lines = List<Text>(), listed = 0
  for first in firsts {
    family = firsts.filter(who => who.family == first.family)
    if family.size > 1 and family[0] == first {
      lines.push("CHECK NAMES: {family.map(who => who.typed).join(" / ")} may be one person.")
      listed += family.size
    }
  }

  report = report_of(units)
  top = report.cut_text("\n\n").0.lines()
  expect report.count("CHECK NAMES") == lines.size
    and top.last_items(lines.size).join("\n") == lines.join("\n")
  expect top[1].ends_with(if listed == 0 { "undecided." } else { "; {listed} names to check." })

  // Each person's first call has no turnaround, so they weren't checked as one.
  expect merge.merge(units, film().rules).turnarounds.size
    == units.sum(unit => unit.calls().size) - firsts.size
}

test "real wraps are marked wherever they're shown, and rows to check come before names" {
  main = sheet("""
    Ann,Studio,2027-01-07 08:00,2027-01-07 19:00,
    Zoë,Studio,2027-01-07 08:00,2027-01-07 18:00,
    Ann,Quarry,2027-01-08 07:00,2027-01-08 18:00,
    Zoe,Quarry,2027-01-08 07:00,2027-01-08 18:00,
    """)
  wraps = """
    Main,2027-01-07 19:00,2027-01-07 21:30,
    Main,2027-01-07 19:00,2027-01-07 22:00,Bo\u{1b}
    Aerial,2027-01-07 19:00,2027-01-07 22:00,
    """
  expect report_of([UnitSheet { name: "Main", standing: :stale(main, timed_out) }], wraps) == """
    DAILY CALL REPORT, merged Thu 2027-01-07 21:00
    0 of 1 unit fresh; 1 turnaround checked, 1 short, 0 undecided; 2 names to check; 2 wraps to check.
    The minimum rest is 11h00, after travel.
    A person's first call on these sheets has no wrap to be checked against.
    CHASE BEFORE PRINTING: Main is stale.
    CHECK WRAPS: line 3 wasn't used: no call for Bo\u{fffd} on Main's sheet wraps at the planned time.
    CHECK WRAPS: line 4 wasn't used: there's no unit called Aerial.
    CHECK NAMES: Zoë / Zoe may be one person.

    SHORT TURNAROUNDS
    Crew  Last wrap                           Next call                  Earliest call     Travel  Rest  Notes
    Ann   Thu 2027-01-07 21:30 Main (actual)  Fri 2027-01-08 07:00 Main  2027-01-08 09:15  0h45    8h45  rests on stale times

    SHARED CREW WITH ENOUGH REST
    None.

    UNIT Main: STALE, from Thu 2027-01-07 21:00: the builder timed out
    Crew  Call                  Wrap                           Location
    Ann   Thu 2027-01-07 08:00  Thu 2027-01-07 21:30 (actual)  Studio
    Zoë   Thu 2027-01-07 08:00  Thu 2027-01-07 18:00           Studio
    Ann   Fri 2027-01-08 07:00  Fri 2027-01-08 18:00           Quarry
    Zoe   Fri 2027-01-08 07:00  Fri 2027-01-08 18:00           Quarry\n
    """
}

table Earliest | wrap: Str          | to: Str  | call: Str {
  plain        | "2027-01-07 21:30" | "Quarry" | "2027-01-08 09:15"
  untimed      | "2027-01-07 21:30" | "Beach"  | "2027-01-08 08:30 plus travel"
  at_the_jump  | "2027-03-27 14:00" | "Studio" | "2027-03-28 02:00"
  first_time   | "2027-10-30 14:59" | "Studio" | "2027-10-31 01:59"
  second_time  | "2027-10-30 15:00" | "Studio" | "2027-10-31 02:00"
  after_repeat | "2027-10-30 16:01" | "Studio" | "2027-10-31 02:01"
  odd_seconds  | "1847-11-30 20:00" | "Studio" | "1847-12-01 07:02"
  last_minute  | "9999-12-31 12:59" | "Studio" | "9999-12-31 23:59"
  past_the_end | "9999-12-31 13:00" | "Studio" | "the year 10000"
}

test "a short turnaround gives the earliest call, whatever the clocks do" {
  case = each(Earliest.all)
  report = main_report("""
    Ann,Studio,1800-01-01 00:00,{case.wrap},
    Ann,{case.to},{case.wrap},9999-12-31 23:59,
    """)
  expect report.contains("{case.wrap} Main  {case.call}  ")
}

// Each has a change of the clocks within a day of its date.
table Change      | time_zone: Str        | date: Str {
  forward         | "Europe/London"       | "2027-03-27"
  back            | "Europe/London"       | "2027-10-30"
  half_hour       | "Australia/Lord_Howe" | "2027-04-03"
  two_hours       | "Antarctica/Troll"    | "2027-10-30"
  midnight_back   | "America/Havana"      | "2027-11-06"
  midnight_lost   | "America/Santiago"    | "2027-09-04"
  day_lost        | "Pacific/Apia"        | "2011-12-29"
  day_repeated    | "Pacific/Kwajalein"   | "1969-09-29"
  seconds_dropped | "Africa/Monrovia"     | "1972-01-06"
}

// Returns none if the clocks skip the wrap or the call.
fn turnaround_to(
  wrap: zone.LocalTime,
  call: zone.LocalTime,
  is_timed: Bool,
  there: Production,
) -> Turnaround? {
  _ = try clock_times.instants(wrap, there.time_zone)
  _ = try clock_times.instants(call, there.time_zone)
  text = """
    crew,location,call,wrap
    Ann,Studio,1900-01-01 00:00,{clock_times.written(wrap)}
    Ann,{if is_timed { "Quarry" } else { "Beach" }},{clock_times.written(call)},2100-01-01 00:00
    """
  unit = UnitSheet { name: "Main", standing: :fresh(Sheet.parse(text, tonight(), there.time_zone)) }
  merge.merge([unit], there.rules).turnarounds[0]
}

type Wrap = Int where 1 <= it <= 2880
type Rest = Int where 1 <= it <= 900

test "typed as the call, the earliest time isn't short, and a sooner one is" (
  wrap_minute: Wrap,
  rest: Rest,
  is_timed: Bool,
) {
  change = each(Change.all)
  there = Production.parse(
    settings.replace("Europe/London", change.time_zone).replace("660", "{rest}"),
    "film",
  )
  start = clock_times.parse("{change.date} 00:00") else panic("that's a time")
  wrap = start.plus(1m * wrap_minute) else panic("that's a time")

  checked = turnaround_to(wrap, wrap, is_timed, there) else return
  expect checked.verdict == :short

  shown = earliest_call(checked, there)
  expect shown.ends_with(" plus travel") == not is_timed
  earliest = clock_times.parse(shown.trim_suffix(" plus travel")) else panic("it can be typed")
  expect turnaround_to(wrap, earliest, is_timed, there)?.verdict
    == if is_timed { Verdict.enough } else { Verdict.unknown }
  for minutes in [1, 2, 30, 31, 60, 61, 120, 121, 1441] {
    sooner = earliest.plus(0s - 1m * minutes) else panic("that's a time")
    if turnaround_to(wrap, sooner, is_timed, there) is some(it) { expect it.verdict == :short }
  }
}

test "a day has the calls that start on it by the local clock, and the turnarounds that lead to them" {
  main = sheet("""
    Ann,Studio,2027-07-01 08:00,2027-07-01 20:00,
    Bo,Studio,2027-07-07 23:59,2027-07-08 06:00,
    Bo,Studio,2027-07-08 23:59,2027-07-09 06:00,
    Bo,Studio,2027-07-09 00:00,2027-07-09 06:00,
    """)
  second = sheet("Ann,Quarry,2027-07-08 00:00,2027-07-08 12:00,")
  splinter = sheet("Cy,Quarry,2027-07-01 08:00,2027-07-01 12:00,")
  units = [
    UnitSheet { name: "Main", standing: :fresh(main) },
    UnitSheet { name: "Second", standing: :fresh(second) },
    UnitSheet { name: "Splinter", standing: :stale(splinter, timed_out) },
  ]
  date = time.Date.of(2027, 7, 8) else panic("that's a date")
  one_day = merge.merge(units, film().rules).on(date, film().time_zone)

  // Ann is shared, though she's on only one unit that day.
  expect render(one_day, film(), tonight()) == """
    DAILY CALL REPORT for Thu 2027-07-08, merged Thu 2027-01-07 21:00
    2 of 3 units fresh; 2 turnarounds checked, 0 short, 0 undecided.
    The minimum rest is 11h00, after travel.
    A person's first call on these sheets has no wrap to be checked against.
    CHASE BEFORE PRINTING: Splinter is stale.

    SHORT TURNAROUNDS
    None.

    SHARED CREW WITH ENOUGH REST
    Crew  Last wrap                  Next call                    Travel  Rest    Notes
    Ann   Thu 2027-07-01 20:00 Main  Thu 2027-07-08 00:00 Second  0h45    147h15

    UNIT Main: fresh, built Thu 2027-01-07 21:00
    Crew  Call                  Wrap                  Location
    Bo    Thu 2027-07-08 23:59  Fri 2027-07-09 06:00  Studio

    UNIT Second: fresh, built Thu 2027-01-07 21:00
    Crew  Call                  Wrap                  Location
    Ann   Thu 2027-07-08 00:00  Thu 2027-07-08 12:00  Quarry

    UNIT Splinter: STALE, from Thu 2027-01-07 21:00: the builder timed out
    No calls.\n
    """
}
