// A slow model of several nights' merges, written from the spec, for against_model.tests. It shares
// no code with the program, and checks what the proofs stop at: the CSV that's read and the text
// that's saved.

pub const model_settings = `
  {"time_zone": "America/New_York", "minimum_rest_minutes": 600,
   "units": [{"name": "Main", "schedule": "0"}, {"name": "Second", "schedule": "1"},
             {"name": "Splinter", "schedule": "2"}],
   "travel": [{"from": "Studio", "to": "Quarry", "minutes": 60},
              {"from": "Quarry", "to": "Studio", "minutes": 120},
              {"from": "Studio", "to": "Beach", "minutes": 180}]}
  `

pub const unit_names = ["Main", "Second", "Splinter"]

pub type UnitNumber = Int where 0 <= it <= 2

pub type Person = ann | bo | b_o  // The last two names look alike.
pub type Place = studio | quarry | beach

table travel_minutes(from: Place, to: Place) -> Int? {
  :studio | :quarry => 60
  :quarry | :studio => 120
  :studio | :beach  => 180
  :beach  | :studio => 180
  :quarry | :beach  => none
  :beach  | :quarry => none
  _       | _       => 0
}

pub type Hour = Int where 0 <= it <= 32
pub type Length = Int where 1 <= it <= 12

pub data Shift {
  who: Person,
  is_in_capitals: Bool,
  from: Place,
  to: Place,
  start: Hour,
  length: Length,
}

pub type Shifts = List<Shift> where it.size <= 3

// A row of a sheet. Its times are in minutes from the start of Thursday 2027-01-07.
data Row { unit: Int, shift: Shift, call: Int, wrap: Int, is_actual: Bool = false }

// Each row wraps at a minute of its own, since the spec doesn't say which of two tied wraps to
// show. turnarounds.tests has the ties.
fn rows_of(unit: Int, shifts: [Shift]) -> List<Row> {
  List.filled_by(shifts.size, at => {
    shift = shifts[at]
    Row {
      unit,
      shift,
      call: shift.start * 60,
      wrap: (shift.start + shift.length) * 60 + unit * 3 + at,
    }
  })
}

fn Row.crew(self) -> Text {
  if @shift.is_in_capitals { @shift.who.name.upper_ascii() } else { @shift.who.name }
}

fn Row.mark(self) -> Str {
  if @is_actual { " (actual)" } else { "" }
}

// Days count from Thursday. With none, it's the whole report.
pub type Day = Int where 0 <= it <= 2

fn Row.is_on(self, day: Day?) -> Bool { day is none or day == @call / 1440 }

pub fn date_of(day: Int) -> Text { "2027-01-0{7 + day}" }

fn written(minute: Int) -> Text {
  "{date_of(minute / 1440)} {(minute / 60 % 24).zero_pad(2)}:{(minute % 60).zero_pad(2)}"
}

fn shown(minute: Int) -> Text {
  "{if minute < 1440 { "Thu" } else { "Fri" }} {written(minute)}"
}

fn span(minutes: Int) -> Text {
  if minutes < 0 { "-{span(-minutes)}" } else { "{minutes / 60}h{(minutes % 60).zero_pad(2)}" }
}

pub fn csv_of(unit: Int, shifts: [Shift]) -> Text {
  lines = rows_of(unit, shifts).map(row => {
    times = "{written(row.call)},{written(row.wrap)}"
    "{row.crew()},{row.shift.from.name},{times},{row.shift.to.name}\n"
  })

  "crew,location,call,wrap,wrap_location\n{lines.join("")}"
}

// A row of wraps.csv.
data Entry { unit: Int, planned: Int, actual: Int, who: Person? }

fn Entry.fits(self, row: Row) -> Bool {
  @unit == row.unit and @planned == row.wrap and (@who is none or @who == row.shift.who)
}

// Each unit's last good sheet, whether its latest rebuild gave that, and whether it sat out
// tonight.
pub data Office {
  sheets: [List<Row>?; 3] = [none, none, none],
  is_fresh: [Bool; 3] = [false; 3],
  is_skipped: [Bool; 3] = [false; 3],
  entries: List<Entry> = [],
}

pub fn Office.rebuild(edit self, unit: Int, shifts: [Shift], has_finished: Bool) {
  @is_skipped[unit] = false
  @is_fresh[unit] = has_finished
  if has_finished { @sheets[unit] = rows_of(unit, shifts) }
}

pub fn Office.skip(edit self, unit: Int) { @is_skipped[unit] = true }

// The run ended with the sheets that were kept before it, so its rebuilds count for nothing.
pub fn Office.keep_nothing(edit self, kept: [List<Row>?; 3]) {
  @sheets = kept
  for unit in 0..3 {
    if not @is_skipped[unit] { @is_fresh[unit] = false }
  }
}

fn Office.planned(self) -> List<Row> { @sheets.flat_map(sheet => sheet else []) }

pub type Whose = everyone | theirs | bos

// What the office hears of the nth call on the sheets. It may have the wrong name or too early an
// hour, and a later night's sheet may no longer have the call.
pub data Heard { nth: u8, whose: Whose, hour: Hour }
pub type News = List<Heard> where it.size <= 4

// A real wrap keeps the planned one's minute, so there are still no ties.
pub fn Office.note_down(edit self, heard: Heard) {
  rows = @planned()
  if rows.is_empty() { return }

  row = rows[Int(heard.nth) % rows.size]
  who: Person? = match heard.whose {
    :everyone => none
    :theirs => row.shift.who
    :bos => Person.bo
  }

  @entries.push(Entry {
    unit: row.unit,
    planned: row.wrap,
    actual: heard.hour * 60 + row.wrap % 60,
    who,
  })
}

pub fn Office.wraps_csv(self) -> Text {
  lines = @entries.map(entry => {
    times = "{written(entry.planned)},{written(entry.actual)}"
    "{unit_names[entry.unit].upper_ascii()},{times},{entry.who?.name else ""}\n"
  })

  "unit,planned,actual,crew\n{lines.join("")}"
}

fn Office.can_use(self, entry: Entry) -> Bool {
  fitted = @planned().filter(row => entry.fits(row))
  not fitted.is_empty() and fitted.all(row => row.call < entry.actual)
}

fn Office.as_wrapped(self, row: Row) -> Row {
  fitting = @entries.filter(entry => entry.fits(row) and @can_use(entry))
  entry = fitting.last_where(entry => entry.who is not none) else fitting.last() else return row
  Row { ..row, wrap: entry.actual, is_actual: true }
}

// `advice` is the line that's printed with --day, if it's short.
data Check { next: Row, title: Text, line: Text, is_listed: Bool, advice: Text }

fn Office.check(self, rows: [Row], at: Int) -> Check? {
  next = rows[at]
  var earlier = List<Row>()
  for index, row in rows {
    if row.shift.who == next.shift.who and (row.call, index) < (next.call, at) { earlier.push(row) }
  }

  last = try earlier.max_by(row => row.wrap)
  travel = travel_minutes(last.shift.to, next.shift.from)
  rest = next.call - last.wrap - (travel else 0)
  var notes = List<Text>()
  if last.wrap > next.call { notes.push("calls overlap") }
  if travel is none {
    notes.push("no travel time from {last.shift.to.name} to {next.shift.from.name}")
  }

  is_marked = (earlier + [next]).any(row => not @is_fresh[row.unit])
  if is_marked { notes.push("rests on stale times") }

  figures = if travel is some(minutes) {
    "{span(minutes)} {span(rest)}"
  } else {
    "? at most {span(rest)}"
  }

  caveat = if travel is none { " plus travel" } else { "" }
  due = "{written(last.wrap + (travel else 0) + 600)}{caveat}"
  earliest = if rest < 600 { "{due} " } else { "" }
  mark = if is_marked { " (rests on stale times)" } else { "" }
  wrapped = "{shown(last.wrap)} {unit_names[last.unit]}{last.mark()}"
  times = "{wrapped} {shown(next.call)} {unit_names[next.unit]}"
  is_shared = rows.any(row => row.shift.who == next.shift.who and row.unit != next.unit)
  Check {
    next,
    title: if rest < 600 { short } else if travel is none { undecided } else { enough },
    line: "{next.crew()} {times} {earliest}{figures} {notes.join("; ")}".trim(),
    is_listed: rest < 600 or travel is none or is_shared,
    advice: "{next.crew()}, {unit_names[next.unit]}: not before {due}{mark}\n",
  }
}

const short = "SHORT TURNAROUNDS"
const undecided = "UNDECIDED TURNAROUNDS"
const enough = "SHARED CREW WITH ENOUGH REST"

// The lines below the title and the header of the one section that starts like this, single-spaced.
fn lines_under(report: Str, title: Str) -> List<Text> {
  sections = report.split_text("\n\n").filter(section => section.starts_with(title))
  expect sections.size <= 1
  section = sections.first() else return []
  section.lines()[2..].map(line => line.words().list().join(" "))
}

// Checks the warning about names, and returns how many names it should have.
fn expect_names_to_check(report: Str, rows: [Row]) -> Int {
  firsts = [Person.bo, Person.b_o].filter_map(who => rows.find_where(row => row.shift.who == who))
  [one, other] = firsts.sorted() else {
    expect not report.contains("CHECK NAMES")
    return 0
  }

  expect report.count("CHECK NAMES") == 1
  expect report.contains(
    "\nCHECK NAMES: {rows[one].crew()} / {rows[other].crew()} may be one person.\n\n{short}\n"
  )
  2
}

// Checks the warnings about wraps, and returns how many there should be.
fn Office.expect_wraps_to_check(self, report: Str) -> Int {
  for at, entry in @entries {
    expect report.contains("\nCHECK WRAPS: line {at + 2} wasn't used: ") == not @can_use(entry)
  }

  unused = @entries.count(entry => not @can_use(entry))
  expect report.count("CHECK WRAPS") == unused
  unused
}

// Checks the whole report or a day's. Returns the exit code and the output of a run that asks for
// it.
pub fn Office.expect_report(self, report: Str, day: Day?) -> (Int, Text) {
  rows = @planned().map(row => @as_wrapped(row))
  for unit, name in unit_names {
    own = rows.filter(row => row.unit == unit and row.is_on(day))
    status = if @is_fresh[unit] {
      if @is_skipped[unit] { "built" } else { "fresh" }
    } else if @sheets[unit] is none {
      "NO SHEET"
    } else {
      "STALE"
    }

    expect report.count("\nUNIT {name}: {status}") == 1
    title = report.lines().first_where(line => line.starts_with("UNIT {name}:"))
    expect title?.ends_with(", not rebuilt") == (@is_skipped[unit] and @sheets[unit] is not none)
    expect report.contains("CHASE BEFORE PRINTING: {name} ") == not @is_fresh[unit]
    expect lines_under(report, "UNIT {name}:") == own.map(row => {
      moved = if row.shift.to == row.shift.from { "" } else { " to {row.shift.to.name}" }
      "{row.crew()} {shown(row.call)} {shown(row.wrap)}{row.mark()} {row.shift.from.name}{moved}"
    })
  }

  checks = List
    .filled_by(rows.size, at => @check(rows, at))
    .filter_map(check => check)
    .filter(check => check.next.is_on(day))
  for title in [short, undecided, enough] {
    listed = checks.filter(check => check.title == title and check.is_listed)
    expect lines_under(report, title).sorted() == listed.map(check => check.line).sorted()
  }

  fresh = @is_fresh.count(it => it)
  shorts = checks.count(check => check.title == short)
  unknowns = checks.count(check => check.title == undecided)
  names = expect_names_to_check(report, rows)
  wraps = @expect_wraps_to_check(report)
  is_day_off = day is not none and not rows.any(row => row.is_on(day))

  var summary = "{fresh} of 3 units fresh; {checks.size} turnaround"
  if checks.size != 1 { summary.add("s") }
  summary.add(" checked, {shorts} short, {unknowns} undecided")
  if names > 0 { summary.add("; {names} names to check") }
  if wraps > 0 {
    summary.add("; {wraps} wrap{if wraps > 1 { "s" } else { "" }} to check")
  }

  if is_day_off { summary.add("; no calls that day") }
  expect report.contains("\n{summary}.\nThe minimum rest is 10h00,")

  advice =
    checks.filter(check => day is not none and check.title == short).map(check => check.advice)
  is_clear = fresh == 3 and shorts + unknowns + names + wraps == 0 and not is_day_off
  (if is_clear { 0 } else { 1 }, "{summary}\n{advice.join("")}")
}
