// The daily report, as plain text to print.
import printf
import unicode
import zone { Zone }
import ./merge { Merged, UnitSheet }
import ./production { Production }
import ./sheets { Call }
import ./turnarounds { Turnaround }

fn clock(moment: Moment, time_zone: Zone) -> Text { time_zone.format("%a %F %H:%M", moment) }

fn hours(length: Duration) -> Text {
  minutes = length.seconds().abs() / 60
  "{if length < 0s { "-" } else { "" }}{minutes / 60}h{(minutes % 60).zero_pad(2)}"
}

// With no rows, the table is left out, header and all.
fn section(title: Str, header: List<Text>, rows: List<List<Text>>, if_empty: Str) -> Text {
  body = if rows.is_empty() { "{if_empty}\n" } else { unicode.format_table([header] + rows, []) }
  "\n{printf.replace_control_chars(title)}\n{body}"
}

fn status(unit: UnitSheet, time_zone: Zone) -> Text {
  match unit.standing {
    :fresh(sheet) => "fresh, built {clock(sheet.built_at, time_zone)}"
    :stale(sheet, failure) => "STALE, from {clock(sheet.built_at, time_zone)}: {failure.reason()}"
    :no_sheet(failure, why) => "NO SHEET: {failure.reason()}, and {why}"
  }
}

fn call_row(call: Call, time_zone: Zone) -> List<Text> {
  moved = if call.wrap_location.key == call.location.key {
    ""
  } else {
    " to {call.wrap_location.typed}"
  }

  [
    call.crew.typed,
    clock(call.start, time_zone),
    clock(call.wrap, time_zone),
    "{call.location.typed}{moved}",
  ]
}

fn unit_section(unit: UnitSheet, time_zone: Zone) -> Text {
  section(
    "UNIT {unit.name}: {status(unit, time_zone)}",
    ["Crew", "Call", "Wrap", "Location"],
    unit.calls().map(call => call_row(call, time_zone)),
    if unit.standing is :no_sheet(_, _) { "Its calls aren't known." } else { "No calls." },
  )
}

fn turnaround_row(turnaround: Turnaround, time_zone: Zone) -> List<Text> {
  last = turnaround.last.call
  next = turnaround.next.call
  var notes = List<Text>()
  if next.start < last.wrap { notes.push("calls overlap") }
  if turnaround.travel is none {
    notes.push("no travel time from {last.wrap_location.typed} to {next.location.typed}")
  }

  if turnaround.rests_on_stale_times { notes.push("rests on stale times") }

  [
    next.crew.typed,
    "{clock(last.wrap, time_zone)} {turnaround.last.unit}",
    "{clock(next.start, time_zone)} {turnaround.next.unit}",
    turnaround.travel.map(minutes => hours(1m * Int(minutes))) else "?",
    "{if turnaround.travel is none { "at most " } else { "" }}{hours(turnaround.rest)}",
    notes.join("; "),
  ]
}

fn turnaround_section(title: Str, listed: [Turnaround], time_zone: Zone) -> Text {
  rows = listed
    .sorted_by(turnaround => turnaround.next.call.start)
    .map(turnaround => turnaround_row(turnaround, time_zone))
  section(title, ["Crew", "Last wrap", "Next call", "Travel", "Rest", "Notes"], rows, "None.")
}

// Returns the keys of the people who work on more than one unit.
fn shared_crew(units: [UnitSheet]) -> Set<Text> {
  var first_unit = Map<Text, Int>(), shared = Set<Text>()
  for at, unit in units {
    for call in unit.calls() {
      if first_unit.get_or_insert(call.crew.key, at) != at { shared.add(call.crew.key) }
    }
  }

  shared
}

// One line, such as "2 of 3 units fresh; 40 turnarounds checked, 1 short, 0 undecided".
pub fn summary(merged: Merged) -> Text {
  fresh = merged.units.count(unit => unit.standing is :fresh(_))
  short = merged.turnarounds.count(turnaround => turnaround.verdict == :short)
  unknown = merged.turnarounds.count(turnaround => turnaround.verdict == :unknown)
  units = merged.units.size.with_noun("unit", "units")
  checked = merged.turnarounds.size.with_noun("turnaround", "turnarounds")
  "{fresh} of {units} fresh; {checked} checked, {short.with_commas()} short, {unknown.with_commas()} undecided"
}

fn heading(merged: Merged, production: Production, now: Moment) -> Text {
  var text = """
    DAILY CALL REPORT, merged {clock(now, production.time_zone)}
    {summary(merged)}.
    The minimum rest is {hours(1m * Int(production.rules.minimum_rest))}, after travel.
    A person's first call on these sheets has no wrap to be checked against.\n
    """
  for unit in merged.units {
    match unit.standing {
      :fresh(_) => {}
      :stale(_, _) => text.add("CHASE BEFORE PRINTING: {unit.name} is stale.\n")
      :no_sheet(_, _) => {
        text.add("CHASE BEFORE PRINTING: {unit.name} has no sheet, so no check counts its calls.\n")
      }
    }
  }

  text
}

pub fn render(merged: Merged, production: Production, now: Moment) -> Text {
  time_zone = production.time_zone
  shared = shared_crew(merged.units)
  short = merged.turnarounds.filter(it => it.verdict == :short)
  unknown = merged.turnarounds.filter(it => it.verdict == :unknown)
  enough =
    merged.turnarounds.filter(it => it.verdict == :enough and shared.has(it.next.call.crew.key))

  var text = heading(merged, production, now)
  text.add(turnaround_section("SHORT TURNAROUNDS", short, time_zone))
  if not unknown.is_empty() {
    text.add(turnaround_section("UNDECIDED TURNAROUNDS", unknown, time_zone))
  }

  text.add(turnaround_section("SHARED CREW WITH ENOUGH REST", enough, time_zone))
  for unit in merged.units { text.add(unit_section(unit, time_zone)) }
  text
}
