// The daily report, as plain text to print.
import printf
import unicode
import zone { Zone }
import ./merge { Merged, UnitSheet }
import ./production { Production }
import ./sheets { Call }
import ./turnarounds { Turnaround }

fn clock(moment: Moment, time_zone: Zone) -> Text { time_zone.format("%a %F %H:%M", moment) }

fn hours(length: Duration) -> Text {
  minutes = length.seconds().abs() / 60
  "{if length < 0s { "-" } else { "" }}{minutes / 60}h{(minutes % 60).zero_pad(2)}"
}

// With no rows, the table is left out, header and all.
data Section { title: Text, header: List<Text>, rows: List<List<Text>>, if_empty: Text }

fn Section.text(self) -> Text {
  claim result.starts_with("\n{printf.replace_control_chars(@title)}\n")
  claim @rows.is_empty() or result.ends_with(unicode.format_table([@header] + @rows, []))

  body = if @rows.is_empty() {
    "{@if_empty}\n"
  } else {
    unicode.format_table([@header] + @rows, [])
  }

  "\n{printf.replace_control_chars(@title)}\n{body}"
}

fn status(unit: UnitSheet, time_zone: Zone) -> Text {
  claim result.starts_with("fresh") == (unit.standing is :fresh(_))
  claim result.starts_with("STALE") == (unit.standing is :stale(_, _))
  claim result.starts_with("NO SHEET") == (unit.standing is :no_sheet(_, _))

  match unit.standing {
    :fresh(sheet) => "fresh, built {clock(sheet.built_at, time_zone)}"
    :stale(sheet, failure) => "STALE, from {clock(sheet.built_at, time_zone)}: {failure.reason()}"
    :no_sheet(failure, why) => "NO SHEET: {failure.reason()}, and {why}"
  }
}

fn call_row(call: Call, time_zone: Zone) -> List<Text> {
  claim result is [crew, start, wrap, location]
    and crew == call.crew.typed
    and start == clock(call.start, time_zone)
    and wrap == clock(call.wrap, time_zone)
    and location.starts_with(call.location.typed)
    and (call.wrap_location.key == call.location.key
      or location.ends_with(call.wrap_location.typed))

  moved = if call.wrap_location.key == call.location.key {
    ""
  } else {
    " to {call.wrap_location.typed}"
  }

  [
    call.crew.typed,
    clock(call.start, time_zone),
    clock(call.wrap, time_zone),
    "{call.location.typed}{moved}",
  ]
}

fn unit_section(unit: UnitSheet, time_zone: Zone) -> Section {
  claim result.title == "UNIT {unit.name}: {status(unit, time_zone)}"

  // Each of the unit's calls has one row, and there are no others.
  claim result.rows.size == unit.calls().size
  claim every at, call in unit.calls() { result.rows[at] == call_row(call, time_zone) }

  Section {
    title: "UNIT {unit.name}: {status(unit, time_zone)}",
    header: ["Crew", "Call", "Wrap", "Location"],
    rows: unit.calls().map(call => call_row(call, time_zone)),
    if_empty: if unit.standing is :no_sheet(_, _) {
      "Its calls aren't known."
    } else {
      "No calls."
    },
  }
}

fn turnaround_row(turnaround: Turnaround, time_zone: Zone) -> List<Text> {
  last = turnaround.last.call
  next = turnaround.next.call
  var notes = List<Text>()
  if next.start < last.wrap { notes.push("calls overlap") }
  if turnaround.travel is none {
    notes.push("no travel time from {last.wrap_location.typed} to {next.location.typed}")
  }

  if turnaround.rests_on_stale_times { notes.push("rests on stale times") }

  [
    next.crew.typed,
    "{clock(last.wrap, time_zone)} {turnaround.last.unit}",
    "{clock(next.start, time_zone)} {turnaround.next.unit}",
    turnaround.travel.map(minutes => hours(1m * Int(minutes))) else "?",
    "{if turnaround.travel is none { "at most " } else { "" }}{hours(turnaround.rest)}",
    notes.join("; "),
  ]
}

fn turnaround_section(title: Str, listed: [Turnaround], time_zone: Zone) -> Section {
  rows = listed
    .sorted_by(turnaround => turnaround.next.call.start)
    .map(turnaround => turnaround_row(turnaround, time_zone))
  Section {
    title,
    header: ["Crew", "Last wrap", "Next call", "Travel", "Rest", "Notes"],
    rows,
    if_empty: "None.",
  }
}

// Returns the keys of the people who work on more than one unit.
fn shared_crew(units: [UnitSheet]) -> Set<Text> {
  var first_unit = Map<Text, Int>(), shared = Set<Text>()
  for at, unit in units {
    for call in unit.calls() {
      if first_unit.get_or_insert(call.crew.key, at) != at { shared.add(call.crew.key) }
    }
  }

  shared
}

// One line, such as "2 of 3 units fresh; 40 turnarounds checked, 1 short, 0 undecided".
pub fn summary(merged: Merged) -> Text {
  fresh = merged.units.count(unit => unit.standing is :fresh(_))
  short = merged.turnarounds.count(turnaround => turnaround.verdict == :short)
  unknown = merged.turnarounds.count(turnaround => turnaround.verdict == :unknown)
  units = merged.units.size.with_noun("unit", "units")
  checked = merged.turnarounds.size.with_noun("turnaround", "turnarounds")
  "{fresh} of {units} fresh; {checked} checked, {short.with_commas()} short, {unknown.with_commas()} undecided"
}

fn heading(merged: Merged, production: Production, now: Moment) -> Text {
  var text = """
    DAILY CALL REPORT, merged {clock(now, production.time_zone)}
    {summary(merged)}.
    The minimum rest is {hours(1m * Int(production.rules.minimum_rest))}, after travel.
    A person's first call on these sheets has no wrap to be checked against.\n
    """
  for unit in merged.units {
    match unit.standing {
      :fresh(_) => {}
      :stale(_, _) => text.add("CHASE BEFORE PRINTING: {unit.name} is stale.\n")
      :no_sheet(_, _) => {
        text.add("CHASE BEFORE PRINTING: {unit.name} has no sheet, so no check counts its calls.\n")
      }
    }
  }

  text
}

fn turnaround_sections(merged: Merged, time_zone: Zone) -> List<Section> {
  shared = shared_crew(merged.units)
  short = merged.turnarounds.filter(it => it.verdict == :short)
  unknown = merged.turnarounds.filter(it => it.verdict == :unknown)
  enough =
    merged.turnarounds.filter(it => it.verdict == :enough and shared.has(it.next.call.crew.key))

  var sections: List<Section> = [turnaround_section("SHORT TURNAROUNDS", short, time_zone)]
  if not unknown.is_empty() {
    sections.push(turnaround_section("UNDECIDED TURNAROUNDS", unknown, time_zone))
  }

  sections.push(turnaround_section("SHARED CREW WITH ENOUGH REST", enough, time_zone))
  sections
}

pub fn render(merged: Merged, production: Production, now: Moment) -> Text {
  // The report is these parts, each once, and nothing else.
  claim result.bytes
    == heading(merged, production, now).bytes
      + turnaround_sections(merged, production.time_zone).flat_map(section => section.text().bytes)
      + merged.units.flat_map(unit => unit_section(unit, production.time_zone).text().bytes)

  time_zone = production.time_zone
  var text = heading(merged, production, now)
  spec start = text.bytes
  sections = turnaround_sections(merged, time_zone)
  for at, section in sections {
    invariant text.bytes == start + sections[..at].flat_map(done => done.text().bytes)

    text.add(section.text())
  }

  spec middle = text.bytes
  for at, unit in merged.units {
    invariant text.bytes
      == middle + merged.units[..at].flat_map(done => unit_section(done, time_zone).text().bytes)

    text.add(unit_section(unit, time_zone).text())
  }

  text
}
