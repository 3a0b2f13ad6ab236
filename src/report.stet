// The daily report, as plain text to print.
part report_rules

import printf
import unicode
import zone { Zone }
import ./clock_times
import ./merge { Merged, UnitSheet }
import ./names { Name }
import ./production { Production }
import ./real_wraps { UnusedRow }
import ./sheets { Call }
import ./turnarounds { Turnaround, Verdict }

fn clock(moment: Moment, time_zone: Zone) -> Text { time_zone.format("%a %F %H:%M", moment) }

fn hours(length: Duration) -> Text {
  // Any whole number of minutes is written exactly, with its sign.
  claim every h: u32 {
    every m in 0..60 {
      written = "{h}h{m.zero_pad(2)}"
      micros = (h * 60 + m) * 60_000_000
      (if length.micros() == micros { result == written })
        and (if length.micros() == -micros and micros > 0 { result == "-{written}" })
    }
  }

  minutes = length.seconds().abs() / 60
  "{if length < 0s { "-" } else { "" }}{minutes / 60}h{(minutes % 60).zero_pad(2)}"
}

// With no rows, the table is left out, header and all.
data Section { title: Text, header: List<Text>, rows: List<List<Text>>, if_empty: Text }

fn Section.text(self) -> Text {
  claim result.starts_with("\n{printf.replace_control_chars(@title)}\n")
  claim @rows.is_empty() or result.ends_with(unicode.format_table([@header] + @rows, []))

  body = if @rows.is_empty() {
    "{@if_empty}\n"
  } else {
    unicode.format_table([@header] + @rows, [])
  }

  "\n{printf.replace_control_chars(@title)}\n{body}"
}

fn status(unit: UnitSheet, time_zone: Zone) -> Text {
  claim result.starts_with("fresh") == (unit.standing is :fresh(_))
  claim result.starts_with("STALE") == (unit.standing is :stale(_, _))
  claim result.starts_with("NO SHEET") == (unit.standing is :no_sheet(_, _))
  claim if unit.standing is :skipped(sheet) {
    result == "built {clock(sheet.built_at, time_zone)}, not rebuilt"
  }

  match unit.standing {
    :fresh(sheet) => "fresh, built {clock(sheet.built_at, time_zone)}"
    :skipped(sheet) => "built {clock(sheet.built_at, time_zone)}, not rebuilt"
    :stale(sheet, reason) => "STALE, from {clock(sheet.built_at, time_zone)}: {reason}"
    :no_sheet(reason, why) => "NO SHEET: {reason}, and {why}"
  }
}

fn mark_on(call: Call) -> Str {
  claim result.contains("actual") == call.is_actual

  if call.is_actual { " (actual)" } else { "" }
}

fn call_row(call: Call, time_zone: Zone) -> List<Text> {
  claim result is [crew, start, wrap, location]
    and crew == call.crew.typed
    and start == clock(call.start, time_zone)
    and wrap == "{clock(call.wrap, time_zone)}{mark_on(call)}"
    and location.starts_with(call.location.typed)
    and (call.wrap_location.key == call.location.key
      or location.ends_with(call.wrap_location.typed))

  moved = if call.wrap_location.key == call.location.key {
    ""
  } else {
    " to {call.wrap_location.typed}"
  }

  [
    call.crew.typed,
    clock(call.start, time_zone),
    "{clock(call.wrap, time_zone)}{mark_on(call)}",
    "{call.location.typed}{moved}",
  ]
}

fn unit_section(unit: UnitSheet, calls: [Call], time_zone: Zone) -> Section {
  claim result.title == "UNIT {unit.name}: {status(unit, time_zone)}"

  // Each of the unit's calls has one row, and there are no others.
  claim result.rows.size == calls.size
  claim every at, call in calls { result.rows[at] == call_row(call, time_zone) }

  Section {
    title: "UNIT {unit.name}: {status(unit, time_zone)}",
    header: ["Crew", "Call", "Wrap", "Location"],
    rows: calls.map(call => call_row(call, time_zone)),
    if_empty: if unit.standing is :no_sheet(_, _) {
      "Its calls aren't known."
    } else {
      "No calls."
    },
  }
}

fn notes_on(turnaround: Turnaround) -> List<Text> {
  claim result.has("rests on stale times") == turnaround.rests_on_stale_times

  last = turnaround.last.call
  next = turnaround.next.call
  var notes = List<Text>()
  if next.start < last.wrap { notes.push("calls overlap") }
  if turnaround.travel is none {
    notes.push("no travel time from {last.wrap_location.typed} to {next.location.typed}")
  }

  if turnaround.rests_on_stale_times { notes.push("rests on stale times") }
  notes
}

// It's written as it would be typed on a sheet.
fn earliest_call(turnaround: Turnaround, production: Production) -> Text {
  claim result.ends_with(" plus travel") or turnaround.travel is not none

  first = clock_times.first_call_from(turnaround.rested_at(production.rules), production.time_zone)
  written = first.map(local => clock_times.written(local)) else "the year 10000"
  if turnaround.travel is none { "{written} plus travel" } else { written }
}

// The columns of a table of turnarounds.
table Column    | heading: Str {
  crew          | "Crew"
  last_wrap     | "Last wrap"
  next_call     | "Next call"
  earliest_call | "Earliest call"
  travel        | "Travel"
  rest          | "Rest"
  notes         | "Notes"
}

fn columns_for(verdict: Verdict) -> List<Column> {
  Column.all.filter(column => column != :earliest_call or verdict == :short)
}

fn Column.cell(self, turnaround: Turnaround, production: Production) -> Text {
  last = turnaround.last
  next = turnaround.next
  match self {
    :crew => next.call.crew.typed
    :last_wrap => "{clock(last.call.wrap, production.time_zone)} {last.unit}{mark_on(last.call)}"
    :next_call => "{clock(next.call.start, production.time_zone)} {next.unit}"
    :earliest_call => earliest_call(turnaround, production)
    :travel => turnaround.travel.map(minutes => hours(1m * Int(minutes))) else "?"
    :rest => "{if turnaround.travel is none { "at most " } else { "" }}{hours(turnaround.rest)}"
    :notes => notes_on(turnaround).join("; ")
  }
}

fn turnaround_row(turnaround: Turnaround, production: Production) -> List<Text> {
  claim result.size == if turnaround.verdict == :short { 7 } else { 6 }
  claim if turnaround.verdict == :short { result[3] == earliest_call(turnaround, production) }
  claim result is [crew, wrap, call, .., travel, rest, notes]
    and crew == turnaround.next.call.crew.typed
    and wrap
      == "{clock(turnaround.last.call.wrap, production.time_zone)} {turnaround.last.unit}{mark_on(turnaround.last.call)}"
    and call == "{clock(turnaround.next.call.start, production.time_zone)} {turnaround.next.unit}"
    and notes == notes_on(turnaround).join("; ")
    and if turnaround.travel is some(minutes) {
      travel == hours(1m * Int(minutes)) and rest == hours(turnaround.rest)
    } else {
      travel == "?" and rest == "at most {hours(turnaround.rest)}"
    }

  columns_for(turnaround.verdict).map(column => column.cell(turnaround, production))
}

fn turnaround_section(verdict: Verdict, listed: [Turnaround], production: Production) -> Section {
  claim result.title == title_for(verdict) and result.rows.size == listed.size
  claim every it in listed { result.rows.has(turnaround_row(it, production)) }
  claim every row in result.rows {
    any it in listed { row == turnaround_row(it, production) }
  }

  rows = listed
    .sorted_by(turnaround => turnaround.next.call.start)
    .map(turnaround => turnaround_row(turnaround, production))
  header: List<Text> = columns_for(verdict).map(column => "{column.heading}")
  title = match verdict {
    :short => "SHORT TURNAROUNDS"
    :unknown => "UNDECIDED TURNAROUNDS"
    :enough => "SHARED CREW WITH ENOUGH REST"
  }

  Section { title, header, rows, if_empty: "None." }
}

// Returns the keys of the people who work on more than one unit.
fn shared_crew(units: [UnitSheet]) -> Set<Text> {
  claim every crew: Text { result.has(crew) == is_shared(crew, units) }

  var first_unit = Map<Text, Int>(), shared = Set<Text>()
  for at, unit in units {
    invariant every crew, first in first_unit {
      0 <= first < at and is_on(crew, units[first].calls())
    }

    invariant every crew: Text { shared.has(crew) == is_shared(crew, units[..at]) }

    calls = unit.calls()
    for done, call in calls {
      invariant every crew, first in first_unit {
        0 <= first <= at and is_on(crew, units[first].calls())
      }

      invariant every crew: Text {
        is_on_any(crew, units[..at]) == (first_unit.get(crew) is some(first) and first < at)
      }

      invariant every crew: Text {
        if is_on(crew, calls[..done]) { first_unit.has(crew) }
      }

      invariant every crew: Text {
        shared.has(crew)
          == (is_shared(crew, units[..at])
            or (is_on(crew, calls[..done]) and is_on_any(crew, units[..at])))
      }

      if first_unit.get_or_insert(call.crew.key, at) != at { shared.add(call.crew.key) }
    }
  }

  shared
}

// One line, such as "2 of 3 units fresh; 40 turnarounds checked, 1 short, 0 undecided".
pub fn summary(merged: Merged) -> Text {
  fresh = merged.units.count(unit => unit.standing.counts_as_fresh())
  short = merged.turnarounds.count(turnaround => turnaround.verdict == :short)
  unknown = merged.turnarounds.count(turnaround => turnaround.verdict == :unknown)
  units = merged.units.size.with_noun("unit", "units")
  checked = merged.turnarounds.size.with_noun("turnaround", "turnarounds")
  alike = merged.look_alikes.sum(group => group.size)
  unused = merged.wraps.unused.size
  var text = "{fresh} of {units} fresh; {checked} checked, "
  text.add("{short.with_commas()} short, {unknown.with_commas()} undecided")
  if alike > 0 { text.add("; {alike.with_commas()} names to check") }
  if unused > 0 { text.add("; {unused.with_noun("wrap", "wraps")} to check") }
  if merged.is_empty_day() { text.add("; no calls that day") }
  text
}

// It's a table of one cell, so that any control character is shown as it is in the units' lists.
fn safe_line(text: Str) -> Text { unicode.format_table([[text]], []) }

fn call_to_push(turnaround: Turnaround, production: Production) -> Text {
  who = "{turnaround.next.call.crew.typed}, {turnaround.next.unit}"
  mark = if turnaround.rests_on_stale_times { " (rests on stale times)" } else { "" }
  safe_line("{who}: not before {earliest_call(turnaround, production)}{mark}").trim_suffix("\n")
}

// A line for each short turnaround, in the order of their calls in the units' lists.
pub fn calls_to_push(merged: Merged, production: Production) -> List<Text> {
  claim result.size == merged.turnarounds.count(it => it.verdict == :short)
  claim every it in merged.turnarounds {
    if it.verdict == :short { result.has(call_to_push(it, production)) }
  }

  var short = merged.turnarounds.filter(it => it.verdict == :short)
  short.sort_by_int(it => it.next.position)
  short.map(it => call_to_push(it, production))
}

fn wrap_warning(row: UnusedRow) -> Text {
  safe_line("CHECK WRAPS: line {row.line} wasn't used: {row.reason}.")
}

fn name_warning(group: [Name]) -> Text {
  spellings = group.map(name => name.typed).join(" / ")
  safe_line("CHECK NAMES: {spellings} may be one person.")
}

fn heading(merged: Merged, production: Production, now: Moment) -> Text {
  claim every unit in merged.units {
    if unit.standing is :stale(_, _) {
      result.contains("CHASE BEFORE PRINTING: {unit.name} is stale.\n")
    }
  }

  claim result.ends_with(
    merged.wraps.unused.flat_map(row => wrap_warning(row).bytes)
      + merged.look_alikes.flat_map(group => name_warning(group).bytes)
  )

  date = merged.day.map(day => zone.format(" for %a %F", day.date.start_of_day())) else ""
  var text = """
    DAILY CALL REPORT{date}, merged {clock(now, production.time_zone)}
    {summary(merged)}.
    The minimum rest is {hours(1m * Int(production.rules.minimum_rest))}, after travel.
    A person's first call on these sheets has no wrap to be checked against.\n
    """
  for unit in merged.units {
    match unit.standing {
      :fresh(_) | :skipped(_) => {}
      :stale(_, _) => text.add("CHASE BEFORE PRINTING: {unit.name} is stale.\n")
      :no_sheet(_, _) => {
        text.add("CHASE BEFORE PRINTING: {unit.name} has no sheet, so no check counts its calls.\n")
      }
    }
  }

  spec start = text.bytes
  for at, row in merged.wraps.unused {
    invariant text.bytes
      == start + merged.wraps.unused[..at].flat_map(done => wrap_warning(done).bytes)

    text.add(wrap_warning(row))
  }

  spec middle = text.bytes
  for at, group in merged.look_alikes {
    invariant text.bytes
      == middle + merged.look_alikes[..at].flat_map(done => name_warning(done).bytes)

    text.add(name_warning(group))
  }

  text
}

fn turnaround_sections(merged: Merged, production: Production) -> List<Section> {
  // Every short or undecided turnaround is listed, and so is every one of the shared crew's.
  claim every it in merged.turnarounds {
    if it.verdict != :enough or is_shared(it.next.call.crew.key, merged.units) {
      any section in result {
        section.title == title_for(it.verdict) and section.rows.has(turnaround_row(it, production))
      }
    }
  }

  // Nothing is listed but a turnaround, under its own verdict.
  claim every section in result {
    every row in section.rows {
      any it in merged.turnarounds {
        section.title == title_for(it.verdict) and row == turnaround_row(it, production)
      }
    }
  }

  shared = shared_crew(merged.units)
  short = merged.turnarounds.filter(it => it.verdict == :short)
  unknown = merged.turnarounds.filter(it => it.verdict == :unknown)
  enough =
    merged.turnarounds.filter(it => it.verdict == :enough and shared.has(it.next.call.crew.key))

  var sections: List<Section> = [turnaround_section(:short, short, production)]
  if not unknown.is_empty() {
    sections.push(turnaround_section(:unknown, unknown, production))
  }

  sections.push(turnaround_section(:enough, enough, production))
  sections
}

pub fn render(merged: Merged, production: Production, now: Moment) -> Text {
  // The report is these parts, each once, and nothing else.
  claim result.bytes
    == heading(merged, production, now).bytes
      + turnaround_sections(merged, production).flat_map(section => section.text().bytes)
      + merged.units.flat_map(
        unit => unit_section(
          unit,
          merged.calls_of(unit, production.time_zone),
          production.time_zone,
        ).text().bytes
      )

  time_zone = production.time_zone
  var text = heading(merged, production, now)
  spec start = text.bytes
  sections = turnaround_sections(merged, production)
  for at, section in sections {
    invariant text.bytes == start + sections[..at].flat_map(done => done.text().bytes)

    text.add(section.text())
  }

  spec middle = text.bytes
  for at, unit in merged.units {
    invariant text.bytes
      == middle + merged.units[..at].flat_map(
        done => unit_section(done, merged.calls_of(done, time_zone), time_zone).text().bytes
      )

    text.add(unit_section(unit, merged.calls_of(unit, time_zone), time_zone).text())
  }

  text
}
