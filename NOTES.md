# Notes

## Rules that must always hold
1. A turnaround is flagged exactly when the time from the person's latest wrap on any unit, less
   the travel to the next call's location, is below the minimum rest. A real wrap replaces the
   sheet's, here and in every other rule.
2. Nobody is called back too soon after any of their wraps, or booked in two places at once,
   without the report flagging them.
3. Every crew call on every sheet appears once in the report, under its own unit.
4. A unit whose builder crashed or timed out is never shown as freshly built. Nothing that its
   builder printed is merged or kept, and it keeps its previous sheet.
5. A check that involves a stale sheet is still made, and is marked as resting on stale times.
6. Reports and sheets are saved only after every unit's rebuild has exited.
7. A schedule that the built-in builder accepts never gives a call of more than 24 hours, as
   written.
8. Crew names that look alike never pass with exit code 0, and the warning never changes a call or a
   turnaround.
9. Every real wrap is used, beaten by another row, or listed to check, and none changes a kept
   sheet. Unless wraps.csv has a `crew` column, a row with a value that isn't read is never taken as
   everyone's.
10. A day's report has exactly the whole report's calls and turnarounds for that date, with the same
    rest, verdict and stale mark. Rules 2 and 3 are about the whole report, which is always saved.
11. A call at its earliest time isn't short after that wrap, and any sooner one is.
12. A skipped unit's builder isn't started, and its kept sheet keeps its calls and the time when it
    was built. It never counts as fresh if its last rebuild failed, was interrupted or wasn't kept.
13. An older run never replaces or removes what a newer one saved.

## Other rules
**Turnarounds**
- Every next call has one, even a move within one working day or a call on the same unit. Those with
  enough rest are listed only for people who are on more than one unit, on any dates.
- A check involves a stale sheet if the call, or any of that person's earlier calls, is on one. An
  earlier wrap counts even if it isn't the latest, since its stale time is what ruled it out.
- Staying at one location takes no time. A travel time that isn't listed is never guessed, so the
  turnaround is short if it would be even with no travel.
- Calls that overlap, or a row that's repeated, give a negative rest, and are flagged. If several
  calls share the latest wrap, the one that's worst for the person counts.
- Rest is real elapsed time. A time that the clocks show twice is read as the earlier call or the
  later wrap, and one that they skip makes the sheet invalid.
- The earliest call is measured from the one wrap that its turnaround shows, with that wrap's
  travel, or is followed by "plus travel" if that isn't listed. Someone who's only rested the second
  time round a repeated hour waits until it's over. A time too late to be typed is "the year 10000".

**Names**
- People, locations and units are matched ignoring case (so i, ı, I and İ are one letter), extra
  spaces, spaces beside punctuation, invisible characters and the style of an apostrophe or a dash.
  Any other difference makes another name, even an accent or the space in De Souza. Two people with
  the same name need to be told apart on the sheets.
- Two crew names on the merged sheets, stale ones too, look alike if they'd match without spaces,
  punctuation, and accents on Latin or Greek letters. In both rules, symbols such as + and ~ are
  punctuation, and a Greek iota subscript is the letter ι.
- Each name to check is shown once, as it's first typed in the units' lists, and in that order. The
  warnings end the report's heading, the summary counts the names, and they can't be turned off.

**Settings, schedules and sheets**
- A unit's name can't have a slash or a control character. A schedule's path can't begin with a
  slash, have a `..` part, or end in `/` or `/.`. It may have `.` parts and doubled slashes, and a
  builder is given it without them.
- Headings in every CSV file match ignoring case, spaces, hyphens and underscores, and two for one
  column make the file invalid. So does any other heading that's repeated, apart from ASCII case and
  the spaces around it, unless it's blank.
- The built-in builder refuses a whole schedule for one row with a blank in a column that it needs,
  or with an end that isn't after its start. That, and a day's 24 hours from the earliest start to
  the latest end of anyone's scenes, are as written, whatever the clocks do.
- It gives a call of its own to a scene that would put someone in two places at once.
- Another builder's calls may be of any length, and each row is one person, even if the name has a
  comma or a line break. One invalid row fails the rebuild. A unit's calls are listed in its
  builder's order.
- A stale sheet is the unit's last good one, however old, with its own dates, and the report says
  when it was built. A failed or skipped unit with none that can be read is NO SHEET.
- A sheet that an earlier version kept with two headings for one column still serves (rule 4). It's
  read as it was then, with `wrap_location` and not `Wrap Location`.

**Real wraps**
- A row fits calls on stale sheets too. Its wrap is marked "(actual)", even if it's as planned.
- A row is left out whole if it fits no call, has a missing or invalid value, or its `actual` isn't
  after the start of every call that it fits, even one for which another row would beat it. It then
  beats no other. Such rows are listed in the file's order, and the summary counts them.
- A row is skipped if all its cells are blank, however many it has, even above the header. A cell or
  a heading is blank if it has only spaces and invisible characters.
- The file can't be read if it has no header with `unit`, `planned` and `actual`, or has a row with
  too few or too many cells. Nor can it if it has no `crew` column and any other column has a value,
  even under a blank heading. The first such value's heading and line are then named.

**Runs**
- A repeated option, even with the same value, an `--only` that names no unit, or a wraps.csv that
  can't be read gives exit code 2, and nothing is built or saved.
- A skipped unit's title says when its sheet was built, and ends "not rebuilt". It's stale exactly
  if it has a note, even one that can't be read, or whose builder never got to start. So one whose
  name is too long for a note's file always is.
- A note is empty, or says why the rebuild failed. It's in sheets/, or in out/ if sheets/ refuses
  it. If both do, the run exits with 2 and builds nothing. If a note can't be given its reason, or
  be removed, that's logged, and the exit code doesn't change.
- A run reads the settings and wraps.csv when its turn comes, and its age counts from then. If out/
  is then moved, deleted or replaced, even with the whole folder, a newer run doesn't wait. The
  older saves nothing more and exits with 2, even if no newer one has come.
- A day's report goes by the production's time zone, and its turnarounds run from wraps of any date.
  Stale or missing sheets, and names and wraps to check, count whatever their date. It's saved after
  the whole report, which has every day, and not at all if that fails.
- A day's short turnarounds are printed in the order of the units' lists, and a marked one ends
  "(rests on stale times)". With no calls, the summary ends "; no calls that day".
