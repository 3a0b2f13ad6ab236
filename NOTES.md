# Notes

## Open questions about the spec
None.

## Rules that must always hold
1. A turnaround is flagged exactly when the time from the person's latest wrap on any unit, less
   the travel to the next call's location, is below the minimum rest. A real wrap replaces the
   sheet's, here and in every other rule.
2. Nobody is called back too soon after any of their wraps, or booked in two places at once,
   without the report flagging them.
3. Every crew call on every sheet appears once in the report, under its own unit.
4. A unit whose builder crashed or timed out is never shown as freshly built. Nothing that its
   builder printed is merged or kept, and it keeps its previous sheet.
5. A check that involves a stale sheet is still made, and is marked as resting on stale times.
6. Reports and sheets are saved only after every unit's rebuild has exited.
7. A schedule that the built-in builder accepts never gives a call of more than 24 hours, as
   written.
8. Crew names that look alike never pass with exit code 0, and the warning never changes a call or a
   turnaround.
9. Every real wrap is used, beaten by another row, or listed to check. None changes a kept sheet.
10. A day's report has exactly the whole report's calls and turnarounds for that date, with the same
    rest, verdict and stale mark. Rules 2 and 3 are about the whole report, which is always saved.
11. A call at its earliest time isn't short after that wrap, and any sooner one is.
12. With `--only`, no other unit's builder is started.
13. A skipped unit's kept sheet keeps its calls, and the time when it was built.
14. A unit whose last rebuild failed, was interrupted or wasn't kept never counts as fresh when it's
    skipped.
15. A row of wraps.csv is never taken as everyone's while it has a value that isn't read, unless the
    file has a `crew` column.
16. An older run never replaces or removes what a newer one saved.

## Other rules
- Only wraps on the merged sheets are checked, so a person's first call on them has no turnaround,
  and the report says so. out/report.txt lists every day that's on the sheets.
- Every next call has a turnaround, even a move within one working day or a call on the same unit.
- A check involves a stale sheet if the call, or any of that person's earlier calls, is on one. An
  earlier wrap counts even if it isn't the latest, since its stale time is what ruled it out.
- People, locations and units are matched by name, ignoring case (so i, ı, I and İ are one letter),
  extra spaces, spaces beside punctuation, invisible characters and the style of an apostrophe or a
  dash. Any other difference makes another name, even an accent or the space in De Souza. Two people
  with the same name need to be told apart on the sheets.
- Symbols, such as + and ~, count as punctuation, both in matching names and in finding those that
  look alike. A Greek iota subscript is matched as the letter ι, and so isn't an accent.
- Each name to check is shown once, as it's first typed in the units' lists. The names on a line,
  and the lines, come in that order.
- A travel time that isn't listed is never guessed. The turnaround is short if it would be even with
  no travel, and otherwise it's listed as undecided. Staying at one location takes no time.
- Calls that overlap, or a row that's repeated, give a negative rest, and are flagged. If several
  calls share the latest wrap, the one that's worst for the person counts.
- Rest is real elapsed time. A time that the clocks show twice is read as the earlier call or the
  later wrap, and one that they skip makes the sheet invalid.
- A rebuild also fails if its builder prints an invalid sheet, even in one row, or exits while a
  process that it started is still running.
- A header with no rows is a fresh sheet with no calls, since a unit can have a day off. It replaces
  the last good one.
- The built-in builder refuses a whole schedule for one row with a blank in a column that it needs,
  or with an end that isn't after its start as written, even on the night that the clocks go back.
- A heading that's repeated, apart from ASCII case and the spaces around it, makes a file invalid
  even if its column isn't used. Blank headings may be repeated.
- A stale sheet is the unit's last good one, however old, with its own dates. The report says when
  it was built. A unit with none that can be read is listed as NO SHEET.
- A skipped unit's sheet counts as fresh however old it is, unless the unit has a note, even one
  that can't be read. If a note can't be given its reason, or be removed, that's logged, the unit
  stays stale when it's skipped, and the exit code doesn't change.
- A run that stops just after saving a unit's note leaves it stale, though no builder had started.
  A unit whose name is too long for a note's file is always stale when it's skipped.
- A sheet that an earlier version kept with two headings for one column still serves as a stale one
  (rule 4). It's read as it was then, with `wrap_location` and not `Wrap Location`.
- Turnarounds with enough rest are listed only for people who are on more than one unit. In a day's
  report too, that's on any dates.
- A schedule's path that ends in `/` or `/.` is refused, since it can't be a file's. A builder is
  given the path without its `.` parts and doubled slashes.
- A unit's calls are listed in its builder's order.
- A run reads the settings and wraps.csv when its turn comes, and its age counts from then. One that
  loses out/ exits with 2 even if no newer run has come.
- A row of wraps.csv is blank if all its cells are, however many it has, even above the header. A
  file with no header can't be read, even if it's empty. Nor can one with any other row that has
  too few or too many cells.
- A cell or a heading in wraps.csv is blank if it has only spaces and invisible characters. With no
  `crew` column, only the first value in another column is named, with its line.
- A row that's left out beats no other. Its `actual` is tested against every call that it fits, even
  one for which another row would beat it. Rows to check are listed in the file's order.
- A wrap is marked "(actual)" even if it's the same as the planned one.
- The earliest call is measured from the one wrap that its turnaround shows, with that wrap's
  travel. If it's too late to be typed, it's given as "the year 10000".
- A day's report is saved after the whole one, and not at all if that fails. Only another run for
  that day replaces it.
