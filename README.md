# callmerge

A film sometimes shoots with several units, and some of the crew move between them. callmerge is for
the production office that has to see that they all get their rest. Each night it rebuilds every
unit's call sheet from that unit's schedule, merges the sheets into one report, and flags each short
turnaround.

A *turnaround* runs from a person's latest wrap on any unit to their next call. It's *short* if that
time, less the travel, is below the minimum rest. If a unit's rebuild fails, its previous sheet is
used and marked *stale*, and so are the checks that rest on it.

## Running it
callmerge runs on Linux. Build it, and merge the example film:

    stet release -o out/callmerge
    out/callmerge merge example

It logs each unit's outcome to standard error, and then prints a summary:

    info: sheet rebuilt unit="Main" calls=4
    info: sheet rebuilt unit="Second" calls=2
    info: sheet rebuilt unit="Splinter" calls=1
    3 of 3 units fresh; 3 turnarounds checked, 1 short, 0 undecided

The report is saved as example/out/report.txt. Above each unit's calls and wraps, it has this:

    SHORT TURNAROUNDS
    Crew     Last wrap                  Next call                    Earliest call     Travel  Rest   Notes
    Ann Lee  Thu 2027-01-07 20:00 Main  Fri 2027-01-08 07:00 Second  2027-01-08 07:45  0h45    10h15

The example exits with 1 because of that row. After 45 minutes of travel, Ann gets only 10h15 of the
11 hours that she's due. Move her first scene in example/schedules/second.csv to 07:45, the earliest
call that leaves her rested, and it exits with 0.

The report also has these things to chase:
- A turnaround is *undecided* if it would be enough with no travel, but its travel isn't listed.
- `CHASE BEFORE PRINTING` names a unit whose sheet is stale, or that has no sheet.
- `CHECK NAMES` gives names that look alike, such as Zoë Ng and Zoe Ng. They count as two people, so
  the night between them isn't checked. If they really are two, add a role to one name.
- `CHECK WRAPS` gives a line of wraps.csv that wasn't used, and says why.

## The files to write
A production has a folder like [the example's](example). Times in it are like `2027-01-08 06:30`.

**production.json** has the settings:
- `time_zone` is the zone of every time, and `minimum_rest_minutes` is the rest that's due.
- Each of the `units` has a `name`, the path of its `schedule` inside the folder, and optionally
  `timeout_seconds`, which is how long its rebuild may take (60 by default).
- Each route in `travel` has `from`, `to` and `minutes`. It serves both ways unless the way back is
  listed too.
- `max_sheet_bytes` is the size at which a runaway builder is stopped (64 MiB by default).

**Each unit's schedule** is a CSV file with a row for each scene:

    day,location,start,end,crew
    13,Studio,2027-01-07 08:00,2027-01-07 13:00,Ann Lee; Bo Okafor
    13,Studio,2027-01-07 14:00,2027-01-07 20:00,Ann Lee

On each shooting `day`, a person is called for their first scene and wraps after their last.
Separate names with `;` or a line break. A schedule is refused if a crew cell has a comma, or if one
day's scenes run for more than 24 hours. Keep the day just shot in the schedule, since only wraps
that are on the sheets can be checked.

**wraps.csv** is optional, and has the times at which people really wrapped:

    unit,planned,actual,crew
    Main,2027-01-07 20:00,2027-01-07 21:30,
    Main,2027-01-07 20:00,2027-01-07 22:00,Ann Lee

A row fits that unit's calls whose wrap on the sheet is `planned`. It's for everyone, unless `crew`
has one person's name, so keep the comma before a blank one. `actual` then replaces their wrap in
every check and report, until you delete the row. A named row beats a blank one, and otherwise the
last row counts. When you take a day out of a schedule, or change its wrap there, delete its rows.

callmerge writes only in the folder **out/**, where it keeps the reports, and each unit's last good
sheet in sheets/. A file named UNIT.failed is a note that a rebuild has begun since that unit's
sheet was kept. Two runs on one folder take turns.

## Options
`callmerge build SCHEDULE` prints one unit's sheet. `callmerge merge FOLDER` takes these options,
each at most once:

- **`--day 2027-01-08`** also saves out/2027-01-08.txt, which has only the calls that start on that
  date and the turnarounds that lead to them. The summary and the exit code are then that day's, and
  each short turnaround gets a line such as `Ann Lee, Second: not before 2027-01-08 07:45`.
- **`--only Second`** rebuilds that unit alone. The others are skipped, and merged with their kept
  sheets. A skipped unit counts as fresh, unless its last rebuild failed, was interrupted or wasn't
  kept. It then stays stale until a new sheet is kept for it.
- **`--builder PROGRAM`** uses your own sheet builder, which is run with a schedule's path. It has
  to print CSV with the columns `crew`, `location`, `call` and `wrap`, and `wrap_location` if people
  move. It must then exit with 0, and leave no process running.

## Exit codes
| Code | Meaning |
|-|-|
| 0 | There's nothing to chase. |
| 1 | The report has something to chase, or no call starts on the `--day`. |
| 2 | It couldn't run, or couldn't save a report. Any report that's there may be an old one. |
| 3 | The report is saved, but a fresh sheet couldn't be kept for later nights. |

## Limits
**These can hide a short night,** even with exit code 0.

In a schedule:
- A person's first call on the sheets isn't checked, since the wrap before it isn't known.
- "Ann & Bo", "Ann / Bo" and names joined by a full-width semicolon (；) are each one person. A name
  that's broken over two lines is two.
- A typo, a nickname, "Lee, Ann" for Ann Lee, ø for o or a full-width digit makes another person,
  with no warning.
- Placeholders are read as names. Two places called "TBC" need no travel, and a scene for "as above"
  is nobody's wrap.
- A mistyped date, such as last year's, is believed. So is the zone `EST`, which has no summer time.
- Two days with one number become one call if they fit in 24 hours.
- Travel between a person's scenes on one unit's day isn't checked.
- A schedule that's cut short in a crew cell, or a sheet with only a header, is fresh, and replaces
  the last good sheet.
- A column with an unknown heading, such as `crew2` or a sheet's `Wrap Loc.`, is ignored.

In wraps.csv:
- The file is passed over in silence if it's called Wraps.csv, or is a link to a file that's gone.
- A wrap that's typed as 11:30 for 23:30 is believed.
- A row for everyone misses anyone who was planned to wrap at another time.
- An early wrap keeps the planned location, so the travel may be counted from the wrong place.

With `--day` or `--only`:
- A day's report stays as it was after a correction, until you run that `--day` again.
- A call after midnight is in the next date's report, and not in its shooting day's.
- A skipped unit counts as fresh however old its sheet is, even if that ends before the day, or the
  unit's `schedule` is now another file.
- A skipped unit's trouble is missed if it has no note. Earlier versions didn't always leave one,
  and nor does a run that exited with 2 because the disk refused the note.

With two runs at once, an older one can still replace a newer one's files in two cases:
- Runs on different machines may not take turns, since a lock on an NFS or SMB folder may be local.
- A newer run's files aren't protected if they're put by hand in the out/ that an older one is
  using.

**These don't hide one:**
- A sound builder fails if a helper outlives it by an instant, as one from Python's
  `multiprocessing` or the shell's `>(tee …)` can.
- A spreadsheet's blank row (`,,,,`) in a schedule makes its unit stale, and only the log says
  where.
- If the summary can't be printed, the report is still saved, but an all-clear exits with 101.

## What's proved, and what's only tested
The proofs are about one run. They start from what's reported of each builder, and from the
settings, calls and real wraps as they were read, with names as they were matched. They end at the
bytes that are given to the standard library to write, for each report and sheet. This is proved:

- **Turnarounds.** Each runs from the person's latest earlier wrap, with the listed travel, and is
  short exactly when the rest is below the minimum. Anyone with two different calls that overlap, or
  are closer than that, has a short one. It's marked if its call, or an earlier one of theirs, is
  on a stale sheet. The moment at which they're rested is exact.
- **Rebuilds.** The builders of just the units that were asked for are started, all before any is
  waited for. A unit is shown as freshly built only if its own builder exited with 0, and its sheet
  is then all that it printed. No other sheet is kept under its name. A unit that failed gets
  whatever sheet is read from its own file, as stale.
- **Skipped units.** Nothing is saved for one, and it never counts as fresh if it has a note. A
  unit's note is saved before its builder starts, unless the disk calls its name invalid, and is
  removed only after a new sheet is kept.
- **Wraps and names.** The right row gives each call's real wrap, and a row is listed exactly when
  it can't be used. Any two crew names on the sheets that look alike are listed.
- **The report.** Each call has one row, under its own unit, and every short or undecided turnaround
  has one too. A day's report has exactly the whole report's calls and turnarounds for that date.
- **Saving.** A run locks out/ before it reads the settings, and checks its turn at every save and
  removal. It saves no report or sheet until every builder has been seen to exit. That none was
  missed is checked on every run.
- **The exit code.** Once the reports are saved, the summary is printed and every fresh sheet is
  kept, it's 0 or 1 exactly as the table above says.
- **The built-in builder** never gives a call of more than 24 hours, as written.

Everything else is only tested, partly by playing several nights against a slow model. That
includes:
- Reading the command line and every file, and the rest of the built-in builder.
- Matching names, the spelling that makes two look alike, and dates and changes of the clocks.
- The report's layout and wording, the earliest call that it shows, the summary and the log.
- Starting and stopping real builders, and that a good build ends as a fresh sheet in a saved
  report.
- That the library writes those bytes, where the files go, and that a later run finds them.
- That the lock is held to the end, and that the check of the turn notices when out/ is taken away.
- Two runs at once, a kill, a power cut and a disk fault.

[NOTES.md](NOTES.md) has the finer rules.
