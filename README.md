# callmerge

Rebuilds every shooting unit's call sheet at once, each in a child process with a time limit. It
then merges the sheets into one daily report, and flags anyone whose turnaround is short: the time
from their latest wrap on any unit to their next call, less the travel, is below the minimum rest.
A unit whose rebuild fails keeps its previous sheet. That's marked stale, and so are the checks
that rest on it.

## Running it
It runs on Linux.

    stet release -o out/callmerge
    out/callmerge merge example        # writes example/out/report.txt
    out/callmerge merge example --day 2027-01-08      # and example/out/2027-01-08.txt
    out/callmerge merge example --only Second         # rebuilds that unit alone
    out/callmerge build example/schedules/main.csv    # prints one unit's sheet

An option that's given twice, even with the same value, gives exit code 2, and nothing is built or
saved.

`merge` prints a summary, and logs each unit's outcome to standard error. The example's report has:

    SHORT TURNAROUNDS
    Crew     Last wrap                  Next call                    Earliest call     Travel  Rest   Notes
    Ann Lee  Thu 2027-01-07 20:00 Main  Fri 2027-01-08 07:00 Second  2027-01-08 07:45  0h45    10h15

**The earliest call** is the first time that, typed as the call, would leave the minimum rest after
that wrap and the travel. A call in the hour that the clocks repeat is read as the earlier one, so
someone who's only rested the second time round waits until that hour is over. If the travel isn't
listed, none is counted, and the time is followed by "plus travel".

| Exit code | Meaning |
|-|-|
| 0 | Every sheet counts as fresh, no turnaround is short or undecided, and there are no names or wraps to check |
| 1 | The report has something to chase |
| 2 | It couldn't run, or couldn't save a report. Any report that's there may be an old one |
| 3 | The report is saved, but a fresh sheet couldn't be kept for later nights |

**With `--day DATE`,** `merge` does all the same, and also saves out/DATE.txt. That has only the
calls that start on that date in the production's time zone, and the turnarounds that lead to them,
from wraps of any date. The summary and the exit code are then the day's, and a line follows for
each of its short turnarounds, in the order of the units' lists:

    Ann Lee, Second: not before 2027-01-08 07:45

A marked one ends "(rests on stale times)". Stale or missing sheets, and names and wraps to check,
count whatever their date. A date on which no call starts is something to chase too, and the summary
ends "; no calls that day".

**With `--only UNIT`,** only that unit's builder is run. Each other unit is skipped, and merged with
the sheet that's kept for it, so its schedule isn't read. The checks and the reports still cover
every unit. A skipped unit counts as fresh, puts no mark on a check, and has a title like:

    UNIT Main: built Thu 2027-01-07 21:00, not rebuilt

- A skipped unit with no kept sheet that can be read is NO SHEET.
- **One whose last rebuild failed, was interrupted or wasn't kept stays stale,** with the same
  warning and marks, until a new sheet is kept for it. That goes by a note, which is saved before
  its builder starts. Trouble that an earlier version didn't note is missed.
- If the disk refuses even the note, `merge` exits with 2 and builds nothing. That run leaves no
  trace of the unit, so it's skipped as if the run had never been tried.
- A name that's no unit's gives exit code 2, and nothing is built or saved.

**Two runs on one folder take turns.** If out/ is moved, deleted or replaced during a run, even
along with the whole folder, a newer run doesn't wait. The older one then saves nothing more, and
exits with 2. Two limits are left:
- Runs on different machines may not take turns, since a lock on an NFS or SMB folder may be local.
- Only out/ itself is watched. If a newer run's files are put by hand in the out/ or sheets/ that an
  older run is still using, it can replace them.

**Crew names that look alike** stay two people, so the night between them isn't checked. The office
is told at the end of the report's heading, and the summary counts the names:

    CHECK NAMES: Zoë Ng / Zoe Ng may be one person.

Two different names on the merged sheets, stale ones too, look alike if they'd match without spaces,
punctuation, and accents on Latin or Greek letters. Any other difference gets no warning, such as ø
for o, a nickname, a typo or "Lee, Ann" for Ann Lee. If they really are two people, add something to
one name, such as a role, since the warning can't be turned off.

## A production's folder
**production.json** is like [the example's](example/production.json):
- `time_zone`, which all times are in, and `minimum_rest_minutes`.
- `units`, each with a `name`, a `schedule` inside the folder and `timeout_seconds` (60 by default).
  A schedule's path may be like `./main.csv` or `days//main.csv`, but can't begin with a slash, have
  a `..` part or be just the folder. A unit's name can't have a slash or a control character, since
  its sheet's file is named after it.
- `travel`, each with `from`, `to` and `minutes`. It serves both ways unless the way back is listed.
- `max_sheet_bytes` (64 MiB by default), at which a runaway builder is stopped.

**A schedule** is CSV with a row for each scene, and the columns `day`, `location`, `start`, `end`
and `crew`. Times are like `2027-01-08 06:30`. On each shooting `day`, a person is called for their
first scene and wraps after their last. A scene that would put them in two places at once gets a
call of its own, which is flagged. **Keep the day just shot in the schedule,** since only wraps that
are on the sheets can be checked.
- Names in `crew` are separated by `;` or a line break. A schedule with a comma (`,`) in a crew cell
  is refused, since "Ann, Bo" can't be told from "Lee, Ann". Nothing else separates names, so
  "Ann & Bo" and "Ann / Bo" are each one person, and a name that's broken over two lines is two.
- A schedule is refused if one `day`'s scenes, whoever is in them, run for more than 24 hours from
  the earliest start to the latest end. That's as written, whatever the clocks do, and exactly 24 is
  allowed. Two days with one number that fit in 24 hours still become one call, and the night
  between them isn't checked. Another builder's calls may be of any length.

**To use your own sheet builder,** add `--builder PROGRAM`. It's run with a schedule's path, and has
to exit with 0 after printing CSV with the columns `crew`, `location`, `call` and `wrap`, and
`wrap_location` if people move. Each row is one person, even if the name has a comma or a line
break.

**wraps.csv,** if there is one, has the times at which people really wrapped:

    unit,planned,actual,crew
    Main,2027-01-07 20:00,2027-01-07 21:30,
    Main,2027-01-07 20:00,2027-01-07 22:00,Ann Lee

- A row fits that unit's calls whose wrap on the sheet, fresh or stale, is `planned`. That's
  everyone's, unless the optional `crew` column has one person's name. Blank rows are skipped.
- `actual` replaces their wrap in every check and report, where it's marked "(actual)". Kept sheets
  stay as built, so deleting the row undoes it.
- For each call, a named row beats a blank one. Between rows of one kind, the last counts.
- A row is left out whole if it fits no call, has a missing or invalid value, or its `actual` isn't
  after the start of every call that it fits. The summary counts it, and the heading has
  `CHECK WRAPS: line 3 wasn't used:` and the reason. So when a day is taken out of a schedule, or
  its wrap is changed there, delete its rows too.
- If the file can't be read as CSV with those columns, the exit code is 2, and nothing is built or
  saved. Each row needs a cell for every column, so keep the comma before a blank `crew`.
- **With no `crew` column, a value in any other column** than those three gives exit code 2 as well,
  even under a blank heading, since it may be a name under `Crew Name`. The message gives the
  heading. To keep notes there, add a `crew` column. A column whose cells are all blank does no
  harm.

**Headings** in schedules, sheets and wraps.csv match ignoring case, spaces, hyphens and
underscores, so `Wrap Location` is `wrap_location`. Two headings for one of these columns make the
file invalid. Any other column is ignored, except in a wraps.csv with no `crew` column.

**out/** gets report.txt, any day's report, and each unit's last good sheet in sheets/. Beside a
sheet, the note UNIT.failed means that a rebuild has begun since it was kept. It's empty, or says
why that failed. If sheets/ can't take the note, it's in out/ itself.

## What's proved
The proofs run from what std/children reports of each builder to the text that's handed over to be
saved. They take the settings, each sheet's calls and the rows of wraps.csv as they were read, and
names as they were matched. Each is about one run: that a later run finds what an earlier one saved
in out/ is only tested.

**Real wraps**
- A row is listed to check exactly when it was read as invalid, fits no call, or has an `actual`
  that isn't after the start of every call that it fits. The heading then has a warning for it, and
  the exit code isn't 0.
- Of the other rows that fit a call, the last named one gives its wrap, or else the last blank one.
  That's the wrap that's checked and listed, and it's marked. A call that none fits keeps its own.
  Nothing else about a call changes, and nobody wraps before they're called.
- The file is passed over only if it's missing. Reading its rows, and a warning's words, are only
  tested.

**Turnarounds**
- Each runs from that person's latest earlier wrap on any unit. Its travel is the listed time from
  that wrap's location to the call's, and its rest is what's left after that.
- It's short exactly when that rest is below the minimum. Otherwise it's enough if the travel time
  is known, and undecided if not. Of wraps at the same time, the one with the worst verdict counts.
- Every call that starts after another of theirs gets one. Anyone with two different calls that
  overlap, or that are closer than the minimum rest, has a short one.
- The calls that are checked are just those on the fresh, skipped and stale sheets, each under its
  own unit and with any real wrap.
- A turnaround is marked if its call, or any earlier call of that person's, is on a stale sheet.
  It's never marked unless one of their calls that starts no later is on one.

**The earliest call.** The moment at which someone counts as rested is exact: a call from then on
isn't short after that wrap, and any sooner one is. Turning that moment into a time on the clock
never makes it earlier. That the report shows this time, and that no earlier time would do, is only
tested.

**One day**
- It has exactly the whole report's calls that start on that date, and the turnarounds that lead to
  them, unchanged. Stale or missing sheets, and names and wraps to check, are the same in both.
- Its report is saved after the whole one, and only for the date that was asked for.
- Each of its short turnarounds has one line to print. Their words and order, and that they're
  printed, are only tested. So is finding a call's date in the time zone.

**Names that look alike**
- Any two on the merged sheets are listed in one group, and the exit code then isn't 0. A group
  has only names from those sheets that look alike, at least two, and none of them twice.
- The report's heading ends with a warning for each group. No call or turnaround depends on them.
- Taking the spaces, punctuation and accents out of a name is only tested. So are a warning's words,
  the order of the names and which way of typing each is shown.

**The built-in builder** never gives a call of more than 24 hours, as written. Its check on the
length of a day fails exactly when some day's scenes run for more than 24 hours. Reading the scenes
and writing the calls as CSV is only tested.

**Rebuilds**
- Every unit's builder is started, for its own schedule and with its own time limit, before any is
  waited for. With `--only`, just one is started, which is the named unit's.
- A unit's title says "fresh" only if its own builder exited by itself with 0 in this run. Its sheet
  is then all that this builder printed. No other sheet is ever saved under that unit's name.
- A unit that failed gets the sheet that was read from its own file, as stale. If that file holds
  what an earlier night saved, and that's still a valid sheet, it's that sheet, with its old date.
- Two ways of typing a unit's name that match lead to the same file.
- A run takes the lock on out/ before it reads the settings, starts a builder or saves anything.
  That it holds the lock to the end is only tested.
- Every file is saved or removed by one of two functions, which first check that out/ is still the
  folder that was locked. That check, and that a save writes the text that it's given, are only
  tested.
- No report or sheet is saved until every builder has been seen to exit. That none was missed is
  checked on every run, and the program would panic if one were.

**Skipped units**
- The units that are skipped are exactly those that `--only` doesn't name. If the name is no unit's,
  nothing is built.
- Nothing is saved under a skipped unit's name. It's merged with the sheet in its own file, with that
  sheet's old date, or else is NO SHEET.
- With a sheet, it's stale if it has a note in either place, even one that can't be read.
  Otherwise it counts as fresh, and its title gives its sheet's time and ends ", not rebuilt".
- No builder is started until its unit's note has been saved, unless the disk calls the note's name
  invalid. A note is removed only after that unit has kept a new sheet. That it's removed then, and
  that a note with an invalid name can't be read, is only tested.
- A run that saves its report has first tried to put each failed rebuild's reason in its note.

**The report**
- What's saved is the report of tonight's merge. It has one section for each unit, with one row for
  each of that unit's calls and no others. A unit's title says fresh, STALE or NO SHEET exactly when
  the unit is that, and the heading names each stale unit. The same goes for a day's report and that
  day's calls.
- Every short or undecided turnaround has a row, and so does every turnaround of a person who's on
  two units. No row is made up, or put under the wrong verdict. A row has the turnaround's own times,
  travel and rest, and says "rests on stale times" exactly when it's marked.
- These proofs stop at a table's cells. Laying those out, and writing dates and times of day, is
  only tested.

**The exit code**
- Once `merge` has saved its reports and printed its summary, it's 3 if a fresh sheet couldn't be
  kept. Otherwise it's 0 exactly when every sheet counts as fresh, no turnaround is short or
  undecided and there are no names or wraps to check, and 1 if not.
- With `--day`, only that day's turnarounds count, and 0 also needs a call that day.
- With a valid command line, it's 2 only if out/ can't be locked, the settings or wraps.csv can't be
  read, `--only` names no unit, or the run fails before its reports are saved. That a run ever gets
  as far as saving them is only tested.

## What's only tested
Three tests run the whole command for several nights, with builders that crash, hang and garble,
with real wraps, `--day` and `--only`, and with runs that are interrupted or can't keep a sheet.
They compare each saved report, the output and the exit code with a slow model's. These have only
tests:
- The real children: the command that's run, and that they're stopped in time and leave nothing
  running.
- That a good build always ends up as a fresh sheet. Only the last step, from a clean exit and valid
  output to a sheet, is proved.
- Reading the command line, settings, schedules, sheets and wraps.csv, and the rest of the built-in
  builder.
- Matching names, and changes of the clocks.
- That no call gets two turnarounds, and which of two tied wraps with the same verdict is shown.
- The report's layout, column headings, other notes and summary line, and the log.
- Where the files go, and that no two units, or a sheet and a note, share one.
- Two runs at once, out/ being taken away during one, and a kill, a power cut or a disk fault.
