# callmerge

Rebuilds every shooting unit's call sheet at once, each in a child process with a time limit. It
then merges the sheets into one daily report, and flags anyone whose turnaround is short: the time
from their latest wrap on any unit to their next call, less the travel, is below the minimum rest.
A unit whose rebuild fails keeps its previous sheet. That's marked stale, and so are the checks
that rest on it.

## Running it
It runs on Linux.

    stet release -o out/callmerge
    out/callmerge merge example        # writes example/out/report.txt
    out/callmerge build example/schedules/main.csv    # prints one unit's sheet

`merge` prints a summary, and logs each unit's outcome to standard error. The example's report has:

    SHORT TURNAROUNDS
    Crew     Last wrap                  Next call                    Travel  Rest   Notes
    Ann Lee  Thu 2027-01-07 20:00 Main  Fri 2027-01-08 07:00 Second  0h45    10h15

| Exit code | Meaning |
|-|-|
| 0 | Every sheet is fresh, and no turnaround is short or undecided |
| 1 | The report has something to chase |
| 2 | It couldn't run, or couldn't save the report. Any report that's there may be an old one |
| 3 | The report is saved, but a fresh sheet couldn't be kept for later nights |

## A production's folder
**production.json** is like [the example's](example/production.json):
- `time_zone`, which all times are in, and `minimum_rest_minutes`.
- `units`, each with a `name`, a `schedule` inside the folder and `timeout_seconds` (60 by default).
- `travel`, each with `from`, `to` and `minutes`. It serves both ways unless the way back is listed.
- `max_sheet_bytes` (64 MiB by default), at which a runaway builder is stopped.

**A schedule** is CSV with a row for each scene, and the columns `day`, `location`, `start`, `end`
and `crew`, whose names are separated by `;`. Times are like `2027-01-08 06:30`. On each shooting
`day`, a person is called for their first scene and wraps after their last. **Keep the day just shot
in the schedule,** since only wraps that are on the sheets can be checked.

**To use your own sheet builder,** add `--builder PROGRAM`. It's run with a schedule's path, and has
to exit with 0 after printing CSV with the columns `crew`, `location`, `call` and `wrap`, and
`wrap_location` if people move.

**out/** gets report.txt, and each unit's last good sheet in sheets/.

## What's proved
- Each turnaround runs from that person's latest earlier wrap on any unit, and is judged short
  exactly when that wrap plus the travel leaves less than the minimum rest. It's never judged
  enough without a travel time. Every call that starts after another of theirs gets a turnaround.
- Anyone with two different calls that overlap, or that are closer than the minimum rest, has a
  short turnaround.
- Every call on a fresh or stale sheet goes into those checks, under its own unit. A turnaround is
  marked if its call, or any earlier call of that person's, is on a stale sheet.
- A rebuild gives a sheet only if its builder is seen to exit by itself with 0. A unit is merged as
  fresh exactly when its rebuild gave a sheet, and no other sheet is ever kept.
- Nothing is saved until the step that runs the builders has returned.

## What's only tested
- Running the builders: that they run at once, are stopped in time, have their output kept apart,
  and have all exited by the end of that step.
- That a good build is accepted, and that a failed unit gets its own previous sheet, as stale.
- Reading the settings, schedules and sheets, and the built-in builder.
- Matching names, looking up travel times, and changes of the clocks.
- The printed report, including that each call appears once under its own unit, and that the flags
  and stale marks are shown. The log and the exit codes.
- Two runs at once, and a kill, a power cut or a disk fault during one.
