# Reviews

## 2027-01-07, at 2d8a7bf
The examples use a folder `film` in Europe/London, with a minimum rest of 660 minutes and 45 minutes
from Studio to Quarry. Its units are Main (main.csv) and Second (second.csv). As it stands,
`merge film` exits with 0.

    day,location,start,end,crew
    13,Studio,2027-01-07 08:00,2027-01-07 19:00,Ann Lee; Cy Marsh
    14,Studio,2027-01-08 08:00,2027-01-08 19:00,Cy Marsh

    day,location,start,end,crew
    14,Quarry,2027-01-08 07:00,2027-01-08 18:00,Ann Lee

### Bugs, worst first
**1. After a sheet couldn't be kept, `--only` brings back the one before it, and gives an all-clear.**
- Input: run `merge film`, and then change Main's wrap on day 13 to 23:00. Make Main's sheet
  readable but not savable: in film/out/sheets, `mv main.json k; ln -s k main.json`. `merge film`
  now flags Ann and Cy, and exits with 3. Then run `merge film --only Second`.
- Right answer: Main is something to chase, with exit code 1 or 3. The ticket does merge a skipped
  unit with its kept sheet, but the last run knew that this one had been superseded. No schedule has
  changed since, and Ann still gets only 7h15.
- It did: "2 of 2 units fresh; 2 turnarounds checked, 0 short, 0 undecided", and exit code 0.
  report.txt, which had both flags, is replaced by one with the 19:00 wrap and no warning. It's the
  same if the disk refused every save for that one run (tried with `ulimit -f 0`, exit code 2).

**2. If a merge is interrupted, a unit whose builder had already failed then counts as fresh.**
- Input: run `merge film`. Run it again with a `--builder` script that has
  `case $1 in *main.csv) exit 1;; esac; sleep 20`, and interrupt it after 3 seconds. SIGINT, SIGTERM
  and SIGKILL all do. Then run `merge film --only Second`.
- Right answer: Main is stale, with exit code 1, as it is when a failed run is left to finish. Rule 4
  in NOTES.md says that skipping doesn't make it fresh. README.md says that a failure is missed only
  if the log said "failure not noted", or under an older version.
- It did: "2 of 2 units fresh", and exit code 0. Main's failure is in neither run's log.

**3. A schedule that's given as `./main.csv` is refused.**
- Input: `"schedule": "./main.csv"` for Main, and `merge film`.
- Right answer: the same as for `main.csv`. README.md asks only that it's inside the folder.
- It did: exit code 2 and no report, saying "the schedule of Main isn't inside the folder", which is
  false.

### For the owner to decide
Each was tried, and could hurt, though it may be what's wanted.
1. **A skipped unit's sheet counts as fresh even if it ends before the day in question.** With only
   1 December on Main's kept sheet, and a 23:00 wrap for Ann on 7 January in its schedule,
   `--only Second --day 2027-01-08` exits with 0. Should a sheet that old be chased?
2. **A day's report outlives a correction.** After `--day 2027-01-08`, move Ann's call to 05:00 and
   run `--only Second` with no `--day`. report.txt flags her, but 2027-01-08.txt still has no short
   turnarounds, and is the one that gets printed. Should it be refreshed or removed?
3. **A wraps.csv column headed `name`, not `crew`, is ignored, so one person's wrap is everyone's.**
   With Main planned to wrap at 21:00, a row that sends Cy home at 18:00 clears Ann's short night,
   with exit code 0. Should an unknown column there be refused?
4. **Real wraps are passed over in silence** if the file is called Wraps.csv, or is a link to a file
   in the folder that's gone. A 23:00 wrap in Wraps.csv gives exit code 0. Should the report say when
   no real wraps were read?
5. **A schedule that's cut short in a crew cell is a fresh sheet,** and replaces the last good one.
   Cut at "Ann Le", it loses two flags and exits with 0. So does a builder that prints only its
   header. Should the report say when calls that are still to come have vanished?
6. **A full-width semicolon doesn't separate names.** "Ann Lee；Cy Marsh", from a Chinese or Japanese
   keyboard, is one person, and hides a short night with exit code 0.
7. **A skipped unit whose last rebuild failed stays stale,** with exit code 1, though the ticket says
   that it counts as fresh. That's the open question in NOTES.md, and the safer answer. If the note
   of the failure couldn't be saved, it does count as fresh, as README.md warns.
8. **If the summary can't be printed** (`> /dev/full`), the report is saved, but the exit code is
   101, which isn't in README.md's table.

These still hide a short night with exit code 0, within limits that the owner has already set:
"Ann Lee & Cy Marsh" in one cell, Anne for Ann, two days with one number that fit in 24 hours, and a
last wrap that's on no sheet.

### Tried, with nothing else found
- 4,800 random runs, four to a folder, against a separate model. They mixed failed sheets, real
  wraps, `--day`, `--only`, ties and changes of the clocks in three zones. The summaries, earliest
  calls, their stale marks, numbers of listed calls and exit codes all agreed.
- Builders that hang, stop, flood standard error, close their output, leave a daemon, kill their
  group or run `merge` themselves. 400 units, 12 runs at once, and wraps.csv saved during a run.
- Byte-order marks, bare CRs, blank and quoted rows, odd names of crew, units and folders, links, a
  kept sheet cut short, one production inside another, `build` piped into itself, and the years 0000
  and 9999.
- Size: a sheet just under 64 MiB, with 1.76 million calls that all overlap, takes 20 s and 6.2 GiB.
  One name that wraps at 8,000 locations in the same minute takes 14 s, against 0.5 s for 2,000. No
  real production has either.

## 2027-01-07, a second review, at de2ad5e
No code has changed since the review above, so all that it found still stands. The examples start
from the same folder `film`.

### Bug
**4. If out/ is moved or deleted during a run, runs stop taking turns, and the older one replaces
the newer one's flags with an all-clear.**
- Input: run `merge film`. Start `merge film --builder ./slow`, where slow is a script that has
  `callmerge build "$1"; sleep 5`. A second later, `mv film/out film/out-wed`, change Main's wrap on
  day 13 to 23:00, and run `merge film`. Then let the slow run end.
- Right answer: report.txt still flags Ann and Cy, as it does if out/ is left alone. NOTES.md says
  that two runs on the same folder take turns. The slow run could also fail, with exit code 2.
- It did: the second run didn't wait, and saved "2 short". The slow run then replaced that report and
  Main's kept sheet with the 19:00 wrap, and exited with 0 and no warning. report.txt has "2 of 2
  units fresh; 2 turnarounds checked, 0 short, 0 undecided", and so does a later `--only Second`.
  It's the same after `rm -r film/out`, or if the whole folder is replaced by a copy.

### For the owner to decide
Each was tried, and follows the rules as they're written. Those likeliest to hurt come first.

9. **A real wrap that's typed on the 12-hour clock is believed.** With planned 19:00 and actual
   `2027-01-07 11:30`, meaning 23:30, two short nights pass with exit code 0. Should a wrap that's
   hours early be listed to check?
10. **A real wrap for everyone misses whoever was due to finish a little sooner.** If Ann was planned
    to wrap at 18:30 and the unit's 19:00 became 23:30, she keeps 18:30 and isn't flagged. Should the
    report name the people on that unit's day whom no row fits?
11. **An early real wrap keeps the planned location.** Ann is to be at the Studio until 18:00, and
    the Quarry from 19:00 to 22:00. That scene is rained off, so wraps.csv has 18:00 for 22:00. Her
    05:00 call at the Quarry gets no travel, 11h00 and exit code 0, though she has 10h15. Should a
    row be able to say where they wrapped?
12. **A sound builder can fail every night, or at random,** if a helper outlives it by an instant. A
    Python builder that uses `multiprocessing` with `spawn` was stale in 20 runs of 20. A bash one
    with `exec 2> >(tee -a log >&2)` left a unit stale in 37 of 100. NOTES.md has the rule, but
    README.md asks a builder only to print its sheet and exit with 0. Should helpers get a moment?
13. **Last year's date hides a night.** With day 13 typed as 2026-01-07 and a 23:00 wrap,
    `--day 2027-01-08` exits with 0. Should a day that's months from the next be listed to check?
14. **Placeholders are read as names.** A wrap and a call that are both at "TBC" have no travel, so
    11h00 passes with exit code 0, and isn't undecided. A 23:00 scene for "as above" is nobody's wrap.
15. **A call after midnight isn't in its shooting day's report.** With Cy on Second's day 14 at
    2027-01-09 00:30, `--day 2027-01-08` exits with 0. Only report.txt, and the next date's, flag him.
16. **A move with no time to travel passes within one unit.** Ann can be at the Quarry until 12:00
    and the Studio from 12:00, with exit code 0. It's flagged if the scenes are on two units.
17. **A second `--day` replaces the first in silence,** unless there's an `--only`. With a short night
    before the 8th, `--day 2027-01-08 --day 2027-01-07` exits with 0, and saves no report for the 8th.
18. **A skipped unit counts as fresh after its `schedule` is set to another file.** It's merged with
    the old file's sheet, so a 23:00 wrap in the new one gives exit code 0.
19. **A spreadsheet's blank row (`,,,,`) makes a unit stale,** though wraps.csv may have one. The log
    says "start isn't like 2027-01-08 06:30", and the report only "the builder exited with code 2".

These also hide a short night with exit code 0, within README.md's limits: a full-width digit
("Driver １" for "Driver 1"), a column headed `crew2` or `Wrap Loc.`, and the zone `EST` on the night
that New York's clocks go forward.

### Tried, with nothing else found
- Calls around every change of the clocks in 2024, 2027 and 2040, in 598 zones, against Python's
  verdicts, rests and earliest calls. 583 agreed. The other 15 are in Canada, Cuba, Moldova, Morocco
  and Western Sahara. Python's zone data was 2025b and the program's is 2026f, which is the likely
  reason, but that wasn't confirmed.
- 4,000 generated wraps.csv files with blank rows, cells of several lines and mixed line endings, for
  each wrap and each line number to check. 3,000 schedules, for a lost scene or a clash that isn't
  flagged. 6,000 damaged schedules, settings, wraps and kept sheets, for a panic.
- Options in any order, empty or repeated. Extreme or repeated settings. Latin-1 and UTF-16 files.
  Starting with SIGCHLD ignored, signals blocked, standard streams closed or few descriptors. A merge
  that's suspended past its time limit, and builders that read the terminal or exit with 0 on SIGTERM.
- Size: three units for 250 days, with 560,000 calls and 80,000 routes, take 6 s and 1.2 GiB. A
  million blank rows of wraps, or 16,000 columns, take under a second. Every row is padded to the
  longest name, so one of 32,767 characters among 187,000 calls gives a 6 GB report in 18 s.
