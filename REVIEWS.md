# Reviews

## 2027-01-07, at 2d8a7bf
The examples use a folder `film` in Europe/London, with a minimum rest of 660 minutes and 45 minutes
from Studio to Quarry. Its units are Main (main.csv) and Second (second.csv). As it stands,
`merge film` exits with 0.

    day,location,start,end,crew
    13,Studio,2027-01-07 08:00,2027-01-07 19:00,Ann Lee; Cy Marsh
    14,Studio,2027-01-08 08:00,2027-01-08 19:00,Cy Marsh

    day,location,start,end,crew
    14,Quarry,2027-01-08 07:00,2027-01-08 18:00,Ann Lee

### Bugs, worst first
**1. After a sheet couldn't be kept, `--only` brings back the one before it, and gives an all-clear.**
- Input: run `merge film`, and then change Main's wrap on day 13 to 23:00. Make Main's sheet
  readable but not savable: in film/out/sheets, `mv main.json k; ln -s k main.json`. `merge film`
  now flags Ann and Cy, and exits with 3. Then run `merge film --only Second`.
- Right answer: Main is something to chase, with exit code 1 or 3. The ticket does merge a skipped
  unit with its kept sheet, but the last run knew that this one had been superseded. No schedule has
  changed since, and Ann still gets only 7h15.
- It did: "2 of 2 units fresh; 2 turnarounds checked, 0 short, 0 undecided", and exit code 0.
  report.txt, which had both flags, is replaced by one with the 19:00 wrap and no warning. It's the
  same if the disk refused every save for that one run (tried with `ulimit -f 0`, exit code 2).

**2. If a merge is interrupted, a unit whose builder had already failed then counts as fresh.**
- Input: run `merge film`. Run it again with a `--builder` script that has
  `case $1 in *main.csv) exit 1;; esac; sleep 20`, and interrupt it after 3 seconds. SIGINT, SIGTERM
  and SIGKILL all do. Then run `merge film --only Second`.
- Right answer: Main is stale, with exit code 1, as it is when a failed run is left to finish. Rule 4
  in NOTES.md says that skipping doesn't make it fresh. README.md says that a failure is missed only
  if the log said "failure not noted", or under an older version.
- It did: "2 of 2 units fresh", and exit code 0. Main's failure is in neither run's log.

**3. A schedule that's given as `./main.csv` is refused.**
- Input: `"schedule": "./main.csv"` for Main, and `merge film`.
- Right answer: the same as for `main.csv`. README.md asks only that it's inside the folder.
- It did: exit code 2 and no report, saying "the schedule of Main isn't inside the folder", which is
  false.

### For the owner to decide
Each was tried, and could hurt, though it may be what's wanted.
1. **A skipped unit's sheet counts as fresh even if it ends before the day in question.** With only
   1 December on Main's kept sheet, and a 23:00 wrap for Ann on 7 January in its schedule,
   `--only Second --day 2027-01-08` exits with 0. Should a sheet that old be chased?
2. **A day's report outlives a correction.** After `--day 2027-01-08`, move Ann's call to 05:00 and
   run `--only Second` with no `--day`. report.txt flags her, but 2027-01-08.txt still has no short
   turnarounds, and is the one that gets printed. Should it be refreshed or removed?
3. **A wraps.csv column headed `name`, not `crew`, is ignored, so one person's wrap is everyone's.**
   With Main planned to wrap at 21:00, a row that sends Cy home at 18:00 clears Ann's short night,
   with exit code 0. Should an unknown column there be refused?
4. **Real wraps are passed over in silence** if the file is called Wraps.csv, or is a link to a file
   in the folder that's gone. A 23:00 wrap in Wraps.csv gives exit code 0. Should the report say when
   no real wraps were read?
5. **A schedule that's cut short in a crew cell is a fresh sheet,** and replaces the last good one.
   Cut at "Ann Le", it loses two flags and exits with 0. So does a builder that prints only its
   header. Should the report say when calls that are still to come have vanished?
6. **A full-width semicolon doesn't separate names.** "Ann Lee；Cy Marsh", from a Chinese or Japanese
   keyboard, is one person, and hides a short night with exit code 0.
7. **A skipped unit whose last rebuild failed stays stale,** with exit code 1, though the ticket says
   that it counts as fresh. That's the open question in NOTES.md, and the safer answer. If the note
   of the failure couldn't be saved, it does count as fresh, as README.md warns.
8. **If the summary can't be printed** (`> /dev/full`), the report is saved, but the exit code is
   101, which isn't in README.md's table.

These still hide a short night with exit code 0, within limits that the owner has already set:
"Ann Lee & Cy Marsh" in one cell, Anne for Ann, two days with one number that fit in 24 hours, and a
last wrap that's on no sheet.

### Tried, with nothing else found
- 4,800 random runs, four to a folder, against a separate model. They mixed failed sheets, real
  wraps, `--day`, `--only`, ties and changes of the clocks in three zones. The summaries, earliest
  calls, their stale marks, numbers of listed calls and exit codes all agreed.
- Builders that hang, stop, flood standard error, close their output, leave a daemon, kill their
  group or run `merge` themselves. 400 units, 12 runs at once, and wraps.csv saved during a run.
- Byte-order marks, bare CRs, blank and quoted rows, odd names of crew, units and folders, links, a
  kept sheet cut short, one production inside another, `build` piped into itself, and the years 0000
  and 9999.
- Size: a sheet just under 64 MiB, with 1.76 million calls that all overlap, takes 20 s and 6.2 GiB.
  One name that wraps at 8,000 locations in the same minute takes 14 s, against 0.5 s for 2,000. No
  real production has either.
