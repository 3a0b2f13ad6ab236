// These tests run the real main on a simulated machine.
import exec { Script }
import file_details
import sim
import server/scenarios { CommandResult, read_file, run_command, start_command, write_file }
import ./office_model {
  Day, News, Office, Shifts, UnitNumber, csv_of, date_of, model_settings, unit_names,
}

with scenarios

const settings = `
  {"time_zone": "UTC", "minimum_rest_minutes": 660,
   "units": [{"name": "Main", "schedule": "main.csv"},
             {"name": "Second", "schedule": "second.csv", "timeout_seconds": 10}],
   "travel": [{"from": "Studio", "to": "Quarry", "minutes": 45}]}
  `

const header = "crew,location,call,wrap\n"
const main_sheet = "{header}Ann,Studio,2027-01-07 08:00,2027-01-07 20:00\n"
const late_call = "{header}Ann,Quarry,2027-01-08 07:45,2027-01-08 19:00\n"
const early_call = "{header}Ann,Quarry,2027-01-08 07:44,2027-01-08 19:00\n"
const merge_command = "merge film --builder builder"

fn with_film(scene: fn()) {
  scenarios.run(main, autostart: false, files: [("film/production.json", settings)], scene)
}

fn prints(sheet: Str) -> Script { Script { steps: [:stdout(sheet)] } }

// Runs a night on which the main unit's builder works, and the second unit's follows the script.
fn run_night(second: Script, options: Str = "") -> CommandResult {
  Exec.register_once("builder", prints(main_sheet), ["./film/main.csv"])
  Exec.register_once("builder", second, ["./film/second.csv"])
  run_command("{merge_command}{options}")
}

fn saved_report() -> Text {
  read_file("film/out/report.txt") else panic("there's no report")
}

test "a night's sheets are merged, and a short turnaround sets the exit code" {
  with_film(() => {
    expect run_night(prints(late_call)) == CommandResult {
      stdout: "2 of 2 units fresh; 1 turnaround checked, 0 short, 0 undecided\n",
      stderr: """
        info: sheet rebuilt unit="Main" calls=1
        info: sheet rebuilt unit="Second" calls=1\n
        """,
    }

    expect run_night(prints(early_call)).exit_code == 1
    expect saved_report().contains("1 short") and saved_report().contains("0h45    10h59\n")
  })
}

test "a unit that fails keeps its last good sheet, night after night" {
  partial = "{header}Intruder,Quarry,2027-01-08 09:00,2027-01-08 19:00\n"
  (failing, reason) = each(
    (Script { steps: [:stdout(partial), :stderr("no scenes")], code: 1 }, "exited with code 1"),
    (Script { steps: [:stdout(partial), :sleep(1h)] }, "timed out"),
    (prints("{partial}Bo,Qua"), "didn't print a valid sheet"),
  )
  with_film(() => {
    _ = run_night(prints(early_call))
    kept = read_file("film/out/sheets/second.json")
    for _ in 0..2 {
      scenarios.move_clock(24h)
      night = run_night(failing)
      expect night.exit_code == 1 and night.stderr.contains(`sheet left stale unit="Second"`)
      expect night.stderr.contains(reason)
      expect saved_report().contains("UNIT Second: STALE") and saved_report().contains(reason)
      expect saved_report().contains("10h59  rests on stale times")
      expect not saved_report().contains("Intruder")
      expect read_file("film/out/sheets/second.json") == kept
    }

    expect run_night(prints(late_call)).exit_code == 0
    expect not saved_report().lower_ascii().contains("stale")
  })
}

test "a unit that has never been built is reported without a sheet" {
  with_film(() => {
    night = run_night(Script { steps: [:stderr("no scenes\n")], code: 1 })
    expect night.exit_code == 1
      and night.stderr.contains(`no sheet unit="Second" stderr="no scenes"`)
    expect saved_report().contains("UNIT Second: NO SHEET")
    expect saved_report().contains("UNIT Main: fresh")
  })
}

test "an undecided turnaround is something to chase, though nothing is short" {
  with_film(() => {
    night = run_night(prints(late_call.replace("Quarry", "Beach")))
    expect night.exit_code == 1 and night.stdout.ends_with("0 short, 1 undecided\n")
    expect saved_report().contains("UNDECIDED TURNAROUNDS")
  })
}

test "the travel is measured from the place under Wrap Location" {
  with_film(() => {
    moved = """
      Crew,Location,Call,Wrap,Wrap Location
      "Lee, Ann",Quarry,2027-01-07 08:00,2027-01-07 19:00,Studio
      """
    early = """
      Crew,Location,Call,Wrap
      "Lee, Ann",Quarry,2027-01-08 06:00,2027-01-08 12:00
      """
    Exec.register("builder", prints(moved), ["./film/main.csv"])
    Exec.register("builder", prints(early), ["./film/second.csv"])
    night = run_command(merge_command)
    expect night.stdout == "2 of 2 units fresh; 1 turnaround checked, 1 short, 0 undecided\n"
    expect night.exit_code == 1 and saved_report().contains("0h45    10h15\n")
  })
}

test "a report or a sheet that can't be saved has its own exit code, on a night that's all clear" {
  (in_the_way, exit_code) = each(("report.txt", 2), ("sheets/second.json", 3))
  with_film(() => {
    write_file("film/out/{in_the_way}/x", "")
    expect run_night(prints(late_call)).exit_code == exit_code
  })
}

test "nothing is run with bad settings" {
  with_film(() => {
    write_file("film/production.json", settings.replace("UTC", "Mars"))
    expect run_command(merge_command) == CommandResult {
      exit_code: 2,
      stderr: "callmerge: film/production.json: there's no time zone called Mars\n",
    }

    expect run_command("merge elsewhere").exit_code == 2
    expect Exec.calls.is_empty()
  })
}

const wraps_header = "unit,planned,actual\n"
const overran = "{wraps_header}Main,2027-01-07 20:00,2027-01-07 20:01\n"

test "a real wrap changes the night's checks but no kept sheet, so deleting its row undoes it" {
  with_film(() => {
    write_file("film/wraps.csv", overran)
    expect run_night(prints(late_call)).exit_code == 1 and saved_report().count("(actual)") == 2
    expect not (read_file("film/out/sheets/main.json") else panic("it's kept")).contains("20:01")

    write_file("film/wraps.csv", wraps_header)
    Exec.register("builder", Script { code: 1 })
    expect run_command(merge_command).stdout
      == "0 of 2 units fresh; 1 turnaround checked, 0 short, 0 undecided\n"
    expect not saved_report().contains("actual")
  })
}

test "a wrap to check is something to chase, though nothing is short" {
  with_film(() => {
    write_file("film/wraps.csv", overran.replace("Main", "Second"))
    night = run_night(prints(late_call))
    expect night.exit_code == 1
      and night.stdout.ends_with("0 short, 0 undecided; 1 wrap to check\n")
  })
}

test "nothing is built or saved if wraps.csv is there but can't be read" {
  (file, contents) = each(
    ("film/wraps.csv", concat(["unit,actual\n"])),
    ("film/wraps.csv", concat([wraps_header, [0xff]])),
    ("film/wraps.csv/x", concat([""])),
  )
  with_film(() => {
    write_file(file, contents)
    night = run_command(merge_command)
    expect night.exit_code == 2 and night.stdout == "" and night.stderr.contains("wraps.csv")
    expect Exec.calls.is_empty() and read_file("film/out/report.txt") is none
  })
}

test "with a day, the summary and the exit code are that day's, and report.txt stays whole" {
  (date, exit_code, ending) = each(
    ("2027-01-07", 0, "0 turnarounds checked, 0 short, 0 undecided"),
    ("2027-01-08", 1, "1 turnaround checked, 1 short, 0 undecided"),
    ("2027-01-09", 1, "0 turnarounds checked, 0 short, 0 undecided; no calls that day"),
  )
  with_film(() => {
    night = run_night(prints(early_call), " --day {date}")
    expect night.exit_code == exit_code
      and night.stdout.lines()[0] == "2 of 2 units fresh; {ending}"
    expect read_file("film/out/{date}.txt")?.contains("{ending}.\n") == true
    expect saved_report().contains("1 turnaround checked, 1 short, 0 undecided.\n")
  })
}

test "a day's short turnarounds are printed in the order of their calls in the units' lists" {
  second = """
    {header}Bo\u{1b},Beach,2027-01-08 09:00,2027-01-08 19:00
    ANN,Quarry,2027-01-08 07:00,2027-01-08 19:00
    Bo,Studio,2027-01-07 12:00,2027-01-07 23:00
    Cy,Studio,2027-01-08 05:00,2027-01-08 06:00
    Bo\u{1b},Beach,2027-01-08 09:00,2027-01-08 19:00
    Bo,Beach,2027-01-09 05:00,2027-01-09 19:00
    """
  lines = [
    "Bo\u{fffd}, Second: not before 2027-01-08 10:00 plus travel",
    "ANN, Second: not before 2027-01-08 07:45",
    "Bo\u{fffd}, Second: not before 2027-01-09 06:00",
  ]
  with_film(() => {
    expect run_night(prints(second)).stdout.lines().size == 1
    expect run_night(prints(second), " --day 2027-01-08").stdout.cut('\n').1
      == lines.map(line => "{line}\n").join("")
    expect run_night(Script { code: 1 }, " --day 2027-01-08").stdout.cut('\n').1
      == lines.map(line => "{line} (rests on stale times)\n").join("")
  })
}

test "with a day, a report or a sheet that can't be saved still has its own exit code" {
  (in_the_way, exit_code) = each(("report.txt", 2), ("2027-01-08.txt", 2), ("sheets/main.json", 3))
  with_film(() => {
    write_file("film/out/{in_the_way}/x", "")
    expect run_night(prints(late_call), " --day 2027-01-08").exit_code == exit_code
    expect (read_file("film/out/2027-01-08.txt") is none) == (exit_code == 2)
  })
}

test "nothing is run for a day that isn't a date" {
  date = each("2027-02-29", "2027-1-8", "20270108", "20826", "tomorrow", "2027-01-08T00:00", "../x")
  with_film(() => {
    expect run_command("{merge_command} --day {date}").exit_code == 2 and Exec.calls.is_empty()
  })
}

test "with --only, no other builder is started, and the other sheets are merged as they were kept" {
  name = each("Second", "SECOND", "Sec\u{ad}ond")
  with_film(() => {
    expect run_night(prints(early_call)).exit_code == 1
    kept = read_file("film/out/sheets/main.json")
    built = saved_report().cut_text("UNIT Main: fresh, ").1?.cut('\n').0 else panic("it's fresh")

    scenarios.move_clock(2h)
    Exec.register("alone", prints(late_call))
    started = Exec.spawn.calls.size
    night = run_command("merge film --builder alone --only {name} --day 2027-01-08")
    expect Exec.spawn.calls.size == started + 1
    expect night.exit_code == 0
      and night.stdout == "2 of 2 units fresh; 1 turnaround checked, 0 short, 0 undecided\n"
    expect night.stderr.contains(`info: sheet not rebuilt unit="Main"`)
    expect read_file("film/out/sheets/main.json") == kept
    for saved in [saved_report(), read_file("film/out/2027-01-08.txt") else panic("it's saved")] {
      expect saved.contains("\nUNIT Main: {built}, not rebuilt\n")
      expect saved.contains("\nUNIT Second: fresh") and not saved.lower_ascii().contains("stale")
    }
  })
}

test "a unit whose rebuild failed stays stale while it's skipped, until it's rebuilt" {
  with_film(() => {
    Exec.register("main", prints(main_sheet))
    Exec.register("second", prints(late_call))
    _ = run_night(prints(late_call))
    _ = run_night(Script { steps: [:sleep(1h)] })
    for _ in 0..2 {
      night = run_command("merge film --builder main --only Main")
      expect night.exit_code == 1 and night.stdout.starts_with("1 of 2 units fresh")
      expect saved_report().contains("CHASE BEFORE PRINTING: Second is stale.")
      expect saved_report().contains(": the builder timed out, not rebuilt\n")
      expect saved_report().contains("11h00  rests on stale times")
    }

    expect run_command("merge film --builder second --only Second").exit_code == 0
    expect run_command("merge film --builder main --only Main").exit_code == 0
  })
}

test "a skipped unit with no kept sheet that can be read has no sheet" {
  kept = each(none, "torn")
  with_film(() => {
    if kept is some(text) { write_file("film/out/sheets/main.json", text) }
    expect run_night(prints(late_call), " --only Second").exit_code == 1
    expect saved_report().contains("UNIT Main: NO SHEET: it was skipped")
    expect read_file("film/out/sheets/main.json")?.size == kept?.size
  })
}

test "nothing is built or saved unless --only names one unit" {
  (option, problem) = each(
    ("--only Splinter", "Splinter"),
    ("--only Main,Second", "Main,Second"),
    ("--only=", "--only"),
    ("--only Main --only Second", "--only was given twice"),
    ("--only=Main --only=Second", "--only was given twice"),
  )
  with_film(() => {
    night = run_command("{merge_command} {option}")
    expect night.exit_code == 2 and night.stdout == "" and night.stderr.contains(problem)
    expect Exec.calls.is_empty() and read_file("film/out/report.txt") is none
  })
}

test "nothing is built or saved if any option is given twice, even with the same value" {
  (option, first, other) = each(
    ("--day", "2027-01-08", "2027-01-07"),
    ("--builder", "cat", "builder"),
    ("--only", "Main", "Second"),
  )
  second = each(first, other)
  command = "merge {option}{each(" ", "=")}{first} film {option}{each(" ", "=")}{second}"
  with_film(() => {
    night = run_command(command)
    expect night.exit_code == 2 and night.stdout == ""
    expect night.stderr.contains("{option} was given twice")
    expect Exec.calls.is_empty() and read_file("film/out/report.txt") is none
  })
}

test "a run for one unit waits its turn, and merges what the run before it kept" {
  with_film(() => {
    Exec.register("builder", Script { steps: [:stdout(main_sheet), :sleep(8s)] })
    Exec.register("second", prints(late_call))
    first = start_command("{merge_command} --only Main")
    scenarios.wait(1s)
    second = start_command("merge film --builder second --only Second")
    expect first.wait_for_exit(1m) == 1 and second.wait_for_exit(1m) == 0
    expect saved_report().contains("2 of 2 units fresh; 1 turnaround checked")
  })
}

test "build prints a schedule's sheet, or says what's wrong with it" {
  scenarios.run(main, autostart: false, () => {
    columns = "day,location,start,end,crew\n"
    write_file("good.csv", "{columns}1,Studio,2027-01-08 07:00,2027-01-08 19:00,Ann\n")
    expect run_command("build good.csv").stdout.lines()[1]
      == "Ann,Studio,2027-01-08 07:00,2027-01-08 19:00,Studio"

    write_file("bad.csv", "{columns}1,,2027-01-08 07:00,2027-01-08 19:00,Ann\n")
    expect run_command("build bad.csv")
      == CommandResult { exit_code: 2, stderr: "callmerge: bad.csv: line 2: location is blank\n" }
    expect run_command("build x")
      == CommandResult { exit_code: 2, stderr: "callmerge: \"x\": no such file or folder\n" }
  })
}

test "two runs at once take turns, so the slower can't bring back an older sheet" {
  with_film(() => {
    Exec.register("builder", prints(main_sheet), ["./film/main.csv"])
    slow = Script { steps: [:stdout(late_call), :sleep(8s)] }
    Exec.register_once("builder", slow, ["./film/second.csv"])
    first = start_command(merge_command)
    scenarios.wait(1s)

    Exec.register_once("builder", prints(early_call), ["./film/second.csv"])
    second = start_command(merge_command)
    expect first.wait_for_exit(1m) == 0 and second.wait_for_exit(1m) == 1
    expect saved_report().contains("07:44")
    expect (read_file("film/out/sheets/second.json") else "").contains("07:44")
  })
}

test "a run that waits for its turn doesn't bring back older settings" {
  with_film(() => {
    Exec.register("builder", Script { steps: [:stdout(header), :sleep(8s)] })
    first = start_command(merge_command)
    scenarios.wait(1s)
    second = start_command(merge_command)
    scenarios.wait(1s)

    splinter = `[{"name": "Splinter", "schedule": "splinter.csv"}, {"name": "Main"`
    write_file("film/production.json", settings.replace(`[{"name": "Main"`, splinter))
    expect first.wait_for_exit(1m) == 0 and second.wait_for_exit(1m) == 0
    expect saved_report().contains("UNIT Splinter: fresh")
  })
}

test "a run that waits for its turn doesn't bring back older wraps" {
  with_film(() => {
    Exec.register("builder", prints(main_sheet), ["./film/main.csv"])
    Exec.register("builder", Script { steps: [:stdout(late_call), :sleep(8s)] }, [
      "./film/second.csv",
    ])
    first = start_command(merge_command)
    scenarios.wait(1s)
    second = start_command(merge_command)
    scenarios.wait(1s)

    write_file("film/wraps.csv", overran)
    expect first.wait_for_exit(1m) == 0 and second.wait_for_exit(1m) == 1
    expect saved_report().contains("20:01 (actual)")
  })
}

const unreadable_second = """
  sheets/second.json": the system reported an error
  Its calls aren't known.\n
  """

test "a disk that fails to read a kept sheet costs a failed unit that night's sheet only" {
  with_film(() => {
    _ = run_night(prints(late_call))
    faults = "error(child_end, 2), error(Fs.read, 4, failed(other))"
    expect simulate(replay: faults, () => run_night(prints(early_call))).exit_code == 1
    expect saved_report().ends_with(unreadable_second)

    _ = run_night(Script { code: 1 })
    expect saved_report().contains("UNIT Second: STALE") and saved_report().contains("07:45")
  })
}

test "after a kill, a power cut or a disk fault, there's a whole report and a sheet to fall back on" {
  with_film(() => {
    expect run_night(prints(late_call)).exit_code == 0
    Exec.register("builder", prints(main_sheet), ["./film/main.csv"])
    Exec.register("builder", prints(early_call), ["./film/second.csv"])
    night = simulate(() => run_command(merge_command))

    // It takes two faults to leave a unit with no sheet: its builder's, and one in reading its
    // file.
    if saved_report().contains("UNIT Second: NO SHEET") {
      expect saved_report().ends_with(unreadable_second)
    } else {
      expect saved_report().ends_with("Quarry\n")
    }

    if night.stdout.contains("2 of 2") { expect saved_report().contains("07:44") }

    Exec.register("broken", Script { code: 1 })
    expect run_command("merge film --builder broken").exit_code == 1
    expect saved_report().count("STALE") == 2
    expect saved_report().contains("07:44") or saved_report().contains("07:45")
  })
}

// With this in place of `main_sheet`, even `late_call` is short.
const later_wrap = "{header}Ann,Studio,2027-01-07 08:00,2027-01-07 23:00\n"

// Runs the scene while the file or folder can be read, but not changed.
fn with_read_only(path: Path, scene: fn()) {
  scenarios.main_host().run_function(() => file_details.chmod(path, 0o555))
  scene()
  scenarios.main_host().run_function(() => file_details.chmod(path, 0o755))
}

// Main's first sheet was all clear. Once `later` has been started for it, that no longer stands.
fn expect_no_all_clear_from_older_sheet() {
  was_started = Exec.calls.has(["later", "./film/main.csv"])
  night = run_night(prints(late_call), " --only Second")
  if was_started {
    expect night.exit_code == 1
    expect saved_report().contains("23:00") or saved_report().contains("UNIT Main: STALE")
  }
}

fn register_later_builder() {
  Exec.register("later", Script { steps: [:stdout(later_wrap)], code: each(0, 1) }, [
    "./film/main.csv",
  ])
  Exec.register("later", Script { steps: [:stdout(late_call), :sleep(1s)] }, ["./film/second.csv"])
}

test "after a kill, a power cut or a disk fault, a skipped unit's older sheet gives no all-clear" {
  with_film(() => {
    expect run_night(prints(late_call)).exit_code == 0
    register_later_builder()
    _ = simulate(() => run_command("merge film --builder later"))
    expect_no_all_clear_from_older_sheet()
  })
}

test "nor does it after a run that couldn't change some part of out/" {
  (part, exit_code): (Path, Int) = each(
    ("film/out", 2),
    ("film/out/report.txt", 2),
    ("film/out/sheets", 3),
    ("film/out/sheets/second.json", 3),
  )
  with_film(() => {
    expect run_night(prints(late_call)).exit_code == 0
    register_later_builder()
    with_read_only(part, () => {
      expect run_command("merge film --builder later").exit_code == exit_code
    })

    expect_no_all_clear_from_older_sheet()
  })
}

// Each file below the folder, with what's in it.
fn files_in(folder: Path) -> List<(Text, Text)> {
  scenarios.main_host().run_function(() => {
    io
      .walk(folder, _ => true)
      .filter(entry => entry.stat.kind is :file)
      .map(entry => (entry.name, io.read_text(entry.path)))
  })
}

const last_operation = 200

type Upheaval = moves_out | deletes_out | copies_film

fn Upheaval.happen(self) {
  copied = if self is :copies_film { files_in("film") } else { [] }
  scenarios.main_host().run_function(() => match self {
    :moves_out => io.rename("film/out", "moved")
    :deletes_out => io.remove_tree("film/out")
    :copies_film => io.rename("film", "moved")
  })

  for (name, text) in copied { write_file("film/{name}", text) }
}

// The older run keeps Main's sheet and notes Second's failure. The newer does the opposite, so each
// of the older one's saves and removals would undo something. A run that hasn't read anything yet
// isn't older, and may still take its turn afterward.
test "wherever an older run has got to when out/ is taken away, what a newer one saves stands" {
  set_time_limit(120s)
  upheaval = each(Upheaval.all)
  operation = each(1..=last_operation)
  with_film(() => {
    expect run_night(prints(late_call)).exit_code == 0
    Exec.register("older", prints(main_sheet), ["./film/main.csv"])
    Exec.register("older", Script { code: 1 }, ["./film/second.csv"])
    Exec.register("newer", Script { code: 2 }, ["./film/main.csv"])
    Exec.register("newer", prints(early_call), ["./film/second.csv"])
    earlier_reads = Fs.read.calls.size
    (_, newer) = sim.pause_at_file_operation(
      operation,
      1m,
      () => run_command("merge film --builder older --day 2027-01-08"),
      _ => {
        has_read_settings = Fs.read.calls.size > earlier_reads
        upheaval.happen()
        expect run_command("merge film --builder newer --day 2027-01-08").exit_code == 1
        (has_read_settings, files_in("film/out"))
      },
    )

    if operation == last_operation { expect newer is none }  // So no operation was left out.
    if newer is some((true, saved)) { expect files_in("film/out") == saved }
  })
}

type Mishap = crashes | hangs | garbles

// What one unit's builder prints, and what then goes wrong, if anything.
data Attempt { shifts: Shifts, mishap: Mishap? }
data Night { attempts: [Attempt; 3], news: News, day: Day? }
type Nights = List<Night> where it.size <= 3

// The builder prints its sheet in two pieces, so that the units' output is interleaved.
fn Attempt.script(self, unit: Int) -> Script {
  sheet = csv_of(unit, @shifts)
  half = sheet.size / 2
  var script = Script {
    steps: [:stdout(sheet[..half]), :sleep(3s - 1s * unit), :stdout(sheet[half..])],
  }

  match @mishap {
    some(:crashes) => script.code = 139
    some(:hangs) => script.steps.push(:sleep(1h))
    some(:garbles) => script.steps.push(:stdout("ann,studio,2027-01-0"))
    none => {}
  }

  script
}

// Sets the builders up, and tells the model what they'll do. Returns the command line.
fn Night.prepare(self, edit office: Office, only: UnitNumber?) -> Text {
  for unit, attempt in @attempts {
    if only is none or only == unit {
      Exec.register_once("builder", attempt.script(unit), ["./film/{unit}"])
      office.rebuild(unit, attempt.shifts, has_finished: attempt.mishap is none)
    } else {
      office.skip(unit)
    }
  }

  for heard in @news { office.note_down(heard) }
  if not office.entries.is_empty() { write_file("film/wraps.csv", office.wraps_csv()) }

  var options = @day.map(day => " --day {date_of(day)}") else ""
  if only is some(unit) { options.add(" --only {unit_names[unit].lower_ascii()}") }
  "{merge_command}{options}"
}

// Compares the saved reports with the model's. Returns the model's exit code and output.
fn Night.expect_reports(self, office: Office) -> (Int, Text) {
  whole = office.expect_report(saved_report(), none)
  day = @day else return whole
  saved = read_file("film/out/{date_of(day)}.txt") else panic("there's no report of the day")
  office.expect_report(saved, day)
}

// Runs the night on the program and on the model, and compares them.
fn Night.play(self, edit office: Office, only: UnitNumber?) {
  command = @prepare(edit office, only)
  started = Exec.spawn.calls.size
  run = run_command(command)
  expect Exec.spawn.calls.size - started == if only is none { 3 } else { 1 }
  expect (Int(run.exit_code), run.stdout) == @expect_reports(office)
}

test "night after night, the saved report and the exit code match a slow model" (nights: Nights) {
  with_film(() => {
    write_file("film/production.json", model_settings)
    var office = Office {}
    for night in nights { night.play(edit office, none) }
  })
}

test "they match it too when some runs rebuild one unit alone" (runs: [(Night, UnitNumber?); 4]) {
  with_film(() => {
    write_file("film/production.json", model_settings)
    var office = Office {}
    for (night, only) in runs { night.play(edit office, only) }
  })
}

// Both leave the kept sheets as they were.
type Setback = interrupted | sheets_read_only

fn Night.play_with(self, setback: Setback, edit office: Office, only: UnitNumber?) {
  kept = copy office.sheets
  command = @prepare(edit office, only)
  match setback {
    :interrupted => {
      // By then, Splinter's builder may have ended, if it isn't the only one.
      run = start_command(command)
      scenarios.wait(if only is none { 1.5s } else { 0.5s })
      run.signal(:kill)
      _ = run.wait_for_exit(1m)
    }
    :sheets_read_only => with_read_only("film/out/sheets", () => {
      run = run_command(command)
      (exit_code, output) = @expect_reports(office)
      has_new_sheet = [0, 1, 2].any(unit => office.is_fresh[unit] and not office.is_skipped[unit])
      expect (Int(run.exit_code), run.stdout) == (if has_new_sheet { 3 } else { exit_code }, output)
    })
  }

  office.keep_nothing(kept)
}

data Run { night: Night, only: UnitNumber?, setback: Setback? }

test "they match it too after runs that are interrupted or can't keep a sheet" (
  first: Night,
  runs: [Run; 3],
) {
  with_film(() => {
    write_file("film/production.json", model_settings)
    var office = Office {}
    first.play(edit office, none)
    for run in runs {
      if run.setback is some(setback) {
        run.night.play_with(setback, edit office, run.only)
      } else {
        run.night.play(edit office, run.only)
      }
    }
  })
}
