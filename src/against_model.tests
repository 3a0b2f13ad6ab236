// Plays several nights on the real main and on office_model.tests, and compares them.
import exec { Script }
import server/scenarios { read_file, run_command, start_command, write_file }
import ./film { merge_command, saved_report, with_film, with_read_only }
import ./office_model {
  Day, News, Office, Shifts, UnitNumber, csv_of, date_of, model_settings, unit_names,
}

with scenarios

type Mishap = crashes | hangs | garbles

// What one unit's builder prints, and what then goes wrong, if anything.
data Attempt { shifts: Shifts, mishap: Mishap? }

// What happens on one night.
data Plan { attempts: [Attempt; 3], news: News, day: Day? }
type Plans = List<Plan> where it.size <= 3

// Both leave the kept sheets as they were.
type Setback = interrupted | sheets_read_only
data Run { plan: Plan, only: UnitNumber?, setback: Setback? }

// The builder prints its sheet in two pieces, so that the units' output is interleaved.
fn Attempt.script(self, unit: Int) -> Script {
  sheet = csv_of(unit, @shifts)
  half = sheet.size / 2
  var script = Script {
    steps: [:stdout(sheet[..half]), :sleep(3s - 1s * unit), :stdout(sheet[half..])],
  }

  match @mishap {
    some(:crashes) => script.code = 139
    some(:hangs) => script.steps.push(:sleep(1h))
    some(:garbles) => script.steps.push(:stdout("ann,studio,2027-01-0"))
    none => {}
  }

  script
}

// Sets the builders up, and tells the model what they'll do. Returns the command line.
fn Plan.prepare(self, edit office: Office, only: UnitNumber?) -> Text {
  for unit, attempt in @attempts {
    if only is none or only == unit {
      Exec.register_once("builder", attempt.script(unit), ["./film/{unit}"])
      office.rebuild(unit, attempt.shifts, has_finished: attempt.mishap is none)
    } else {
      office.skip(unit)
    }
  }

  for heard in @news { office.note_down(heard) }
  if not office.entries.is_empty() { write_file("film/wraps.csv", office.wraps_csv()) }

  var options = @day.map(day => " --day {date_of(day)}") else ""
  if only is some(unit) { options.add(" --only {unit_names[unit].lower_ascii()}") }
  "{merge_command}{options}"
}

// Compares the saved reports with the model's. Returns the model's exit code and output.
fn Plan.expect_reports(self, office: Office) -> (Int, Text) {
  whole = office.expect_report(saved_report(), none)
  day = @day else return whole
  saved = read_file("film/out/{date_of(day)}.txt") else panic("there's no report of the day")
  office.expect_report(saved, day)
}

// Runs the night on the program and on the model, and compares them.
fn Plan.play(self, edit office: Office, only: UnitNumber?) {
  command = @prepare(edit office, only)
  started = Exec.spawn.calls.size
  run = run_command(command)
  expect Exec.spawn.calls.size - started == if only is none { 3 } else { 1 }
  expect (Int(run.exit_code), run.stdout) == @expect_reports(office)
}

fn Plan.play_with(self, setback: Setback, edit office: Office, only: UnitNumber?) {
  kept = copy office.sheets
  command = @prepare(edit office, only)
  match setback {
    :interrupted => {
      // By then, Splinter's builder may have ended, if it isn't the only one.
      run = start_command(command)
      scenarios.wait(if only is none { 1.5s } else { 0.5s })
      run.signal(:kill)
      _ = run.wait_for_exit(1m)
    }
    :sheets_read_only => with_read_only("film/out/sheets", () => {
      run = run_command(command)
      (exit_code, output) = @expect_reports(office)
      has_new_sheet = [0, 1, 2].any(unit => office.is_fresh[unit] and not office.is_skipped[unit])
      expect (Int(run.exit_code), run.stdout) == (if has_new_sheet { 3 } else { exit_code }, output)
    })
  }

  office.keep_nothing(kept)
}

// Starts the program and the model on the same film, with nothing built yet.
fn with_office(scene: fn(edit Office)) {
  with_film(() => {
    write_file("film/production.json", model_settings)
    var office = Office {}
    scene(edit office)
  })
}

test "reports and exit codes match a slow model, night after night" (plans: Plans) {
  with_office((edit office) => for plan in plans { plan.play(edit office, none) })
}

test "reports and exit codes match a slow model when some runs rebuild one unit alone" (
  runs: [(Plan, UnitNumber?); 4],
) {
  with_office((edit office) => for (plan, only) in runs { plan.play(edit office, only) })
}

test "reports and exit codes match a slow model after runs that are killed or can't keep a sheet" (
  first: Plan,
  runs: [Run; 3],
) {
  with_office((edit office) => {
    first.play(edit office, none)
    for run in runs {
      if run.setback is some(setback) {
        run.plan.play_with(setback, edit office, run.only)
      } else {
        run.plan.play(edit office, run.only)
      }
    }
  })
}
