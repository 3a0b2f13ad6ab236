// What a kill, a power cut or a disk fault leaves for the next run.
import exec { Script }
import server/scenarios { run_command }
import ./film {
  early_call, header, late_call, main_sheet, merge_command, prints, run_night, saved_report,
  with_film, with_read_only,
}

with scenarios

const unreadable_second = """
  sheets/second.json": the system reported an error
  Its calls aren't known.\n
  """

// With this in place of `main_sheet`, even `late_call` is short.
const later_wrap = "{header}Ann,Studio,2027-01-07 08:00,2027-01-07 23:00\n"

// Main's first sheet was all clear. Once `later` has been started for it, that no longer stands.
fn expect_no_all_clear_from_older_sheet() {
  was_started = Exec.calls.has(["later", "./film/main.csv"])
  night = run_night(prints(late_call), " --only Second")
  if was_started {
    expect night.exit_code == 1
    expect saved_report().contains("23:00") or saved_report().contains("UNIT Main: STALE")
  }
}

fn register_later_builder() {
  Exec.register("later", Script { steps: [:stdout(later_wrap)], code: each(0, 1) }, [
    "./film/main.csv",
  ])
  Exec.register("later", Script { steps: [:stdout(late_call), :sleep(1s)] }, ["./film/second.csv"])
}

test "a disk that fails to read a kept sheet costs a failed unit that night's sheet only" {
  with_film(() => {
    _ = run_night(prints(late_call))
    faults = "error(child_end, 2), error(Fs.read, 4, failed(other))"
    expect simulate(replay: faults, () => run_night(prints(early_call))).exit_code == 1
    expect saved_report().ends_with(unreadable_second)

    _ = run_night(Script { code: 1 })
    expect saved_report().contains("UNIT Second: STALE") and saved_report().contains("07:45")
  })
}

test "after a kill, a power cut or a disk fault, there's a whole report and a sheet to fall back on" {
  with_film(() => {
    expect run_night(prints(late_call)).exit_code == 0
    Exec.register("builder", prints(main_sheet), ["./film/main.csv"])
    Exec.register("builder", prints(early_call), ["./film/second.csv"])
    night = simulate(() => run_command(merge_command))

    // It takes two faults to leave a unit with no sheet: its builder's, and one in reading its
    // file.
    if saved_report().contains("UNIT Second: NO SHEET") {
      expect saved_report().ends_with(unreadable_second)
    } else {
      expect saved_report().ends_with("Quarry\n")
    }

    if night.stdout.contains("2 of 2") { expect saved_report().contains("07:44") }

    Exec.register("broken", Script { code: 1 })
    expect run_command("merge film --builder broken").exit_code == 1
    expect saved_report().count("STALE") == 2
    expect saved_report().contains("07:44") or saved_report().contains("07:45")
  })
}

test "after a kill, a power cut or a disk fault, a skipped unit's older sheet gives no all-clear" {
  with_film(() => {
    expect run_night(prints(late_call)).exit_code == 0
    register_later_builder()
    _ = simulate(() => run_command("merge film --builder later"))
    expect_no_all_clear_from_older_sheet()
  })
}

test "after a run that couldn't change part of out/, a skipped unit's older sheet gives no all-clear" {
  (part, exit_code): (Path, Int) = each(
    ("film/out", 2),
    ("film/out/report.txt", 2),
    ("film/out/sheets", 3),
    ("film/out/sheets/second.json", 3),
  )
  with_film(() => {
    expect run_night(prints(late_call)).exit_code == 0
    register_later_builder()
    with_read_only(part, () => {
      expect run_command("merge film --builder later").exit_code == exit_code
    })

    expect_no_all_clear_from_older_sheet()
  })
}
