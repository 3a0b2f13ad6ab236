// Runs on one folder take turns, and an older run never undoes a newer one.
import exec { Script }
import io
import sim
import server/scenarios { read_file, run_command, start_command, write_file }
import ./film {
  early_call, header, late_call, main_sheet, merge_command, overran, prints, run_night,
  saved_report, settings, with_film,
}

with scenarios

// Each file below the folder, with what's in it.
fn files_in(folder: Path) -> List<(Text, Text)> {
  scenarios.main_host().run_function(() => {
    io
      .walk(folder, _ => true)
      .filter(entry => entry.stat.kind is :file)
      .map(entry => (entry.name, io.read_text(entry.path)))
  })
}

const last_operation = 200

type Upheaval = moves_out | deletes_out | copies_film

fn Upheaval.happen(self) {
  copied = if self is :copies_film { files_in("film") } else { [] }
  scenarios.main_host().run_function(() => match self {
    :moves_out => io.rename("film/out", "moved")
    :deletes_out => io.remove_tree("film/out")
    :copies_film => io.rename("film", "moved")
  })

  for (name, text) in copied { write_file("film/{name}", text) }
}

test "two runs at once take turns, so the slower can't bring back an older sheet" {
  with_film(() => {
    Exec.register("builder", prints(main_sheet), ["./film/main.csv"])
    slow = Script { steps: [:stdout(late_call), :sleep(8s)] }
    Exec.register_once("builder", slow, ["./film/second.csv"])
    first = start_command(merge_command)
    scenarios.wait(1s)

    Exec.register_once("builder", prints(early_call), ["./film/second.csv"])
    second = start_command(merge_command)
    expect first.wait_for_exit(1m) == 0 and second.wait_for_exit(1m) == 1
    expect saved_report().contains("07:44")
    expect (read_file("film/out/sheets/second.json") else "").contains("07:44")
  })
}

test "a run that waits for its turn doesn't bring back older settings" {
  with_film(() => {
    Exec.register("builder", Script { steps: [:stdout(header), :sleep(8s)] })
    first = start_command(merge_command)
    scenarios.wait(1s)
    second = start_command(merge_command)
    scenarios.wait(1s)

    splinter = `[{"name": "Splinter", "schedule": "splinter.csv"}, {"name": "Main"`
    write_file("film/production.json", settings.replace(`[{"name": "Main"`, splinter))
    expect first.wait_for_exit(1m) == 0 and second.wait_for_exit(1m) == 0
    expect saved_report().contains("UNIT Splinter: fresh")
  })
}

test "a run that waits for its turn doesn't bring back older wraps" {
  with_film(() => {
    Exec.register("builder", prints(main_sheet), ["./film/main.csv"])
    Exec.register("builder", Script { steps: [:stdout(late_call), :sleep(8s)] }, [
      "./film/second.csv",
    ])
    first = start_command(merge_command)
    scenarios.wait(1s)
    second = start_command(merge_command)
    scenarios.wait(1s)

    write_file("film/wraps.csv", overran)
    expect first.wait_for_exit(1m) == 0 and second.wait_for_exit(1m) == 1
    expect saved_report().contains("20:01 (actual)")
  })
}

test "a run for one unit waits its turn, and merges what the run before it kept" {
  with_film(() => {
    Exec.register("builder", Script { steps: [:stdout(main_sheet), :sleep(8s)] })
    Exec.register("second", prints(late_call))
    first = start_command("{merge_command} --only Main")
    scenarios.wait(1s)
    second = start_command("merge film --builder second --only Second")
    expect first.wait_for_exit(1m) == 1 and second.wait_for_exit(1m) == 0
    expect saved_report().contains("2 of 2 units fresh; 1 turnaround checked")
  })
}

// The older run keeps Main's sheet and notes Second's failure. The newer does the opposite, so each
// of the older one's saves and removals would undo something. A run that hasn't read anything yet
// isn't older, and may still take its turn afterward.
test "wherever an older run has got to when out/ is taken away, what a newer one saves stands" {
  set_time_limit(120s)
  upheaval = each(Upheaval.all)
  operation = each(1..=last_operation)
  with_film(() => {
    expect run_night(prints(late_call)).exit_code == 0
    Exec.register("older", prints(main_sheet), ["./film/main.csv"])
    Exec.register("older", Script { code: 1 }, ["./film/second.csv"])
    Exec.register("newer", Script { code: 2 }, ["./film/main.csv"])
    Exec.register("newer", prints(early_call), ["./film/second.csv"])
    earlier_reads = Fs.read.calls.size
    (_, newer) = sim.pause_at_file_operation(
      operation,
      1m,
      () => run_command("merge film --builder older --day 2027-01-08"),
      _ => {
        has_read_settings = Fs.read.calls.size > earlier_reads
        upheaval.happen()
        expect run_command("merge film --builder newer --day 2027-01-08").exit_code == 1
        (has_read_settings, files_in("film/out"))
      },
    )

    if operation == last_operation { expect newer is none }  // So no operation was left out.
    if newer is some((true, saved)) { expect files_in("film/out") == saved }
  })
}
