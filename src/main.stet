// The command line of callmerge.
import cli
import exec
import io
import system
import time { Date }
import ./builder
import ./nightly
import ./production { Production }
import ./rebuild
import ./report
import ./rows { Unreadable }
import ./turns { Turn }
import ./wrap_rows { WrapRow }

// Rebuilds each unit's call sheet, merges the sheets, and flags short turnarounds.
data Options { command: Command }

type Command =
  | merge(folder: cli.File, MergeOptions)  // rebuild every sheet, and write FOLDER/out/report.txt
  | build(schedule: cli.File)              // print the call sheet for one unit's schedule

data MergeOptions {
  builder: cli.Setting?,  // run PROGRAM SCHEDULE in place of the built-in sheet builder
  day: Date?,             // also write FOLDER/out/DATE.txt, and sum up only that day
  only: Text?,            // rebuild this unit alone, and merge it with the others' kept sheets
}

Options is cli.Cli { command as "COMMAND" }

MergeOptions is cli.Cli {
  builder as "--builder PROGRAM", day as "--day DATE", only as "--only UNIT"
}

const needs_attention: u8 = 1
const could_not_run: u8 = 2
const sheet_not_kept: u8 = 3

fn give_up(message: Str) -> u8 {
  io.report(could_not_run, "callmerge: {system.unquoted_line(message)}")
}

fn wait_for_turn(settings_file: Path, out: Path) -> Turn {
  _ = io.open(settings_file)  // This fails first, so that a mistyped folder isn't created.
  Turn.wait_at(out)
}

fn read_wraps(file: Path, film: Production) -> List<WrapRow> {
  // The rows are the file's own. A file that's there is never passed over.
  claim before io.read_text(path, _) { path == file }
  claim if succeeds {
    (any io.read_text(_, _) returned text { result == wrap_rows.parse(text, film) })
      or (result.is_empty() and any io.read_text(_, _) failed error { error.reason is :missing })
  }

  text = io.read_text(file) catch io.Error { reason: :missing, .. } { return [] }
  wrap_rows.parse(text, film)
}

fn merge(folder: Path, builder_program: Setting?, day: Date?, only_name: Text?) -> u8 {
  // These are the README's exit codes, so they're written out.
  claim nightly.run.calls.size <= 1
  claim result == 2 or nightly.run returned _
  claim if result == 2 {
    wait_for_turn failed _
      or io.read_text failed _
      or Production.parse failed _
      or Production.find_unit returned none
      or read_wraps failed _
      or nightly.run failed _
  }

  claim every nightly.run(_, _, _, _, _, _) returned night {
    if not night.kept_every_sheet {
      result == 3
    } else if night.asked_for().is_all_clear() {
      result == 0
    } else {
      result == 1
    }
  }

  // The night is run with the settings and wraps that were read, and the builder, day and unit
  // that were asked for.
  claim before nightly.run(film, program, _, wraps, date, only) {
    program == builder_program
      and date == day
      and (if only_name is some(name) {
        only is not none and only == film.find_unit(name)
      } else {
        only is none
      })
      and last Production.parse returned parsed
      and identical(parsed, film)
      and last read_wraps returned rows
      and rows == wraps
  }

  // Nothing is read, built or saved until it's this run's turn.
  claim before io.read_text(_, _) { io.lock returned _ }
  claim before io.read(_, _) { io.lock returned _ }
  claim before rebuild.rebuild_all(_, _, _) { io.lock returned _ }
  claim before Turn.save(_, _, _) { io.lock returned _ }
  claim before Turn.remove(_, _, _) { io.lock returned _ }
  claim never uses files except [
    files.read,
    Turn.wait_at,
    io.make_folders,
    Turn.save,
    Turn.remove,
    exec.start,
  ]

  settings_file: Path = "{folder}/production.json"
  out: Path = "{folder}/out"
  turn = wait_for_turn(settings_file, out) catch e { return give_up("{e}") }

  settings = io.read_text(settings_file) catch e { return give_up("{e}") }
  film = Production.parse(settings, folder) catch e {
    return give_up("{settings_file}: {e.reason}")
  }

  var only: Int? = none
  if only_name is some(name) {
    only = film.find_unit(name) else return give_up("--only: there's no unit called \"{name}\"")
  }

  wraps_file: Path = "{folder}/wraps.csv"
  wraps = read_wraps(wraps_file, film) catch e {
    return match e {
      io.Error(error) => give_up("{error}")
      Unreadable(error) => give_up("{wraps_file}: {error.reason}")
    }
  }

  night = nightly.run(film, builder_program, turn, wraps, day, only) catch e {
    return give_up("tonight's report wasn't saved: {e}")
  }

  Console.print(report.summary(night.asked_for()))
  if night.one_day is some(one_day) {
    for line in report.calls_to_push(one_day, film) { Console.print(line) }
  }

  if not night.kept_every_sheet { return sheet_not_kept }
  if night.asked_for().needs_attention() { needs_attention } else { 0 }
}

fn build(schedule: Path) -> u8 {
  text = io.read_text(schedule) catch e { return give_up("{e}") }
  sheet = builder.build_sheet(text) catch e { return give_up("{schedule}: {e.reason}") }
  io.write_stdout(sheet) catch e { return give_up("the sheet is incomplete: {e}") }
  0
}

pub fn main() -> u8 {
  claim cli.read<Options> called
  claim every merge(_, _, _, _) returned code { result == code }
  claim after cli.read<Options>(_, _, _, _, _) returned options {
    if options.command is :merge(_, _) { merge returned _ }
  }

  // If a second --day or --only replaced the first, that day or unit would be left out unnoticed.
  options = cli.read<Options>("callmerge", reject_repeats: true) catch e { return cli.report(e) }

  match options.command {
    :merge(folder, given) => merge(folder.path(), given.builder?.setting(), given.day, given.only)
    :build(schedule) => build(schedule.path())
  }
}
