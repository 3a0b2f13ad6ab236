// The command line of callmerge.
import cli
import io
import system
import ./builder

// Rebuilds each unit's call sheet, merges the sheets, and flags short turnarounds.
data Options { command: Command }

type Command =
  | build(schedule: cli.File)  // print the call sheet for one unit's schedule

Options is cli.Cli { command as "COMMAND" }

const could_not_run: u8 = 2

fn give_up(message: Str) -> u8 {
  io.report(could_not_run, "callmerge: {system.unquoted_line(message)}")
}

fn build(schedule: Path) -> u8 {
  text = io.read_text(schedule) catch e { return give_up("{e}") }
  sheet = builder.build_sheet(text) catch e { return give_up("{schedule}: {e.reason}") }
  io.write_stdout(sheet) catch e { return give_up("the sheet is incomplete: {e}") }
  0
}

fn main() -> u8 {
  options = cli.read<Options>("callmerge") catch e { return cli.report(e) }
  match options.command {
    :build(schedule) => build(schedule.path())
  }
}
