import system { FakeDisk }
import zone { Zone }
import ./sheets { Sheet }

with Fs, Disk, FileInfo, FileControl = FakeDisk.new()

fn unit(name: Str) -> Name { Name.parse(name) else panic("a blank name") }

fn take_turn() -> Turn {
  io.make_folders("out/sheets")
  Turn.wait_at("out")
}

test "a note is found for its own unit until it's cleared, and leaves the sheet alone" {
  turn = take_turn()
  utc = Zone.new_utc()
  sheet = Sheet.parse("crew,location,call,wrap", Moment.epoch(), utc)
  kept_sheets.keep(unit("Main"), sheet, turn)
  kept_sheets.keep(unit("Main.failed"), sheet, turn)
  expect find(unit("Main"), "out") is none

  add_reason(unit("Main"), "it hung", turn)
  expect find(unit("MAIN"), "out") == "it hung"
  expect find(unit("Main.failed"), "out") is none
  expect kept_sheets.previous(unit("Main"), "out", utc) == :found(sheet)

  clear(unit("main"), turn)
  expect find(unit("Main"), "out") is none
  expect kept_sheets.previous(unit("Main"), "out", utc) == :found(sheet)
}

test "a new note is an empty file beside the sheet, or beside the report if sheets/ refuses it" {
  turn = take_turn()
  is_refused = each(false, true)
  if is_refused { Fs.denied = ["out/sheets/main.failed"] }
  begin(unit("Main"), turn)
  Fs.denied = []
  expect io.exists("out/main.failed") == is_refused
  expect io.exists("out/sheets/main.failed") == not is_refused
  expect find(unit("Main"), "out") == "its last rebuild was cut short or wasn't kept"

  clear(unit("Main"), turn)
  expect find(unit("Main"), "out") is none
}

test "a note that can't be read isn't taken for a rebuild that worked" {
  io.make_folders(each("out/sheets/main.failed", "out/main.failed"))
  expect find(unit("Main"), "out")?.contains("may have failed") == true
}
