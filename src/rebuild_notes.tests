import system { FakeDisk }
import zone { Zone }
import ./kept_sheets { empty_sheet, take_turn }
import ./names { named }

with Fs, Disk, FileInfo, FileControl = FakeDisk.new()

test "a note is found for its own unit until it's cleared, and leaves the sheet alone" {
  turn = take_turn()
  utc = Zone.new_utc()
  sheet = empty_sheet(Moment.epoch())
  kept_sheets.keep(named("Main"), sheet, turn)
  kept_sheets.keep(named("Main.failed"), sheet, turn)
  expect find(named("Main"), "out") is none

  add_reason(named("Main"), "it hung", turn)
  expect find(named("MAIN"), "out") == "it hung"
  expect find(named("Main.failed"), "out") is none
  expect kept_sheets.previous(named("Main"), "out", utc) == :found(sheet)

  clear(named("main"), turn)
  expect find(named("Main"), "out") is none
  expect kept_sheets.previous(named("Main"), "out", utc) == :found(sheet)
}

test "a new note is an empty file beside the sheet, or beside the report if sheets/ refuses it" {
  turn = take_turn()
  is_refused = each(false, true)
  if is_refused { Fs.denied = ["out/sheets/main.failed"] }
  begin(named("Main"), turn)
  Fs.denied = []
  expect io.exists("out/main.failed") == is_refused
  expect io.exists("out/sheets/main.failed") == not is_refused
  expect find(named("Main"), "out") == "its last rebuild was cut short or wasn't kept"

  clear(named("Main"), turn)
  expect find(named("Main"), "out") is none
}

test "a note that can't be read isn't taken for a rebuild that worked" {
  io.make_folders(each("out/sheets/main.failed", "out/main.failed"))
  expect find(named("Main"), "out")?.contains("may have failed") == true
}
