import system { FakeDisk }
import ./names { named }

with Fs, Disk, FileInfo, FileControl = FakeDisk.new()

pub fn take_turn() -> Turn {
  io.make_folders("out/sheets")
  Turn.wait_at("out")
}

pub fn empty_sheet(built_at: Moment) -> Sheet {
  Sheet.parse("crew,location,call,wrap", built_at, Zone.new_utc())
}

fn keep_for(unit: Str, sheet: Sheet) { keep(named(unit), sheet, take_turn()) }

fn previous_of(unit: Str) -> Previous { previous(named(unit), "out", Zone.new_utc()) }

// Puts a file in sheets/, as an earlier version or a mishap might have left it.
fn plant(file: Str, contents: Str) {
  io.make_folders("out/sheets")
  io.save("out/sheets/{file}", contents)
}

fn wrap_locations_once_kept(csv: Str) -> List<Text> {
  plant("main.json", json.encode(KeptSheet { built_at: Moment.epoch(), csv }))
  :found(sheet) = previous_of("Main") else panic("the sheet can't be read")
  sheet.calls.map(call => call.wrap_location.typed)
}

test "a kept sheet comes back as it was built, for its own unit only" {
  text = "crew,location,call,wrap\nAnn,Studio,2027-01-08 07:00,2027-01-08 19:00\n"
  sheet = Sheet.parse(text, Moment.epoch() + 5h, Zone.new_utc())
  keep_for("Second Unit", sheet)
  expect previous_of("second unit") == :found(sheet)
  expect previous_of("Main") is :never_built
}

test "a damaged sheet isn't taken for a missing or an empty one" {
  plant("main.json", each("", `{"built_at": "2027-01-07T21:00:00Z", "csv": ""}`))
  expect previous_of("Main") is :unreadable(_)
}

test "units whose names are alike, or look like paths, don't share a file" {
  units = ["2nd", "2nd.json", "2nd.", "2 nd", "2_nd", "2-nd", "-2nd", "2ñd", ".", "..", `a\b`]
  for at, unit in units { keep_for(unit, empty_sheet(Moment.epoch() + 1h * at)) }
  for at, unit in units {
    expect previous_of(unit) == :found(empty_sheet(Moment.epoch() + 1h * at))
  }
}

test "a sheet that this version or an earlier one kept is found, until a newer one is kept" {
  unit = "Director’s Unit – Kadıköy"
  file = each("director's unit-kadiköy.json", "director’s unit – kadıköy.json")
  plant(file, `{"built_at": "1970-01-01T00:00:00Z", "csv": "crew,location,call,wrap"}`)
  expect previous_of(unit) == :found(empty_sheet(Moment.epoch()))

  newer = empty_sheet(Moment.epoch() + 24h)
  keep_for(unit, newer)
  expect previous_of(unit) == :found(newer)
}

test "a unit keeps its last good sheet when its name is retyped, and when it's typed back" {
  typed = ["Director's Unit", "Director’s Unit", "Director's Unit"]
  for night, unit in typed[..2] {
    sheet = empty_sheet(Moment.epoch() + 24h * night)
    keep_for(unit, sheet)
    expect previous_of(typed[night + 1]) == :found(sheet)
  }
}

test "a sheet that an earlier version kept still opens if it has two headings for a column" {
  csv = """
    crew,location,call,wrap,Wrap Location,wrap_location
    Ann,Quarry,2027-01-07 08:00,2027-01-07 19:00,Farm,Studio
    """
  expect wrap_locations_once_kept(csv) == ["Studio"]
}

test "a kept sheet's Wrap Location is read as a fresh one's is" {
  csv = """
    crew,location,call,wrap,Wrap Location
    Ann,Quarry,2027-01-07 08:00,2027-01-07 19:00,Studio
    """
  expect wrap_locations_once_kept(csv) == ["Studio"]
}
