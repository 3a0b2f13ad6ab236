import system { FakeDisk }

with Fs, Disk, FileInfo, FileControl = FakeDisk.new()

fn unit(name: Str) -> Name { Name.parse(name) else panic("a blank name") }

fn turn() -> Turn { Turn.wait_at("out") }

test "a kept sheet comes back as it was built, for its own unit only" {
  utc = Zone.new_utc()
  text = "crew,location,call,wrap\nAnn,Studio,2027-01-08 07:00,2027-01-08 19:00\n"
  sheet = Sheet.parse(text, Moment.epoch() + 5h, utc)
  io.make_folders("out/sheets")
  keep(unit("Second Unit"), sheet, turn())

  expect previous(unit("second unit"), "out", utc) is :found(found)
    and (found.built_at, found.calls) == (sheet.built_at, sheet.calls)
  expect previous(unit("Main"), "out", utc) is :never_built
}

test "a damaged sheet isn't taken for a missing or an empty one" {
  io.make_folders("out/sheets")
  io.save("out/sheets/main.json", each("", `{"built_at": "2027-01-07T21:00:00Z", "csv": ""}`))
  expect previous(unit("Main"), "out", Zone.new_utc()) is :unreadable(_)
}

test "units whose names are alike, or look like paths, don't share a file" {
  utc = Zone.new_utc()
  names = ["2nd", "2nd.json", "2nd.", "2 nd", "2_nd", "2-nd", "-2nd", "2ñd", ".", "..", `a\b`]
  io.make_folders("out/sheets")
  for at, name in names {
    keep(unit(name), Sheet.parse("crew,location,call,wrap", Moment.epoch() + 1h * at, utc), turn())
  }

  for at, name in names {
    expect previous(unit(name), "out", utc) is :found(found)
      and found.built_at == Moment.epoch() + 1h * at
  }
}

test "a sheet that this version or an earlier one kept is found, until a newer one is kept" {
  utc = Zone.new_utc()
  name = unit("Director’s Unit – Kadıköy")
  file = each("director's unit-kadiköy.json", "director’s unit – kadıköy.json")
  io.make_folders("out/sheets")
  io.save(
    "out/sheets/{file}",
    `{"built_at": "1970-01-01T00:00:00Z", "csv": "crew,location,call,wrap"}`,
  )
  expect previous(name, "out", utc) is :found(first) and first.built_at == Moment.epoch()

  keep(name, Sheet.parse("crew,location,call,wrap", Moment.epoch() + 24h, utc), turn())
  expect previous(name, "out", utc) is :found(second) and second.built_at == Moment.epoch() + 24h
}

test "a unit keeps its last good sheet when its name is retyped, and when it's typed back" {
  utc = Zone.new_utc()
  io.make_folders("out/sheets")
  names = ["Director's Unit", "Director’s Unit", "Director's Unit"]
  for night, name in names[..2] {
    built_at = Moment.epoch() + 24h * night
    keep(unit(name), Sheet.parse("crew,location,call,wrap", built_at, utc), turn())
    expect previous(unit(names[night + 1]), "out", utc) is :found(found)
      and found.built_at == built_at
  }
}

test "a sheet that an earlier version kept still opens if it has two headings for a column" {
  text = """
    crew,location,call,wrap,Wrap Location,wrap_location
    Ann,Quarry,2027-01-07 08:00,2027-01-07 19:00,Farm,Studio
    """
  io.make_folders("out/sheets")
  io.save("out/sheets/main.json", json.encode(KeptSheet { built_at: Moment.epoch(), csv: text }))
  expect previous(unit("Main"), "out", Zone.new_utc()) is :found(found)
    and found.calls.map(call => call.wrap_location.typed) == ["Studio"]
}

test "a kept sheet's Wrap Location is read as a fresh one's is" {
  text = """
    crew,location,call,wrap,Wrap Location
    Ann,Quarry,2027-01-07 08:00,2027-01-07 19:00,Studio
    """
  io.make_folders("out/sheets")
  io.save("out/sheets/main.json", json.encode(KeptSheet { built_at: Moment.epoch(), csv: text }))
  expect previous(unit("Main"), "out", Zone.new_utc()) is :found(found)
    and found.calls.map(call => call.wrap_location.typed) == ["Studio"]
}
