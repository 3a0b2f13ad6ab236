import exec { FakeExec, FakeStreams, Script, Scripts }
import system { FakeDisk }
import ./names { named }

with Exec, Scripts = FakeExec.new(),
  Net = FakeStreams.new(),
  Fs, Disk, FileInfo, FileControl = FakeDisk.new()

const settings = `
  {"time_zone": "UTC", "minimum_rest_minutes": 660, "units": [
    {"name": "Main", "schedule": "main.csv"},
    {"name": "Second", "schedule": "second.csv"},
    {"name": "Splinter", "schedule": "splinter.csv"}]}
  `

const units = ["main", "second", "splinter"]

table Ending | seconds: Int | code: Int | is_fresh: Bool {
  quick      | 0            | 0         | true
  slow       | 59           | 0         | true
  crash      | 30           | 139       | false
  hang       | 3600         | 0         | false
}

// Each builder prints a whole sheet at once, with one call for `crew`, and then meets its ending.
fn run_night(endings: [Ending], crew: Str, day: Date? = none) -> Night {
  sheet = "crew,location,call,wrap\n{crew},Studio,2027-01-08 07:00,2027-01-08 19:00\n"
  for at, ending in endings {
    script = Script { steps: [:stdout(sheet), :sleep(1s * ending.seconds)], code: ending.code }
    Exec.register_once("builder", script, ["./film/{units[at]}.csv"])
  }

  run(Production.parse(settings, "film"), "builder", Turn.wait_at("out"), [], day, none)
}

// std/children hears this once for each child, whereas it may wait for the same one twice.
fn exits_so_far() -> Int { Exec.has_ended.calls.count(call => call.result == true) }

test "no report or sheet is written until every unit's builder has exited, however they end" {
  _ = run_night(
    [each(Ending.all), each(Ending.all), each(Ending.all)],
    "Ann",
    each(none, Date.of(2027, 1, 8)),
  )

  // Every save begins with a draft, and ends by publishing it. Only the empty notes come first.
  expect Disk.publish called and io.exists("out/report.txt")
  expect before Disk.draft(_, name) { exits_so_far() == units.size or name.ends_with(".failed") }
  expect before Disk.publish { exits_so_far() == units.size or Exec.spawn never called }

  // No builder waits for another.
  expect before Exec.spawn { exits_so_far() == 0 }
}

test "a failure is noted until the unit has kept a new sheet" {
  _ = run_night([:crash, :hang, :crash], "Old")
  io.make_folders("out/sheets/splinter.json")
  _ = run_night([:quick, :hang, :quick], "New")
  expect units.map(unit => rebuild_notes.find(named(unit), "out") else "none")
    == ["none", "the builder timed out", "its last rebuild was cut short or wasn't kept"]
}

test "no builder is started if the disk refuses its unit's note" {
  Fs.denied = ["out/sheets/second.failed", "out/second.failed"]
  expect run_night([:quick, :quick, :quick], "Ann") fails io.Error { reason: :denied, .. }
  expect Exec.calls.is_empty()
}

test "a unit whose name is too long for a note is still rebuilt, but is stale when it's skipped" {
  film = Production.parse(settings.replace("Main", "M".repeat(250)), "film")
  Exec.register("builder", Script { steps: [:stdout("crew,location,call,wrap")] })
  expect run(film, "builder", Turn.wait_at("out"), [], none, none).merged.units[0].standing
    is :fresh(_)
  expect run(film, "builder", Turn.wait_at("out"), [], none, 1).merged.units[0].standing
    is :stale(_, _)
}

test "a note that can't be saved or removed doesn't change the night" {
  io.make_folders("out/sheets/main.failed/x")
  ending = each(Ending.quick, Ending.crash)
  night = run_night([ending, :quick, :quick], "Ann")
  expect night.kept_every_sheet and (night.merged.units[0].standing is :fresh(_)) == ending.is_fresh
}

test "only the units whose builders finished have tonight's calls" {
  _ = run_night([:quick, :quick, :quick], "Old")
  endings = [each(Ending.all), each(Ending.all), each(Ending.all)]
  night = run_night(endings, "New")
  for at, unit in night.merged.units {
    crew = if endings[at].is_fresh { "New" } else { "Old" }
    expect (unit.standing is :fresh(_)) == endings[at].is_fresh
    expect unit.calls().map(call => call.crew.typed) == [crew]
    expect io.read_text("out/sheets/{units[at]}.json").contains(crew)
  }
}

test "a sheet that can't be kept is still reported" {
  io.make_folders("out/sheets/second.json")
  expect not run_night([:quick, :quick, :quick], "Ann").kept_every_sheet
  expect io.read_text("out/report.txt").contains("3 of 3 units fresh")
  expect io.exists("out/sheets/splinter.json")
}

test "a full disk fails the night, and leaves the old report whole" {
  _ = run_night([:quick, :quick, :quick], "Old")
  old_report = io.read_text("out/report.txt")
  Fs.free_bytes = 0
  expect run_night([:quick, :quick, :quick], "New") fails io.Error { reason: :full, .. }
  expect io.read_text("out/report.txt") == old_report
}
