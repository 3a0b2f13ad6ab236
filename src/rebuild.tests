import exec { FakeExec, FakeStreams, Script, Scripts }

with Exec, Scripts = FakeExec.new(), Net = FakeStreams.new()

const sheet = "crew,location,call,wrap\nAnn,Studio,2027-01-08 07:00,2027-01-08 19:00\n"

const settings = `
  {"time_zone": "UTC", "minimum_rest_minutes": 600, "max_sheet_bytes": 200, "units": [
    {"name": "Main", "schedule": "main.csv", "timeout_seconds": 60},
    {"name": "Second", "schedule": "second.csv", "timeout_seconds": 10}]}
  `

fn rebuild_with(main: Script, second: Script) -> List<Rebuild> {
  Exec.register("builder", main, ["./film/main.csv"])
  Exec.register("builder", second, ["./film/second.csv"])
  rebuild_all(Production.parse(settings, "film"), "builder", none)
    .map(rebuilt => rebuilt else panic("no unit is skipped"))
}

fn Rebuild.summary(self) -> Text {
  match @outcome {
    :built(built) => built.csv
    :failed(failure) => failure.reason()
  }
}

test "builders run at the same time, and each one's output stays its own" {
  other = sheet.replace("Ann", "Bo")
  began = Clock.monotonic()
  rebuilds = rebuild_with(
    Script { steps: [:stdout(sheet[..30]), :sleep(9s), :stdout(sheet[30..])] },
    Script { steps: [:sleep(4s), :stdout(other[..9]), :sleep(4s), :stdout(other[9..])] },
  )
  expect rebuilds.map(rebuild => rebuild.summary()) == [sheet, other]
  expect Clock.monotonic() - began < 10s
}

test "each unit has its own time limit, even if it has printed a whole sheet" {
  slow = Script { steps: [:stdout(sheet), :sleep(11s)], ignores_signals: true }
  expect rebuild_with(slow, slow).map(rebuild => rebuild.summary())
    == [sheet, "the builder timed out"]
}

test "a builder that fails gives no sheet, and doesn't affect the others" {
  (script, reason) = each(
    (Script { steps: [:stdout(sheet)], code: 3 }, "the builder exited with code 3"),
    (Script { runnable: false }, "the builder couldn't be run: it isn't a program"),
    (Script {}, "the builder didn't print a valid sheet: there's no crew column"),
    (
      Script { steps: [:stdout(sheet), :stdout("\n".repeat(200)), :sleep(each(0s, 1h))] },
      "the builder printed more than max_sheet_bytes",
    ),
  )
  rebuilds = rebuild_with(script, Script { steps: [:sleep(1s), :stdout(sheet)] })
  expect rebuilds.map(rebuild => rebuild.summary()) == [reason, sheet]
}

test "the end of a builder's errors is kept" {
  noisy = Script { steps: [:stderr("x".repeat(5000)), :stderr(" no scenes\n")], code: 1 }
  errors = rebuild_with(noisy, Script {})[0].errors
  expect errors.ends_with("xx no scenes") and errors.size <= kept_error_bytes
}
