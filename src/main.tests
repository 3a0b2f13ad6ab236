// The options, the output and the exit codes of the real main, on a simulated machine.
import exec { Script }
import server/scenarios { CommandResult, read_file, run_command, write_file }
import ./film {
  early_call, header, late_call, main_sheet, merge_command, overran, prints, run_night,
  saved_report, settings, with_film, wraps_header,
}

with scenarios

test "a night's sheets are merged, and a short turnaround sets the exit code" {
  with_film(() => {
    expect run_night(prints(late_call)) == CommandResult {
      stdout: "2 of 2 units fresh; 1 turnaround checked, 0 short, 0 undecided\n",
      stderr: """
        info: sheet rebuilt unit="Main" calls=1
        info: sheet rebuilt unit="Second" calls=1\n
        """,
    }

    expect run_night(prints(early_call)).exit_code == 1
    expect saved_report().contains("1 short") and saved_report().contains("0h45    10h59\n")
  })
}

test "a unit that fails keeps its last good sheet, night after night" {
  partial = "{header}Intruder,Quarry,2027-01-08 09:00,2027-01-08 19:00\n"
  (failing, reason) = each(
    (Script { steps: [:stdout(partial), :stderr("no scenes")], code: 1 }, "exited with code 1"),
    (Script { steps: [:stdout(partial), :sleep(1h)] }, "timed out"),
    (prints("{partial}Bo,Qua"), "didn't print a valid sheet"),
  )
  with_film(() => {
    _ = run_night(prints(early_call))
    kept = read_file("film/out/sheets/second.json")
    for _ in 0..2 {
      scenarios.move_clock(24h)
      night = run_night(failing)
      expect night.exit_code == 1 and night.stderr.contains(`sheet left stale unit="Second"`)
      expect night.stderr.contains(reason)
      expect saved_report().contains("UNIT Second: STALE") and saved_report().contains(reason)
      expect saved_report().contains("10h59  rests on stale times")
      expect not saved_report().contains("Intruder")
      expect read_file("film/out/sheets/second.json") == kept
    }

    expect run_night(prints(late_call)).exit_code == 0
    expect not saved_report().lower_ascii().contains("stale")
  })
}

test "a unit that has never been built is reported without a sheet" {
  with_film(() => {
    night = run_night(Script { steps: [:stderr("no scenes\n")], code: 1 })
    expect night.exit_code == 1
      and night.stderr.contains(`no sheet unit="Second" stderr="no scenes"`)
    expect saved_report().contains("UNIT Second: NO SHEET")
    expect saved_report().contains("UNIT Main: fresh")
  })
}

test "an undecided turnaround is something to chase, though nothing is short" {
  with_film(() => {
    night = run_night(prints(late_call.replace("Quarry", "Beach")))
    expect night.exit_code == 1 and night.stdout.ends_with("0 short, 1 undecided\n")
    expect saved_report().contains("UNDECIDED TURNAROUNDS")
  })
}

test "the travel is measured from the place under Wrap Location" {
  with_film(() => {
    moved = """
      Crew,Location,Call,Wrap,Wrap Location
      "Lee, Ann",Quarry,2027-01-07 08:00,2027-01-07 19:00,Studio
      """
    early = """
      Crew,Location,Call,Wrap
      "Lee, Ann",Quarry,2027-01-08 06:00,2027-01-08 12:00
      """
    Exec.register("builder", prints(moved), ["./film/main.csv"])
    Exec.register("builder", prints(early), ["./film/second.csv"])
    night = run_command(merge_command)
    expect night.stdout == "2 of 2 units fresh; 1 turnaround checked, 1 short, 0 undecided\n"
    expect night.exit_code == 1 and saved_report().contains("0h45    10h15\n")
  })
}

test "a report or a sheet that can't be saved has its own exit code, on a night that's all clear" {
  (in_the_way, exit_code) = each(("report.txt", 2), ("sheets/second.json", 3))
  with_film(() => {
    write_file("film/out/{in_the_way}/x", "")
    expect run_night(prints(late_call)).exit_code == exit_code
  })
}

test "nothing is run with bad settings" {
  with_film(() => {
    write_file("film/production.json", settings.replace("UTC", "Mars"))
    expect run_command(merge_command) == CommandResult {
      exit_code: 2,
      stderr: "callmerge: film/production.json: there's no time zone called Mars\n",
    }

    expect run_command("merge elsewhere").exit_code == 2
    expect Exec.calls.is_empty()
  })
}

test "a real wrap changes the night's checks but no kept sheet, so deleting its row undoes it" {
  with_film(() => {
    write_file("film/wraps.csv", overran)
    expect run_night(prints(late_call)).exit_code == 1 and saved_report().count("(actual)") == 2
    expect not (read_file("film/out/sheets/main.json") else panic("it's kept")).contains("20:01")

    write_file("film/wraps.csv", wraps_header)
    Exec.register("builder", Script { code: 1 })
    expect run_command(merge_command).stdout
      == "0 of 2 units fresh; 1 turnaround checked, 0 short, 0 undecided\n"
    expect not saved_report().contains("actual")
  })
}

test "a wrap to check is something to chase, though nothing is short" {
  with_film(() => {
    write_file("film/wraps.csv", overran.replace("Main", "Second"))
    night = run_night(prints(late_call))
    expect night.exit_code == 1
      and night.stdout.ends_with("0 short, 0 undecided; 1 wrap to check\n")
  })
}

test "nothing is built or saved if wraps.csv is there but can't be read" {
  (file, contents) = each(
    ("film/wraps.csv", concat(["unit,actual\n"])),
    ("film/wraps.csv", concat([wraps_header, [0xff]])),
    ("film/wraps.csv/x", concat([""])),
  )
  with_film(() => {
    write_file(file, contents)
    night = run_command(merge_command)
    expect night.exit_code == 2 and night.stdout == "" and night.stderr.contains("wraps.csv")
    expect Exec.calls.is_empty() and read_file("film/out/report.txt") is none
  })
}

test "with a day, the summary and the exit code are that day's, and report.txt stays whole" {
  (date, exit_code, ending) = each(
    ("2027-01-07", 0, "0 turnarounds checked, 0 short, 0 undecided"),
    ("2027-01-08", 1, "1 turnaround checked, 1 short, 0 undecided"),
    ("2027-01-09", 1, "0 turnarounds checked, 0 short, 0 undecided; no calls that day"),
  )
  with_film(() => {
    night = run_night(prints(early_call), " --day {date}")
    expect night.exit_code == exit_code
      and night.stdout.lines()[0] == "2 of 2 units fresh; {ending}"
    expect read_file("film/out/{date}.txt")?.contains("{ending}.\n") == true
    expect saved_report().contains("1 turnaround checked, 1 short, 0 undecided.\n")
  })
}

test "a day's short turnarounds are printed in the order of their calls in the units' lists" {
  second = """
    {header}Bo\u{1b},Beach,2027-01-08 09:00,2027-01-08 19:00
    ANN,Quarry,2027-01-08 07:00,2027-01-08 19:00
    Bo,Studio,2027-01-07 12:00,2027-01-07 23:00
    Cy,Studio,2027-01-08 05:00,2027-01-08 06:00
    Bo\u{1b},Beach,2027-01-08 09:00,2027-01-08 19:00
    Bo,Beach,2027-01-09 05:00,2027-01-09 19:00
    """
  lines = [
    "Bo\u{fffd}, Second: not before 2027-01-08 10:00 plus travel",
    "ANN, Second: not before 2027-01-08 07:45",
    "Bo\u{fffd}, Second: not before 2027-01-09 06:00",
  ]
  with_film(() => {
    expect run_night(prints(second)).stdout.lines().size == 1
    expect run_night(prints(second), " --day 2027-01-08").stdout.cut('\n').1
      == lines.map(line => "{line}\n").join("")
    expect run_night(Script { code: 1 }, " --day 2027-01-08").stdout.cut('\n').1
      == lines.map(line => "{line} (rests on stale times)\n").join("")
  })
}

test "with a day, a report or a sheet that can't be saved still has its own exit code" {
  (in_the_way, exit_code) = each(("report.txt", 2), ("2027-01-08.txt", 2), ("sheets/main.json", 3))
  with_film(() => {
    write_file("film/out/{in_the_way}/x", "")
    expect run_night(prints(late_call), " --day 2027-01-08").exit_code == exit_code
    expect (read_file("film/out/2027-01-08.txt") is none) == (exit_code == 2)
  })
}

test "nothing is run for a day that isn't a date" {
  date = each("2027-02-29", "2027-1-8", "20270108", "20826", "tomorrow", "2027-01-08T00:00", "../x")
  with_film(() => {
    expect run_command("{merge_command} --day {date}").exit_code == 2 and Exec.calls.is_empty()
  })
}

test "with --only, no other builder is started, and the other sheets are merged as they were kept" {
  name = each("Second", "SECOND", "Sec\u{ad}ond")
  with_film(() => {
    expect run_night(prints(early_call)).exit_code == 1
    kept = read_file("film/out/sheets/main.json")
    built = saved_report().cut_text("UNIT Main: fresh, ").1?.cut('\n').0 else panic("it's fresh")

    scenarios.move_clock(2h)
    Exec.register("alone", prints(late_call))
    started = Exec.spawn.calls.size
    night = run_command("merge film --builder alone --only {name} --day 2027-01-08")
    expect Exec.spawn.calls.size == started + 1
    expect night.exit_code == 0
      and night.stdout == "2 of 2 units fresh; 1 turnaround checked, 0 short, 0 undecided\n"
    expect night.stderr.contains(`info: sheet not rebuilt unit="Main"`)
    expect read_file("film/out/sheets/main.json") == kept
    for saved in [saved_report(), read_file("film/out/2027-01-08.txt") else panic("it's saved")] {
      expect saved.contains("\nUNIT Main: {built}, not rebuilt\n")
      expect saved.contains("\nUNIT Second: fresh") and not saved.lower_ascii().contains("stale")
    }
  })
}

test "a unit whose rebuild failed stays stale while it's skipped, until it's rebuilt" {
  with_film(() => {
    Exec.register("main", prints(main_sheet))
    Exec.register("second", prints(late_call))
    _ = run_night(prints(late_call))
    _ = run_night(Script { steps: [:sleep(1h)] })
    for _ in 0..2 {
      night = run_command("merge film --builder main --only Main")
      expect night.exit_code == 1 and night.stdout.starts_with("1 of 2 units fresh")
      expect saved_report().contains("CHASE BEFORE PRINTING: Second is stale.")
      expect saved_report().contains(": the builder timed out, not rebuilt\n")
      expect saved_report().contains("11h00  rests on stale times")
    }

    expect run_command("merge film --builder second --only Second").exit_code == 0
    expect run_command("merge film --builder main --only Main").exit_code == 0
  })
}

test "a skipped unit with no kept sheet that can be read has no sheet" {
  kept = each(none, "torn")
  with_film(() => {
    if kept is some(text) { write_file("film/out/sheets/main.json", text) }
    expect run_night(prints(late_call), " --only Second").exit_code == 1
    expect saved_report().contains("UNIT Main: NO SHEET: it was skipped")
    expect read_file("film/out/sheets/main.json")?.size == kept?.size
  })
}

test "nothing is built or saved unless --only names one unit" {
  (option, problem) = each(
    ("--only Splinter", "Splinter"),
    ("--only Main,Second", "Main,Second"),
    ("--only=", "--only"),
    ("--only Main --only Second", "--only was given twice"),
    ("--only=Main --only=Second", "--only was given twice"),
  )
  with_film(() => {
    night = run_command("{merge_command} {option}")
    expect night.exit_code == 2 and night.stdout == "" and night.stderr.contains(problem)
    expect Exec.calls.is_empty() and read_file("film/out/report.txt") is none
  })
}

test "nothing is built or saved if any option is given twice, even with the same value" {
  (option, first, other) = each(
    ("--day", "2027-01-08", "2027-01-07"),
    ("--builder", "cat", "builder"),
    ("--only", "Main", "Second"),
  )
  second = each(first, other)
  command = "merge {option}{each(" ", "=")}{first} film {option}{each(" ", "=")}{second}"
  with_film(() => {
    night = run_command(command)
    expect night.exit_code == 2 and night.stdout == ""
    expect night.stderr.contains("{option} was given twice")
    expect Exec.calls.is_empty() and read_file("film/out/report.txt") is none
  })
}

test "build prints a schedule's sheet, or says what's wrong with it" {
  scenarios.run(main, autostart: false, () => {
    columns = "day,location,start,end,crew\n"
    write_file("good.csv", "{columns}1,Studio,2027-01-08 07:00,2027-01-08 19:00,Ann\n")
    expect run_command("build good.csv").stdout.lines()[1]
      == "Ann,Studio,2027-01-08 07:00,2027-01-08 19:00,Studio"

    write_file("bad.csv", "{columns}1,,2027-01-08 07:00,2027-01-08 19:00,Ann\n")
    expect run_command("build bad.csv")
      == CommandResult { exit_code: 2, stderr: "callmerge: bad.csv: line 2: location is blank\n" }
    expect run_command("build x")
      == CommandResult { exit_code: 2, stderr: "callmerge: \"x\": no such file or folder\n" }
  })
}
