// These tests run the real main on a simulated machine.
import server/scenarios { CommandResult, run_command, write_file }

test "build prints a schedule's sheet, or says what's wrong with it" with scenarios {
  scenarios.run(main, autostart: false, () => {
    header = "day,location,start,end,crew\n"
    write_file("good.csv", "{header}1,Studio,2027-01-08 07:00,2027-01-08 19:00,Ann\n")
    expect run_command("build good.csv").stdout.lines()[1]
      == "Ann,Studio,2027-01-08 07:00,2027-01-08 19:00,Studio"

    write_file("bad.csv", "{header}1,,2027-01-08 07:00,2027-01-08 19:00,Ann\n")
    expect run_command("build bad.csv")
      == CommandResult { exit_code: 2, stderr: "callmerge: bad.csv: line 2: location is blank\n" }
    expect run_command("build x")
      == CommandResult { exit_code: 2, stderr: "callmerge: \"x\": no such file or folder\n" }
  })
}
