// A film with two units on a simulated machine, for the tests that run the real main.
import exec { Script }
import file_details
import server/scenarios { CommandResult, read_file, run_command }
import ./main

with scenarios

pub const settings = `
  {"time_zone": "UTC", "minimum_rest_minutes": 660,
   "units": [{"name": "Main", "schedule": "main.csv"},
             {"name": "Second", "schedule": "second.csv", "timeout_seconds": 10}],
   "travel": [{"from": "Studio", "to": "Quarry", "minutes": 45}]}
  `

pub const header = "crew,location,call,wrap\n"
pub const main_sheet = "{header}Ann,Studio,2027-01-07 08:00,2027-01-07 20:00\n"
pub const late_call = "{header}Ann,Quarry,2027-01-08 07:45,2027-01-08 19:00\n"
pub const early_call = "{header}Ann,Quarry,2027-01-08 07:44,2027-01-08 19:00\n"
pub const merge_command = "merge film --builder builder"

pub const wraps_header = "unit,planned,actual\n"
pub const overran = "{wraps_header}Main,2027-01-07 20:00,2027-01-07 20:01\n"

pub fn with_film(scene: fn()) {
  scenarios.run(main.main, autostart: false, files: [("film/production.json", settings)], scene)
}

pub fn prints(sheet: Str) -> Script { Script { steps: [:stdout(sheet)] } }

// Runs a night on which the main unit's builder works, and the second unit's follows the script.
pub fn run_night(second: Script, options: Str = "") -> CommandResult {
  Exec.register_once("builder", prints(main_sheet), ["./film/main.csv"])
  Exec.register_once("builder", second, ["./film/second.csv"])
  run_command("{merge_command}{options}")
}

pub fn saved_report() -> Text {
  read_file("film/out/report.txt") else panic("there's no report")
}

// Runs the scene while the file or folder can be read, but not changed.
pub fn with_read_only(path: Path, scene: fn()) {
  scenarios.main_host().run_function(() => file_details.chmod(path, 0o555))
  scene()
  scenarios.main_host().run_function(() => file_details.chmod(path, 0o755))
}
