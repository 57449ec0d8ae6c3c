// Helpers that run the real main, with the real Rust, on a simulated machine, and the fleets that
// several tests share. The tests are in main.tests and the files named main_*.tests.
import server/scenarios { CommandResult, run_command, write_file }
import ./helpers { Files, files_of }
import ./main

// Runs `scene` on a machine that has these files, under the names fleet, hours and results.
pub fn with_files(files: Files, scene: fn()) {
  scenarios.run(main.main, autostart: false, () => {
    write_file("fleet", files.fleet)
    write_file("hours", files.hours)
    write_file("results", files.results)
    scene()
  })
}

pub const files_and_date = "fleet hours results --date 2027-01-07"

// Plans from these files on 2027-01-07.
pub fn run_planner(files: Files, options: Str) -> CommandResult {
  var outcome: CommandResult? = none
  with_files(files, () => { outcome = run_command("{files_and_date} {options}") })
  outcome else panic("the scene has run")
}

// N3 has the most hours since inspection, and N2 has never been inspected, unless `later` says so.
pub fn routine_files(later: [Text] = []) -> Files {
  files_of(
    ["N1,,", "N2,,", "N3,,"],
    ["N1,9000", "N2,450.5", "N3,2000"],
    ["N1,2026-01-05,8900,clean", "N3,2026-02-01,1200,clean"] + later,
  )
}

pub const escalated: [Text] = ["N3,2026-12-20,1950,finding", "N2,2026-12-22,440,clean"]

pub const three_aircraft: [Text] = ["N1,,", "N2,,", "N3,,"]
pub const three_hours: [Text] = ["N1,9000", "N2,8000", "N3,7000"]

pub const five_aircraft: [Text] = ["N1,,", "N2,,", "N3,,", "N4,,", "N5,,"]
pub const five_hours: [Text] = ["N1,9000", "N2,8000", "N3,7000", "N4,6000", "N5,5000"]

pub const five_results: [Text] = [
  "N1,2026-03-01,6000,clean", "N2,2026-05-01,6500,clean", "N3,2026-06-01,5800,clean",
  "N4,2026-08-02,5000,clean", "N5,2026-08-01,4100,clean",
]
