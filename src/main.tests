// These tests run the real main, with the real Rust, on a simulated machine.
import server/scenarios { CommandResult, run_command, start_command, write_file }
import ./helpers { Files, files_of, runs_on }
import ./sampler { Sampling }

// Runs `scene` on a machine that has these files, under the names fleet, hours and results.
fn with_files(files: Files, scene: fn()) {
  scenarios.run(main, autostart: false, () => {
    write_file("fleet", files.fleet)
    write_file("hours", files.hours)
    write_file("results", files.results)
    scene()
  })
}

const command = "fleet hours results --date 2027-01-07"

// Plans from these files on 2027-01-07.
fn run_planner(files: Files, options: Str) -> CommandResult {
  var outcome: CommandResult? = none
  with_files(files, () => { outcome = run_command("{command} {options}") })
  outcome else panic("the scene has run")
}

// N3 has the most hours since inspection, and N2 has never been inspected, unless `later` says so.
fn routine_files(later: [Text] = []) -> Files {
  files_of(
    ["N1,,", "N2,,", "N3,,"],
    ["N1,9000", "N2,450.5", "N3,2000"],
    ["N1,2026-01-05,8900,clean", "N3,2026-02-01,1200,clean"] + later,
  )
}

const three_aircraft: [Text] = ["N1,,", "N2,,", "N3,,"]
const three_hours: [Text] = ["N1,9000", "N2,8000", "N3,7000"]

test "a routine week" with scenarios {
  stdout = """
    Inspection plan for the interval starting 2027-01-07

    Fleet: 3 aircraft
    Required sample: 2 (50% of the fleet, rounded up)
    Escalation: none open (no findings on record)

    Inspect 2 aircraft:
    Tail  Hours since  Last inspected  Why
    N3         800.00  2026-02-01      most hours since inspection
    N2         450.50  never           next by hours, to fill the sample

    """

  expect run_planner(routine_files(), "--percent 50") == CommandResult { stdout }
}

const escalated: [Text] = ["N3,2026-12-20,1950,finding", "N2,2026-12-22,440,clean"]

test "a week with an open escalation" with scenarios {
  stdout = """
    Inspection plan for the interval starting 2027-01-07

    Fleet: 3 aircraft
    Required sample: 3 (the whole fleet; normally 2, which is 50% of the fleet, rounded up)
    Escalation: OPEN (latest finding on 2026-12-20, on N3; 2 aircraft not yet inspected clean)

    Inspect 3 aircraft:
    Tail  Hours since  Last inspected  Why
    N1         100.00  2026-01-05      escalation: not yet inspected clean; most hours
    N3          50.00  2026-12-20      escalation: not yet inspected clean
    N2          10.50  2026-12-22      escalation: clean, but others aren't

    """

  expect run_planner(routine_files(escalated), "--percent 50") == CommandResult { stdout }
}

test "a week after an escalation has closed" with scenarios {
  files = routine_files(escalated + ["N1,2026-12-23,8990,clean", "N3,2026-12-28,1950,clean"])
  stdout = run_planner(files, "--percent 50").stdout
  expect stdout.lines()[4]
    == "Escalation: none open (latest finding on 2026-12-20, on N3; fleet cleared on 2026-12-28)"
  expect stdout.lines()[6] == "Inspect 2 aircraft:"
}

test "bad records give an error and no plan" with scenarios {
  stderr = "fleetplan: inspection results: line 4: N4 isn't in the fleet list\n"
  expect run_planner(routine_files(["N4,2026-12-20,1950,finding"]), "--percent 50")
    == CommandResult { exit_code: 1, stderr }
}

test "a missing file or a bad option exits with 2" with scenarios {
  with_files(routine_files(), () => {
    expect run_command("fleet hours x --percent 50")
      == CommandResult { exit_code: 2, stderr: "fleetplan: \"x\": no such file or folder\n" }

    for options in ["", "--percent 100.01", "--percent -1", "--percent 5 --date 2027-02-30"] {
      refused = run_command("fleet hours results {options}")
      expect refused.exit_code == 2 and refused.stdout == ""
    }
  })
}

test "a wrong sample from the Rust is never printed" with scenarios {
  Sampling.sample.answer_next(["N3"])
  stderr =
    "fleetplan: the sampling module is at fault: its sample is smaller than the required size\n"
  expect run_planner(routine_files(), "--percent 50") == CommandResult { exit_code: 4, stderr }
}

test "a plan that can't be written exits with 3" with scenarios {
  with_files(routine_files(), () => {
    process = start_command("{command} --percent 50")
    process.close_output()
    expect process.wait_for_exit(1m) == 3
  })
}

fn bad_results(message: Str) -> CommandResult {
  CommandResult { exit_code: 1, stderr: "fleetplan: inspection results: {message}\n" }
}

const awaiting_n3: [Text] = [
  "N3,2026-01-10,6000,clean",
  "N1,2026-03-01,8000,finding",
  "N1,2026-03-05,8000,clean",
  "N2,2026-03-05,7000,clean",
]

test "a result with a mistyped year is refused, and doesn't close the escalation" with scenarios {
  files = files_of(three_aircraft, three_hours, awaiting_n3 + ["N3,2026-06-01,4200,clean"])
  expect run_planner(files, "--percent 25") == bad_results(
    "N3's hours go down from 6000.00 on 2026-01-10 (line 2) to 4200.00 on 2026-06-01 (line 6)"
  )
}

test "with the year put right, the escalation is still open" with scenarios {
  stdout = """
    Inspection plan for the interval starting 2027-01-07

    Fleet: 3 aircraft
    Required sample: 3 (the whole fleet; normally 1, which is 25% of the fleet, rounded up)
    Escalation: OPEN (latest finding on 2026-03-01, on N1; 1 aircraft not yet inspected clean)

    Inspect 3 aircraft:
    Tail  Hours since  Last inspected  Why
    N1        1000.00  2026-03-05      escalation: clean, but others aren't; most hours
    N2        1000.00  2026-03-05      escalation: clean, but others aren't; most hours
    N3        1000.00  2026-01-10      escalation: not yet inspected clean; most hours

    """

  files = files_of(three_aircraft, three_hours, awaiting_n3 + ["N3,2025-06-01,4200,clean"])
  expect run_planner(files, "--percent 25") == CommandResult { stdout }
}

test "hours that go down are refused, however old the rows and in any order" with scenarios {
  files = files_of(three_aircraft, three_hours, [
    "N2,2026-11-01,7900,clean",
    "n2,2024-05-01,2999.99,finding",
    "N1,2026-02-01,8000,clean",
    "N2,2024-04-01,3000,clean",
  ])

  expect run_planner(files, "--percent 25") == bad_results(
    "N2's hours go down from 3000.00 on 2024-04-01 (line 5) to 2999.99 on 2024-05-01 (line 3)"
  )
}

test "hours that go down are refused for an aircraft that has left" with scenarios {
  files = files_of(["N1,,", "N2,,", "N3,,", "N4,,2026-09-30"], three_hours, [
    "N4,2026-02-01,30000,clean", "N4,2026-08-01,3100,clean",
  ])

  expect run_planner(files, "--percent 25") == bad_results(
    "N4's hours go down from 30000.00 on 2026-02-01 (line 2) to 3100.00 on 2026-08-01 (line 3)"
  )
}

test "each result of one date is compared with a later date's" with scenarios {
  files = files_of(three_aircraft, three_hours, [
    "N1,2026-02-01,8010,clean", "N1,2026-02-01,8000,clean", "N1,2026-02-02,8005,clean",
  ])

  expect run_planner(files, "--percent 25") == bad_results(
    "N1's hours go down from 8010.00 on 2026-02-01 (line 2) to 8005.00 on 2026-02-02 (line 4)"
  )
}

test "each result of one date is compared with an earlier date's" with scenarios {
  files = files_of(three_aircraft, three_hours, [
    "N1,2026-02-01,8000,clean", "N1,2026-02-02,8020,clean", "N1,2026-02-02,7990,clean",
  ])

  expect run_planner(files, "--percent 25") == bad_results(
    "N1's hours go down from 8000.00 on 2026-02-01 (line 2) to 7990.00 on 2026-02-02 (line 4)"
  )
}

test "records that are unusual, but whose hours never go down, get a plan" with scenarios {
  stdout = """
    Inspection plan for the interval starting 2027-01-07

    Fleet: 3 aircraft
    Required sample: 3 (100% of the fleet, rounded up)
    Escalation: none open (no findings on record)

    Inspect 3 aircraft:
    Tail  Hours since  Last inspected  Why
    N1         990.00  2026-02-01      most hours since inspection
    N2         500.00  2026-05-01      next by hours, to fill the sample
    N3         100.00  2026-08-01      next by hours, to fill the sample

    """

  // N1 has two results of one date, N3 was parked, N2 hadn't yet joined and N4 had left.
  files = files_of(["N1,,", "N2,2026-10-01,", "N3,,", "N4,,2026-09-30"], three_hours, [
    "N1,2026-02-01,8010,clean",
    "N1,2026-02-01,8000,clean",
    "N3,2026-08-01,6900,clean",
    "N3,2026-04-01,6900,clean",
    "N2,2026-05-01,7500,clean",
    "N4,2026-10-05,30000,clean",
  ])

  expect run_planner(files, "--percent 100") == CommandResult { stdout }
}

test "an aircraft that joins with a finding outstanding keeps the escalation open" with scenarios {
  stdout = """
    Inspection plan for the interval starting 2027-01-07

    Fleet: 3 aircraft
    Required sample: 3 (the whole fleet; normally 1, which is 25% of the fleet, rounded up)
    Escalation: OPEN (latest finding on 2026-03-01, on N3; 1 aircraft not yet inspected clean)

    Inspect 3 aircraft:
    Tail  Hours since  Last inspected  Why
    N1        1000.00  2026-03-05      escalation: clean, but others aren't; most hours
    N2         500.00  2026-03-05      escalation: clean, but others aren't
    N3         100.00  2026-03-01      escalation: not yet inspected clean

    """

  files = files_of(["N1,,", "N2,,", "N3,2026-04-01,"], three_hours, [
    "N3,2026-03-01,6900,finding", "N1,2026-03-05,8000,clean", "N2,2026-03-05,7500,clean",
  ])

  expect run_planner(files, "--percent 25") == CommandResult { stdout }
}

test "inspections already done count toward the interval's sample" with scenarios {
  stdout = """
    Inspection plan on 2027-01-07 for the interval 2026-11-01 to 2027-01-30

    Fleet: 5 aircraft
    Required sample: 3 (50% of the fleet, rounded up)
    Escalation: none open (no findings on record)
    Previous interval: 2 inspected (normal sample 3), SHORT

    Done in this interval: 1 aircraft
    Tail  Last inspected
    N1    2026-12-15

    Inspect 2 aircraft:
    Tail  Hours since  Last inspected  Due         Why
    N2        1500.00  2026-05-01      2027-01-30  next by hours, to fill the sample
    N4        1000.00  2026-08-02      2027-01-30  next by hours, to fill the sample

    """

  files = files_of(["N1,,", "N2,,", "N3,,", "N4,,", "N5,,", "N6,,2026-12-01"], five_hours, [
    "N1,2026-03-01,6000,clean", "N1,2026-11-01,8500,clean", "N1,2026-12-15,8900,clean",
    "N2,2026-05-01,6500,clean", "N3,2026-10-31,6600,clean", "N4,2026-08-02,5000,clean",
    "N5,2026-08-01,4100,clean", "N6,2026-11-20,30000,clean",
  ])

  expect run_planner(files, "--percent 50 --start 2026-11-01 --days 91") == CommandResult { stdout }
}

test "highest-time aircraft are listed though the sample is large enough" with scenarios {
  stdout = """
    Inspection plan on 2027-01-07 for the interval 2026-11-01 to 2027-01-30

    Fleet: 4 aircraft
    Required sample: 1 (25% of the fleet, rounded up)
    Escalation: none open (no findings on record)
    Previous interval: 1 inspected (normal sample 1)

    Done in this interval: 1 aircraft
    Tail  Last inspected
    N1    2026-12-01

    Inspect 2 aircraft:
    Tail  Hours since  Last inspected  Due         Why
    N2        1200.00  never           2027-01-30  most hours since inspection
    N3        1200.00  2026-06-01      2027-01-30  most hours since inspection

    """

  files = files_of(
    ["N1,,", "N2,,", "N3,,", "N4,,"],
    ["N1,9000", "N2,1200", "N3,7000", "N4,6000"],
    [
      "N1,2026-09-01,8200,clean", "N1,2026-12-01,8800,clean", "N3,2026-06-01,5800,clean",
      "N4,2026-07-01,5000,clean",
    ],
  )

  expect run_planner(files, "--percent 25 --start 2026-02-01 --days 91") == CommandResult { stdout }
}

test "an interval with nothing left to inspect says so" with scenarios {
  stdout = """
    Inspection plan on 2027-01-07 for the interval 2026-12-09 to 2027-01-07

    Fleet: 3 aircraft
    Required sample: 1 (25% of the fleet, rounded up)
    Escalation: none open (latest finding on 2026-12-10, on N1; fleet cleared on 2026-12-20)
    Previous interval: 1 inspected (normal sample 1)

    Done in this interval: 3 aircraft
    Tail  Last inspected
    N1    2026-12-20
    N2    2026-12-19
    N3    2026-12-18

    Nothing left to inspect in this interval.

    """

  files = files_of(three_aircraft, three_hours, [
    "N2,2026-11-20,7600,clean", "N1,2026-12-10,8800,finding", "N3,2026-12-18,6900,clean",
    "N2,2026-12-19,7900,clean", "N1,2026-12-20,8800,clean",
  ])

  expect run_planner(files, "--percent 25 --start 2027-01-08 --days 30") == CommandResult { stdout }
}

test "in an escalation, only a clean result after the finding's day is done" with scenarios {
  stdout = """
    Inspection plan on 2027-01-07 for the interval 2026-11-01 to 2027-01-30

    Fleet: 5 aircraft
    Required sample: 5 (the whole fleet; normally 2, which is 25% of the fleet, rounded up)
    Escalation: OPEN (latest finding on 2026-12-01, on N1; 4 aircraft not yet inspected clean)
    Previous interval: 2 inspected (normal sample 2)

    Done in this interval: 1 aircraft
    Tail  Last inspected
    N4    2026-12-02

    Inspect 4 aircraft:
    Tail  Hours since  Last inspected  Due         Why
    N5        1500.00  2026-06-01      2027-01-30  escalation: not yet inspected clean
    N2         400.00  2026-11-15      2027-01-30  escalation: not yet inspected clean
    N3         300.00  2026-12-01      2027-01-30  escalation: not yet inspected clean
    N1         100.00  2026-12-01      2027-01-30  escalation: not yet inspected clean

    """

  files = files_of(five_aircraft, five_hours, [
    "N1,2026-03-01,6000,clean", "N2,2026-09-01,7000,clean", "N3,2026-09-01,6000,clean",
    "N4,2026-06-01,4500,clean", "N5,2026-06-01,3500,clean", "N2,2026-11-15,7600,clean",
    "N1,2026-12-01,8900,finding", "N3,2026-12-01,6700,clean", "N4,2026-12-02,5700,clean",
  ])

  expect run_planner(files, "--percent 25 --start 2026-11-01 --days 91") == CommandResult { stdout }
}

test "aircraft that never answered an earlier interval's finding are overdue" with scenarios {
  stdout = """
    Inspection plan on 2027-01-07 for the interval 2026-11-01 to 2027-01-30

    Fleet: 5 aircraft
    Required sample: 5 (the whole fleet; normally 2, which is 25% of the fleet, rounded up)
    Escalation: OPEN (latest finding on 2026-12-01, on N2; 4 aircraft not yet inspected clean)
    Previous interval: 2 inspected (normal sample 1)

    Done in this interval: 1 aircraft
    Tail  Last inspected
    N1    2026-12-05

    Inspect 4 aircraft:
    Tail  Hours since  Last inspected  Due                 Why
    N3        1200.00  2026-07-01      2026-10-31 OVERDUE  escalation: not yet inspected clean
    N4         400.00  never           2026-10-31 OVERDUE  escalation: not yet inspected clean
    N5        2000.00  never           2027-01-30          escalation: not yet inspected clean; most hours
    N2         300.00  2026-12-01      2027-01-30          escalation: not yet inspected clean

    """

  files = files_of(
    ["N1,,", "N2,,", "N3,,", "N4,2026-10-28,", "N5,2026-11-10,"],
    ["N1,9000", "N2,8000", "N3,7000", "N4,400", "N5,2000"],
    [
      "N3,2026-07-01,5800,clean", "N1,2026-10-20,8400,finding", "N1,2026-10-25,8400,clean",
      "N2,2026-10-25,7400,clean", "N2,2026-12-01,7700,finding", "N1,2026-12-05,8800,clean",
    ],
  )

  expect run_planner(files, "--percent 25 --start 2026-11-01 --days 91") == CommandResult { stdout }
}

test "an escalation that overruns its interval lists the whole fleet again" with scenarios {
  stdout = """
    Inspection plan on 2027-01-07 for the interval 2027-01-07 to 2027-04-07

    Fleet: 3 aircraft
    Required sample: 3 (the whole fleet; normally 1, which is 25% of the fleet, rounded up)
    Escalation: OPEN (latest finding on 2026-12-20, on N1; 1 aircraft not yet inspected clean)
    Previous interval: 2 inspected (normal sample 1)

    Done in this interval: 0 aircraft

    Inspect 3 aircraft:
    Tail  Hours since  Last inspected  Due                 Why
    N3        1000.00  2026-09-01      2027-01-06 OVERDUE  escalation: not yet inspected clean; most hours
    N2         150.00  2026-12-28      2027-04-07          escalation: clean, but others aren't
    N1         100.00  2026-12-28      2027-04-07          escalation: clean, but others aren't

    """

  files = files_of(three_aircraft, three_hours, [
    "N3,2026-09-01,6000,clean", "N1,2026-12-20,8900,finding", "N1,2026-12-28,8900,clean",
    "N2,2026-12-28,7850,clean",
  ])

  expect run_planner(files, "--percent 25 --start 2027-01-07 --days 91") == CommandResult { stdout }
}

test "a finding that was cleared before an aircraft joined doesn't make it overdue" with scenarios {
  stdout = """
    Inspection plan on 2027-01-07 for the interval 2026-11-01 to 2027-01-30

    Fleet: 3 aircraft
    Required sample: 3 (the whole fleet; normally 1, which is 25% of the fleet, rounded up)
    Escalation: OPEN (latest finding on 2027-01-04, on N2; 3 aircraft not yet inspected clean)
    Previous interval: 1 inspected (normal sample 1)

    Done in this interval: 0 aircraft

    Inspect 3 aircraft:
    Tail  Hours since  Last inspected  Due         Why
    N3        1500.00  never           2027-01-30  escalation: not yet inspected clean
    N1        1000.00  2026-09-01      2027-01-30  escalation: not yet inspected clean
    N2          10.00  2027-01-04      2027-01-30  escalation: not yet inspected clean

    """

  files = files_of(
    ["N1,,", "N2,,", "N3,2026-06-01,"],
    ["N1,9000", "N2,8000", "N3,1500"],
    [
      "N1,2025-03-01,4000,finding", "N1,2025-03-10,4000,clean", "N2,2025-03-10,3000,clean",
      "N1,2026-09-01,8000,clean", "N2,2027-01-04,7990,finding",
    ],
  )

  expect run_planner(files, "--percent 25 --start 2026-11-01 --days 91") == CommandResult { stdout }
}

test "--start and --days are refused alone, or with a bad value" with scenarios {
  (options, complaint) = each(
    ("--days 91", "--start and --days go together"),
    ("--start 2026-11-01", "--start and --days go together"),
    ("--start 2026-02-30 --days 91", "--start"),
    ("--start 2026-11-01 --days 0", "--days"),
    ("--start 2026-11-01 --days -91", "--days"),
    ("--start 2026-11-01 --days 3661", "--days"),
    ("--start 2026-11-01 --days 1.5", "--days"),
    ("--start 9999-12-31 --days 2 --date 9999-12-31", "outside the years 0 to 9999"),
  )

  with_files(routine_files(), () => {
    refused = run_command("fleet hours results --percent 50 {options}")
    expect refused.exit_code == 2 and refused.stdout == "" and refused.stderr.contains(complaint)
  })
}

const five_aircraft: [Text] = ["N1,,", "N2,,", "N3,,", "N4,,", "N5,,"]
const five_hours: [Text] = ["N1,9000", "N2,8000", "N3,7000", "N4,6000", "N5,5000"]

const five_results: [Text] = [
  "N1,2026-03-01,6000,clean", "N2,2026-05-01,6500,clean", "N3,2026-06-01,5800,clean",
  "N4,2026-08-02,5000,clean", "N5,2026-08-01,4100,clean",
]

test "the next by hours takes the place of an aircraft that's away" with scenarios {
  stdout = """
    Inspection plan for the interval starting 2027-01-07

    Fleet: 5 aircraft
    Required sample: 3 (50% of the fleet, rounded up)
    Escalation: none open (no findings on record)
    Away: N2

    Inspect 3 aircraft:
    Tail  Hours since  Last inspected  Why
    N1        3000.00  2026-03-01      most hours since inspection
    N3        1200.00  2026-06-01      next by hours, to fill the sample
    N4        1000.00  2026-08-02      next by hours, to fill the sample

    """

  files = files_of(five_aircraft, five_hours, five_results)
  expect run_planner(files, "--percent 50 --away N2") == CommandResult { stdout }
}

test "aircraft that are away are named once each, in capitals and in order" with scenarios {
  stdout = """
    Inspection plan for the interval starting 2027-01-07

    Fleet: 7 aircraft
    Required sample: 3 (30% of the fleet, rounded up)
    Escalation: none open (no findings on record)
    Away: N10, N2

    Inspect 3 aircraft:
    Tail  Hours since  Last inspected  Why
    N1         900.00  never           most hours since inspection
    N3         500.00  never           next by hours, to fill the sample
    N4         500.00  never           next by hours, to fill the sample

    """

  files = files_of(
    ["N1,,", "N2,,", "N3,,", "N4,,", "N5,,", "N6,,", "N10,,"],
    ["N1,900", "N2,800", "N3,500", "N4,500", "N5,500", "N6,100", "N10,700"],
    [],
  )

  expect run_planner(files, "--percent 30 --away n2 --away N10 --away N2")
    == CommandResult { stdout }
}

test "an aircraft that's away is named even if it wouldn't have been listed" with scenarios {
  stdout = """
    Inspection plan for the interval starting 2027-01-07

    Fleet: 3 aircraft
    Required sample: 2 (50% of the fleet, rounded up)
    Escalation: none open (latest finding on 2026-06-01, on N2; fleet cleared on 2026-06-05)
    Away: N3

    Inspect 2 aircraft:
    Tail  Hours since  Last inspected  Why
    N1        1500.00  2026-06-03      most hours since inspection
    N2        1000.00  2026-06-04      next by hours, to fill the sample

    """

  files = files_of(three_aircraft, three_hours, [
    "N2,2026-06-01,7000,finding", "N1,2026-06-03,7500,clean", "N2,2026-06-04,7000,clean",
    "N3,2026-06-05,6400,clean",
  ])

  expect run_planner(files, "--percent 50 --away N3") == CommandResult { stdout }
}

test "an aircraft that's away still counts if it's done in this interval" with scenarios {
  stdout = """
    Inspection plan on 2027-01-07 for the interval 2026-11-01 to 2027-01-30

    Fleet: 5 aircraft
    Required sample: 3 (50% of the fleet, rounded up)
    Escalation: none open (no findings on record)
    Previous interval: 1 inspected (normal sample 3), SHORT
    Away: N2, N5

    Done in this interval: 1 aircraft
    Tail  Last inspected
    N5    2026-12-15

    Inspect 2 aircraft:
    Tail  Hours since  Last inspected  Due         Why
    N1        3000.00  2026-03-01      2027-01-30  most hours since inspection
    N3        1200.00  2026-06-01      2027-01-30  next by hours, to fill the sample

    """

  files = files_of(five_aircraft, five_hours, five_results + ["N5,2026-12-15,4900,clean"])
  expect run_planner(files, "--percent 50 --start 2026-11-01 --days 91 --away N5 --away N2")
    == CommandResult { stdout }
}

test "an escalation lists the aircraft that are away, as it does the others" with scenarios {
  with_files(routine_files(escalated), () => {
    for options in ["", " --start 2027-01-01 --days 30"] {
      usual = run_command("{command} --percent 50{options}").stdout
      (title, some(rest)) = usual.cut_text("\n\n") else panic("a plan has a title")
      (summary, some(tables)) = rest.cut_text("\n\n") else panic("a plan has tables")
      expect run_command("{command} --percent 50{options} --away N3 --away N2")
        == CommandResult { stdout: "{title}\n\n{summary}\nAway: N2, N3\n\n{tables}" }
    }
  })
}

// The five aircraft, and a sixth that has left.
fn files_with_n6_gone(results: [Text]) -> Files {
  files_of(five_aircraft + ["N6,,2026-12-01"], five_hours, results)
}

test "--away is refused for anything but an aircraft in the fleet now" with scenarios {
  (options, named) = each(
    ("--away N2 --away N77", "N77"),
    ("--start 2026-11-01 --days 91 --away N6", "N6"),
    ("--away n77 --away N6", "N77"),
    ("--away N1,N2", "N1,N2"),
    ("--away Ñ1", "Ñ1"),
    ("--away=", ""),
  )

  stderr = "fleetplan: --away: \"{named}\" isn't in the fleet now\n"
  files = files_with_n6_gone(five_results)
  expect run_planner(files, "--percent 50 {options}") == CommandResult { exit_code: 2, stderr }
}

test "bad records come before a bad --away" with scenarios {
  options = each("--away N77", "--away Ñ1", "--away=")
  files = files_with_n6_gone(five_results + ["N3,2026-09-01,580,clean"])
  expect run_planner(files, "--percent 50 {options}") == bad_results(
    "N3's hours go down from 5800.00 on 2026-06-01 (line 4) to 580.00 on 2026-09-01 (line 7)"
  )
}

test "the help describes --away" with scenarios {
  with_files(routine_files(), () => {
    expect run_command("--help").stdout.contains("--away TAIL   pass over this aircraft")
  })
}

// There are no results, and the fleet list has no optional column.
const bare_files = Files {
  fleet: "tail\nN1\nN2\nN3\n",
  hours: "tail,hours\nN1,900\nN2,800\nN3,700\n",
  results: "tail,date,hours,result\n",
}

test "ditto marks don't hide a finding whose date has a time" with scenarios {
  results = """
    tail,date,hours,result,inspector
    N1,2026-01-01 00:00:00,100,clean,Smith
    N2,2026-02-01 00:00:00,100,clean,"
    N3,2026-02-01 00:00:00,100,finding,"

    """

  files = Files { ..bare_files, results }
  expect run_planner(files, "--percent 30") == bad_results("line 3: {runs_on}")
}

test "ditto marks don't hide a finding whose date is miswritten" with scenarios {
  results = """
    tail,date,hours,result,inspector
    N2,2026-02-01,100,clean,"
    N3,01/02/2026,100,finding,"

    """

  files = Files { ..bare_files, results }
  expect run_planner(files, "--percent 30") == bad_results("line 2: {runs_on}")
}

test "results whose line breaks were lost aren't taken for a clean history" with scenarios {
  files = Files {
    ..bare_files,
    results: "tail,date,hours,result,inspector"
      + " N1,2026-01-01,100,clean,Smith N2,2026-02-01,100,finding,Smith\n",
  }

  expect run_planner(files, "--percent 30")
    == bad_results("line 1: the header seems to hold a row, since 2026-01-01 is a date")
}

test "a heading that only looks like left isn't ignored" with scenarios {
  stderr = "fleetplan: fleet list: line 1: the heading of the column left has a character outside"
    + " printable ASCII, such as a no-break space\n"
  files = Files { ..bare_files, fleet: "tail,left\u{a0}\nN1,2026-01-01\nN2,\nN3,\n" }
  expect run_planner(files, "--percent 30") == CommandResult { exit_code: 1, stderr }
}

test "hours that no aircraft could have flown are refused" with scenarios {
  now = each("7000.00", "748.01")
  files = Files {
    ..bare_files,
    hours: "tail,hours\nN1,900\nN2,800\nN3,{now}\n",
    results: "tail,date,hours,result\nN3,2027-01-06,700,clean\nN3,2027-01-07,740,clean\n",
  }

  expect run_planner(files, "--percent 30") == bad_results(
    "N3's hours go up by more than 24 a day, from 700.00 on 2027-01-06 (line 2) to {now} now"
  )
}

test "files that come close to each refusal get a plan" with scenarios {
  results = """
    tail,date,hours,result,finding
    N1,2027-01-07 00:00:00,876,clean,"Looked at frames
    1, 2, 3, 4, 5, all clean"
    N2,2026-12-01 00:00:00,770,clean,
    N3,2027-01-06 00:00:00,700,clean,
    N4,2027-01-05 00:00:00,100,clean,

    """

  stdout = """
    Inspection plan for the interval starting 2027-01-07

    Fleet: 3 aircraft
    Required sample: 1 (30% of the fleet, rounded up)
    Escalation: none open (no findings on record)

    Inspect 1 aircraft:
    Tail  Hours since  Last inspected  Why
    N3          48.00  2027-01-06      most hours since inspection

    """

  files = Files {
    fleet: "tail,left,propriétaire\nN1,,\nN2,,\nN3,,\nN4,2027-01-06,\n",
    hours: "tail,hours\nN1,900\nN2,800\nN3,748\nN4,5000\n",
    results,
  }

  expect run_planner(files, "--percent 30") == CommandResult { stdout }
}

test "buying an aircraft with an old finding doesn't make the fleet overdue" with scenarios {
  stdout = """
    Inspection plan on 2027-01-07 for the interval 2026-11-01 to 2027-01-30

    Fleet: 3 aircraft
    Required sample: 3 (the whole fleet; normally 1, which is 30% of the fleet, rounded up)
    Escalation: OPEN (latest finding on 2025-03-01, on N3; 2 aircraft not yet inspected clean)
    Previous interval: 0 inspected (normal sample 1), SHORT

    Done in this interval: 0 aircraft

    Inspect 3 aircraft:
    Tail  Hours since  Last inspected  Due         Why
    N1         900.00  never           2027-01-30  escalation: not yet inspected clean; most hours
    N2         800.00  never           2027-01-30  escalation: not yet inspected clean
    N3         600.00  2025-03-05      2027-01-30  escalation: clean, but others aren't

    """

  files = files_of(
    ["N1,,", "N2,,", "N3,2027-01-06,"],
    ["N1,900", "N2,800", "N3,700"],
    ["N3,2025-03-01,100,finding", "N3,2025-03-05,100,clean"],
  )

  expect run_planner(files, "--percent 30 --start 2026-11-01 --days 91") == CommandResult { stdout }
}

test "an awaited aircraft goes by the finding that counts earliest, not the oldest" with scenarios {
  stdout = """
    Inspection plan on 2027-01-07 for the interval 2026-11-01 to 2027-01-30

    Fleet: 4 aircraft
    Required sample: 4 (the whole fleet; normally 2, which is 30% of the fleet, rounded up)
    Escalation: OPEN (latest finding on 2025-06-01, on N4; 2 aircraft not yet inspected clean)
    Previous interval: 0 inspected (normal sample 1), SHORT

    Done in this interval: 0 aircraft

    Inspect 4 aircraft:
    Tail  Hours since  Last inspected  Due                 Why
    N1         900.00  never           2026-10-31 OVERDUE  escalation: not yet inspected clean; most hours
    N2         700.00  2025-07-01      2027-01-30          escalation: clean, but others aren't
    N3         600.00  2025-03-05      2027-01-30          escalation: not yet inspected clean
    N4         500.00  2025-06-05      2027-01-30          escalation: clean, but others aren't

    """

  files = files_of(
    ["N1,,", "N2,,", "N3,2027-01-06,", "N4,2026-10-31,"],
    ["N1,900", "N2,800", "N3,700", "N4,600"],
    [
      "N3,2025-03-01,100,finding", "N3,2025-03-05,100,clean", "N4,2025-06-01,100,finding",
      "N4,2025-06-05,100,clean", "N2,2025-07-01,100,clean",
    ],
  )

  expect run_planner(files, "--percent 30 --start 2026-11-01 --days 91") == CommandResult { stdout }
}
