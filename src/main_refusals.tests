// Whole runs of the command that give no plan, in the order of their exit codes.
import server/scenarios { CommandResult, run_command, start_command }
import ./command {
  files_and_date, five_aircraft, five_hours, five_results, routine_files, run_planner,
  three_aircraft, three_hours, with_files,
}
import ./helpers { Files, files_of, runs_on }
import ./sampler { Sampling }

fn bad_results(message: Str) -> CommandResult {
  CommandResult { exit_code: 1, stderr: "fleetplan: inspection results: {message}\n" }
}

// There are no results, and the fleet list has no optional column.
const bare_files = Files {
  fleet: "tail\nN1\nN2\nN3\n",
  hours: "tail,hours\nN1,900\nN2,800\nN3,700\n",
  results: "tail,date,hours,result\n",
}

// Damaged files exit with 1.

test "ditto marks don't hide a finding whose date has a time" with scenarios {
  results = """
    tail,date,hours,result,inspector
    N1,2026-01-01 00:00:00,100,clean,Smith
    N2,2026-02-01 00:00:00,100,clean,"
    N3,2026-02-01 00:00:00,100,finding,"

    """

  files = Files { ..bare_files, results }
  expect run_planner(files, "--percent 30") == bad_results("line 3: {runs_on}")
}

test "ditto marks don't hide a finding whose date is miswritten" with scenarios {
  results = """
    tail,date,hours,result,inspector
    N2,2026-02-01,100,clean,"
    N3,01/02/2026,100,finding,"

    """

  files = Files { ..bare_files, results }
  expect run_planner(files, "--percent 30") == bad_results("line 2: {runs_on}")
}

test "ditto marks don't hide an aircraft in the fleet list" with scenarios {
  files = Files {
    ..bare_files,
    fleet: "tail,type\nN1,A320\nN2,\"\nN3,\"\n",
    hours: "tail,hours\nN1,900\nN2,800\n",
  }

  expect run_planner(files, "--percent 30")
    == CommandResult { exit_code: 1, stderr: "fleetplan: fleet list: line 3: {runs_on}\n" }
}

test "results whose line breaks were lost aren't taken for a clean history" with scenarios {
  files = Files {
    ..bare_files,
    results: "tail,date,hours,result,inspector"
      + " N1,2026-01-01,100,clean,Smith N2,2026-02-01,100,finding,Smith\n",
  }

  expect run_planner(files, "--percent 30")
    == bad_results("line 1: the header seems to hold a row, since 2026-01-01 is a date")
}

test "a missing column is named first, even if a heading is a date" with scenarios {
  files = Files { ..bare_files, results: "tail,date,hours,result N2,2026-02-01,100,finding\n" }
  expect run_planner(files, "--percent 30") == bad_results("there's no column named result")
}

test "a heading that only looks like left isn't ignored" with scenarios {
  stderr = "fleetplan: fleet list: line 1: the heading of the column left has a character outside"
    + " printable ASCII, such as a no-break space\n"
  files = Files { ..bare_files, fleet: "tail,left\u{a0}\nN1,2026-01-01\nN2,\nN3,\n" }
  expect run_planner(files, "--percent 30") == CommandResult { exit_code: 1, stderr }
}

// So do records that contradict each other.

test "bad records give an error and no plan" with scenarios {
  stderr = "fleetplan: inspection results: line 4: N4 isn't in the fleet list\n"
  expect run_planner(routine_files(["N4,2026-12-20,1950,finding"]), "--percent 50")
    == CommandResult { exit_code: 1, stderr }
}

const awaiting_n3: [Text] = [
  "N3,2026-01-10,6000,clean",
  "N1,2026-03-01,8000,finding",
  "N1,2026-03-05,8000,clean",
  "N2,2026-03-05,7000,clean",
]

test "a result with a mistyped year is refused, and doesn't close the escalation" with scenarios {
  files = files_of(three_aircraft, three_hours, awaiting_n3 + ["N3,2026-06-01,4200,clean"])
  expect run_planner(files, "--percent 25") == bad_results(
    "N3's hours go down from 6000.00 on 2026-01-10 (line 2) to 4200.00 on 2026-06-01 (line 6)"
  )
}

// The same row, as it was meant.
test "with the year put right, the escalation is still open" with scenarios {
  stdout = """
    Inspection plan for the interval starting 2027-01-07

    Fleet: 3 aircraft
    Required sample: 3 (the whole fleet; normally 1, which is 25% of the fleet, rounded up)
    Escalation: OPEN (latest finding on 2026-03-01, on N1; 1 aircraft not yet inspected clean)

    Inspect 3 aircraft:
    Tail  Hours since  Last inspected  Why
    N1        1000.00  2026-03-05      escalation: clean, but others aren't; most hours
    N2        1000.00  2026-03-05      escalation: clean, but others aren't; most hours
    N3        1000.00  2026-01-10      escalation: not yet inspected clean; most hours

    """

  files = files_of(three_aircraft, three_hours, awaiting_n3 + ["N3,2025-06-01,4200,clean"])
  expect run_planner(files, "--percent 25") == CommandResult { stdout }
}

test "hours that go down are refused, however old the rows and in any order" with scenarios {
  files = files_of(three_aircraft, three_hours, [
    "N2,2026-11-01,7900,clean",
    "n2,2024-05-01,2999.99,finding",
    "N1,2026-02-01,8000,clean",
    "N2,2024-04-01,3000,clean",
  ])

  expect run_planner(files, "--percent 25") == bad_results(
    "N2's hours go down from 3000.00 on 2024-04-01 (line 5) to 2999.99 on 2024-05-01 (line 3)"
  )
}

test "hours that go down are refused for an aircraft that has left" with scenarios {
  files = files_of(["N1,,", "N2,,", "N3,,", "N4,,2026-09-30"], three_hours, [
    "N4,2026-02-01,30000,clean", "N4,2026-08-01,3100,clean",
  ])

  expect run_planner(files, "--percent 25") == bad_results(
    "N4's hours go down from 30000.00 on 2026-02-01 (line 2) to 3100.00 on 2026-08-01 (line 3)"
  )
}

test "each result of one date is compared with a later date's" with scenarios {
  files = files_of(three_aircraft, three_hours, [
    "N1,2026-02-01,8010,clean", "N1,2026-02-01,8000,clean", "N1,2026-02-02,8005,clean",
  ])

  expect run_planner(files, "--percent 25") == bad_results(
    "N1's hours go down from 8010.00 on 2026-02-01 (line 2) to 8005.00 on 2026-02-02 (line 4)"
  )
}

test "each result of one date is compared with an earlier date's" with scenarios {
  files = files_of(three_aircraft, three_hours, [
    "N1,2026-02-01,8000,clean", "N1,2026-02-02,8020,clean", "N1,2026-02-02,7990,clean",
  ])

  expect run_planner(files, "--percent 25") == bad_results(
    "N1's hours go down from 8000.00 on 2026-02-01 (line 2) to 7990.00 on 2026-02-02 (line 4)"
  )
}

test "hours that no aircraft could have flown are refused" with scenarios {
  now = each("7000.00", "748.01")
  files = Files {
    ..bare_files,
    hours: "tail,hours\nN1,900\nN2,800\nN3,{now}\n",
    results: "tail,date,hours,result\nN3,2027-01-06,700,clean\nN3,2027-01-07,740,clean\n",
  }

  expect run_planner(files, "--percent 30") == bad_results(
    "N3's hours go up by more than 24 a day, from 700.00 on 2027-01-06 (line 2) to {now} now"
  )
}

// A bad option or a missing file exits with 2.

test "a missing file or a bad option exits with 2" with scenarios {
  with_files(routine_files(), () => {
    expect run_command("fleet hours x --percent 50")
      == CommandResult { exit_code: 2, stderr: "fleetplan: \"x\": no such file or folder\n" }

    for options in ["", "--percent 100.01", "--percent -1", "--percent 5 --date 2027-02-30"] {
      refused = run_command("fleet hours results {options}")
      expect refused.exit_code == 2 and refused.stdout == ""
    }
  })
}

test "--start and --days are refused alone, or with a bad value" with scenarios {
  (options, complaint) = each(
    ("--days 91", "--start and --days go together"),
    ("--start 2026-11-01", "--start and --days go together"),
    ("--start 2026-02-30 --days 91", "--start"),
    ("--start 2026-11-01 --days 0", "--days"),
    ("--start 2026-11-01 --days -91", "--days"),
    ("--start 2026-11-01 --days 3661", "--days"),
    ("--start 2026-11-01 --days 1.5", "--days"),
    ("--start 9999-12-31 --days 2 --date 9999-12-31", "outside the years 0 to 9999"),
  )

  with_files(routine_files(), () => {
    refused = run_command("fleet hours results --percent 50 {options}")
    expect refused.exit_code == 2 and refused.stdout == "" and refused.stderr.contains(complaint)
  })
}

// The five aircraft, and a sixth that has left.
fn files_with_n6_gone(results: [Text]) -> Files {
  files_of(five_aircraft + ["N6,,2026-12-01"], five_hours, results)
}

test "--away is refused for anything but an aircraft in the fleet now" with scenarios {
  (options, named) = each(
    ("--away N2 --away N77", "N77"),
    ("--start 2026-11-01 --days 91 --away N6", "N6"),
    ("--away n77 --away N6", "N77"),
    ("--away N1,N2", "N1,N2"),
    ("--away Ñ1", "Ñ1"),
    ("--away=", ""),
  )

  stderr = "fleetplan: --away: \"{named}\" isn't in the fleet now\n"
  files = files_with_n6_gone(five_results)
  expect run_planner(files, "--percent 50 {options}") == CommandResult { exit_code: 2, stderr }
}

test "bad records come before a bad --away" with scenarios {
  options = each("--away N77", "--away Ñ1", "--away=")
  files = files_with_n6_gone(five_results + ["N3,2026-09-01,580,clean"])
  expect run_planner(files, "--percent 50 {options}") == bad_results(
    "N3's hours go down from 5800.00 on 2026-06-01 (line 4) to 580.00 on 2026-09-01 (line 7)"
  )
}

// Lost output exits with 3, and a fault in the Rust with 4.

test "a plan that can't be written exits with 3" with scenarios {
  with_files(routine_files(), () => {
    process = start_command("{files_and_date} --percent 50")
    process.close_output()
    expect process.wait_for_exit(1m) == 3
  })
}

test "a wrong sample from the Rust is never printed" with scenarios {
  Sampling.sample.answer_next(["N3"])
  stderr =
    "fleetplan: the sampling module is at fault: its sample is smaller than the required size\n"
  expect run_planner(routine_files(), "--percent 50") == CommandResult { exit_code: 4, stderr }
}
