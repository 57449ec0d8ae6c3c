// Whole runs of the command with --away.
import server/scenarios { CommandResult, run_command }
import ./command {
  files_and_date, escalated, five_aircraft, five_hours, five_results, routine_files, run_planner,
  three_aircraft, three_hours, with_files,
}
import ./helpers { files_of }

test "the next by hours takes the place of an aircraft that's away" with scenarios {
  stdout = """
    Inspection plan for the interval starting 2027-01-07

    Fleet: 5 aircraft
    Required sample: 3 (50% of the fleet, rounded up)
    Escalation: none open (no findings on record)
    Away: N2

    Inspect 3 aircraft:
    Tail  Hours since  Last inspected  Why
    N1        3000.00  2026-03-01      most hours since inspection
    N3        1200.00  2026-06-01      next by hours, to fill the sample
    N4        1000.00  2026-08-02      next by hours, to fill the sample

    """

  files = files_of(five_aircraft, five_hours, five_results)
  expect run_planner(files, "--percent 50 --away N2") == CommandResult { stdout }
}

test "an aircraft that's away is listed if it ties for the most hours" with scenarios {
  stdout = """
    Inspection plan for the interval starting 2027-01-07

    Fleet: 4 aircraft
    Required sample: 1 (25% of the fleet, rounded up)
    Escalation: none open (no findings on record)
    Away: N2

    Inspect 2 aircraft:
    Tail  Hours since  Last inspected  Why
    N1         800.00  2026-06-01      most hours since inspection
    N2         800.00  never           most hours since inspection

    """

  files = files_of(
    ["N1,,", "N2,,", "N3,,", "N4,,"],
    ["N1,900", "N2,800", "N3,700", "N4,600"],
    ["N1,2026-06-01,100,clean"],
  )

  expect run_planner(files, "--percent 25 --away N2") == CommandResult { stdout }
}

test "aircraft that are away are named once each, in capitals and in order" with scenarios {
  stdout = """
    Inspection plan for the interval starting 2027-01-07

    Fleet: 7 aircraft
    Required sample: 3 (30% of the fleet, rounded up)
    Escalation: none open (no findings on record)
    Away: N10, N2

    Inspect 3 aircraft:
    Tail  Hours since  Last inspected  Why
    N1         900.00  never           most hours since inspection
    N3         500.00  never           next by hours, to fill the sample
    N4         500.00  never           next by hours, to fill the sample

    """

  files = files_of(
    ["N1,,", "N2,,", "N3,,", "N4,,", "N5,,", "N6,,", "N10,,"],
    ["N1,900", "N2,800", "N3,500", "N4,500", "N5,500", "N6,100", "N10,700"],
    [],
  )

  expect run_planner(files, "--percent 30 --away n2 --away N10 --away N2")
    == CommandResult { stdout }
}

test "an aircraft that's away is named even if it wouldn't have been listed" with scenarios {
  stdout = """
    Inspection plan for the interval starting 2027-01-07

    Fleet: 3 aircraft
    Required sample: 2 (50% of the fleet, rounded up)
    Escalation: none open (latest finding on 2026-06-01, on N2; fleet cleared on 2026-06-05)
    Away: N3

    Inspect 2 aircraft:
    Tail  Hours since  Last inspected  Why
    N1        1500.00  2026-06-03      most hours since inspection
    N2        1000.00  2026-06-04      next by hours, to fill the sample

    """

  files = files_of(three_aircraft, three_hours, [
    "N2,2026-06-01,7000,finding", "N1,2026-06-03,7500,clean", "N2,2026-06-04,7000,clean",
    "N3,2026-06-05,6400,clean",
  ])

  expect run_planner(files, "--percent 50 --away N3") == CommandResult { stdout }
}

test "an aircraft that's away still counts if it's done in this interval" with scenarios {
  stdout = """
    Inspection plan on 2027-01-07 for the interval 2026-11-01 to 2027-01-30

    Fleet: 5 aircraft
    Required sample: 3 (50% of the fleet, rounded up)
    Escalation: none open (no findings on record)
    Previous interval: 1 inspected (normal sample 3), SHORT
    Away: N2, N5

    Done in this interval: 1 aircraft
    Tail  Last inspected
    N5    2026-12-15

    Inspect 2 aircraft:
    Tail  Hours since  Last inspected  Due         Why
    N1        3000.00  2026-03-01      2027-01-30  most hours since inspection
    N3        1200.00  2026-06-01      2027-01-30  next by hours, to fill the sample

    """

  files = files_of(five_aircraft, five_hours, five_results + ["N5,2026-12-15,4900,clean"])
  expect run_planner(files, "--percent 50 --start 2026-11-01 --days 91 --away N5 --away N2")
    == CommandResult { stdout }
}

test "by intervals, aircraft that are away make up just the shortfall" with scenarios {
  stdout = """
    Inspection plan on 2027-01-07 for the interval 2026-11-01 to 2027-01-30

    Fleet: 5 aircraft
    Required sample: 4 (80% of the fleet, rounded up)
    Escalation: none open (no findings on record)
    Previous interval: 0 inspected (normal sample 4), SHORT
    Away: N2, N3, N4

    Done in this interval: 1 aircraft
    Tail  Last inspected
    N5    2026-12-01

    Inspect 3 aircraft:
    Tail  Hours since  Last inspected  Due         Why
    N1         900.00  never           2027-01-30  most hours since inspection
    N2         800.00  never           2027-01-30  next by hours, to fill the sample
    N3         700.00  never           2027-01-30  next by hours, to fill the sample

    """

  files = files_of(
    five_aircraft,
    ["N1,900", "N2,800", "N3,700", "N4,600", "N5,500"],
    ["N5,2026-12-01,450,clean"],
  )

  options = "--percent 80 --start 2026-11-01 --days 91 --away N2 --away N3 --away N4"
  expect run_planner(files, options) == CommandResult { stdout }
}

test "an escalation lists the aircraft that are away, as it does the others" with scenarios {
  with_files(routine_files(escalated), () => {
    for options in ["", " --start 2027-01-01 --days 30"] {
      usual = run_command("{files_and_date} --percent 50{options}").stdout
      (title, some(rest)) = usual.cut_text("\n\n") else panic("a plan has a title")
      (summary, some(tables)) = rest.cut_text("\n\n") else panic("a plan has tables")
      expect run_command("{files_and_date} --percent 50{options} --away N3 --away N2")
        == CommandResult { stdout: "{title}\n\n{summary}\nAway: N2, N3\n\n{tables}" }
    }
  })
}

test "an aircraft that's away is due, and overdue, like any other" with scenarios {
  stdout = """
    Inspection plan on 2027-01-07 for the interval 2026-11-01 to 2027-01-30

    Fleet: 3 aircraft
    Required sample: 3 (the whole fleet; normally 1, which is 30% of the fleet, rounded up)
    Escalation: OPEN (latest finding on 2026-10-01, on N1; 1 aircraft not yet inspected clean)
    Previous interval: 2 inspected (normal sample 1)
    Away: N2, N3

    Done in this interval: 1 aircraft
    Tail  Last inspected
    N1    2026-11-02

    Inspect 2 aircraft:
    Tail  Hours since  Last inspected  Due                 Why
    N3         700.00  never           2026-10-31 OVERDUE  escalation: not yet inspected clean; most hours
    N2         350.00  2026-10-05      2027-01-30          escalation: clean, but others aren't

    """

  files = files_of(
    three_aircraft,
    ["N1,900", "N2,800", "N3,700"],
    ["N1,2026-10-01,500,finding", "N1,2026-11-02,600,clean", "N2,2026-10-05,450,clean"],
  )

  options = "--percent 30 --start 2026-11-01 --days 91 --away N2 --away N3"
  expect run_planner(files, options) == CommandResult { stdout }
}

test "the help describes --away" with scenarios {
  with_files(routine_files(), () => {
    expect run_command("--help").stdout.contains("--away TAIL   pass over this aircraft")
  })
}
