// Whole runs of the command with --start and --days.
import server/scenarios { CommandResult }
import ./command { five_aircraft, five_hours, run_planner, three_aircraft, three_hours }
import ./helpers { files_of }

// What's done, and what's left to inspect.

test "inspections already done count toward the interval's sample" with scenarios {
  stdout = """
    Inspection plan on 2027-01-07 for the interval 2026-11-01 to 2027-01-30

    Fleet: 5 aircraft
    Required sample: 3 (50% of the fleet, rounded up)
    Escalation: none open (no findings on record)
    Previous interval: 2 inspected (normal sample 3), SHORT

    Done in this interval: 1 aircraft
    Tail  Last inspected
    N1    2026-12-15

    Inspect 2 aircraft:
    Tail  Hours since  Last inspected  Due         Why
    N2        1500.00  2026-05-01      2027-01-30  next by hours, to fill the sample
    N4        1000.00  2026-08-02      2027-01-30  next by hours, to fill the sample

    """

  files = files_of(["N1,,", "N2,,", "N3,,", "N4,,", "N5,,", "N6,,2026-12-01"], five_hours, [
    "N1,2026-03-01,6000,clean", "N1,2026-11-01,8500,clean", "N1,2026-12-15,8900,clean",
    "N2,2026-05-01,6500,clean", "N3,2026-10-31,6600,clean", "N4,2026-08-02,5000,clean",
    "N5,2026-08-01,4100,clean", "N6,2026-11-20,30000,clean",
  ])

  expect run_planner(files, "--percent 50 --start 2026-11-01 --days 91") == CommandResult { stdout }
}

test "highest-time aircraft are listed though the sample is large enough" with scenarios {
  stdout = """
    Inspection plan on 2027-01-07 for the interval 2026-11-01 to 2027-01-30

    Fleet: 4 aircraft
    Required sample: 1 (25% of the fleet, rounded up)
    Escalation: none open (no findings on record)
    Previous interval: 1 inspected (normal sample 1)

    Done in this interval: 1 aircraft
    Tail  Last inspected
    N1    2026-12-01

    Inspect 2 aircraft:
    Tail  Hours since  Last inspected  Due         Why
    N2        1200.00  never           2027-01-30  most hours since inspection
    N3        1200.00  2026-06-01      2027-01-30  most hours since inspection

    """

  files = files_of(
    ["N1,,", "N2,,", "N3,,", "N4,,"],
    ["N1,9000", "N2,1200", "N3,7000", "N4,6000"],
    [
      "N1,2026-09-01,8200,clean", "N1,2026-12-01,8800,clean", "N3,2026-06-01,5800,clean",
      "N4,2026-07-01,5000,clean",
    ],
  )

  expect run_planner(files, "--percent 25 --start 2026-02-01 --days 91") == CommandResult { stdout }
}

test "an interval with nothing left to inspect says so" with scenarios {
  stdout = """
    Inspection plan on 2027-01-07 for the interval 2026-12-09 to 2027-01-07

    Fleet: 3 aircraft
    Required sample: 1 (25% of the fleet, rounded up)
    Escalation: none open (latest finding on 2026-12-10, on N1; fleet cleared on 2026-12-20)
    Previous interval: 1 inspected (normal sample 1)

    Done in this interval: 3 aircraft
    Tail  Last inspected
    N1    2026-12-20
    N2    2026-12-19
    N3    2026-12-18

    Nothing left to inspect in this interval.

    """

  files = files_of(three_aircraft, three_hours, [
    "N2,2026-11-20,7600,clean", "N1,2026-12-10,8800,finding", "N3,2026-12-18,6900,clean",
    "N2,2026-12-19,7900,clean", "N1,2026-12-20,8800,clean",
  ])

  expect run_planner(files, "--percent 25 --start 2027-01-08 --days 30") == CommandResult { stdout }
}

test "in an escalation, only a clean result after the finding's day is done" with scenarios {
  stdout = """
    Inspection plan on 2027-01-07 for the interval 2026-11-01 to 2027-01-30

    Fleet: 5 aircraft
    Required sample: 5 (the whole fleet; normally 2, which is 25% of the fleet, rounded up)
    Escalation: OPEN (latest finding on 2026-12-01, on N1; 4 aircraft not yet inspected clean)
    Previous interval: 2 inspected (normal sample 2)

    Done in this interval: 1 aircraft
    Tail  Last inspected
    N4    2026-12-02

    Inspect 4 aircraft:
    Tail  Hours since  Last inspected  Due         Why
    N5        1500.00  2026-06-01      2027-01-30  escalation: not yet inspected clean
    N2         400.00  2026-11-15      2027-01-30  escalation: not yet inspected clean
    N3         300.00  2026-12-01      2027-01-30  escalation: not yet inspected clean
    N1         100.00  2026-12-01      2027-01-30  escalation: not yet inspected clean

    """

  files = files_of(five_aircraft, five_hours, [
    "N1,2026-03-01,6000,clean", "N2,2026-09-01,7000,clean", "N3,2026-09-01,6000,clean",
    "N4,2026-06-01,4500,clean", "N5,2026-06-01,3500,clean", "N2,2026-11-15,7600,clean",
    "N1,2026-12-01,8900,finding", "N3,2026-12-01,6700,clean", "N4,2026-12-02,5700,clean",
  ])

  expect run_planner(files, "--percent 25 --start 2026-11-01 --days 91") == CommandResult { stdout }
}

// Due dates.

test "aircraft that never answered an earlier interval's finding are overdue" with scenarios {
  stdout = """
    Inspection plan on 2027-01-07 for the interval 2026-11-01 to 2027-01-30

    Fleet: 5 aircraft
    Required sample: 5 (the whole fleet; normally 2, which is 25% of the fleet, rounded up)
    Escalation: OPEN (latest finding on 2026-12-01, on N2; 4 aircraft not yet inspected clean)
    Previous interval: 2 inspected (normal sample 1)

    Done in this interval: 1 aircraft
    Tail  Last inspected
    N1    2026-12-05

    Inspect 4 aircraft:
    Tail  Hours since  Last inspected  Due                 Why
    N3        1200.00  2026-07-01      2026-10-31 OVERDUE  escalation: not yet inspected clean
    N4         400.00  never           2026-10-31 OVERDUE  escalation: not yet inspected clean
    N5        2000.00  never           2027-01-30          escalation: not yet inspected clean; most hours
    N2         300.00  2026-12-01      2027-01-30          escalation: not yet inspected clean

    """

  files = files_of(
    ["N1,,", "N2,,", "N3,,", "N4,2026-10-28,", "N5,2026-11-10,"],
    ["N1,9000", "N2,8000", "N3,7000", "N4,400", "N5,2000"],
    [
      "N3,2026-07-01,5800,clean", "N1,2026-10-20,8400,finding", "N1,2026-10-25,8400,clean",
      "N2,2026-10-25,7400,clean", "N2,2026-12-01,7700,finding", "N1,2026-12-05,8800,clean",
    ],
  )

  expect run_planner(files, "--percent 25 --start 2026-11-01 --days 91") == CommandResult { stdout }
}

test "an escalation that overruns its interval lists the whole fleet again" with scenarios {
  stdout = """
    Inspection plan on 2027-01-07 for the interval 2027-01-07 to 2027-04-07

    Fleet: 3 aircraft
    Required sample: 3 (the whole fleet; normally 1, which is 25% of the fleet, rounded up)
    Escalation: OPEN (latest finding on 2026-12-20, on N1; 1 aircraft not yet inspected clean)
    Previous interval: 2 inspected (normal sample 1)

    Done in this interval: 0 aircraft

    Inspect 3 aircraft:
    Tail  Hours since  Last inspected  Due                 Why
    N3        1000.00  2026-09-01      2027-01-06 OVERDUE  escalation: not yet inspected clean; most hours
    N2         150.00  2026-12-28      2027-04-07          escalation: clean, but others aren't
    N1         100.00  2026-12-28      2027-04-07          escalation: clean, but others aren't

    """

  files = files_of(three_aircraft, three_hours, [
    "N3,2026-09-01,6000,clean", "N1,2026-12-20,8900,finding", "N1,2026-12-28,8900,clean",
    "N2,2026-12-28,7850,clean",
  ])

  expect run_planner(files, "--percent 25 --start 2027-01-07 --days 91") == CommandResult { stdout }
}

test "a finding that was cleared before an aircraft joined doesn't make it overdue" with scenarios {
  stdout = """
    Inspection plan on 2027-01-07 for the interval 2026-11-01 to 2027-01-30

    Fleet: 3 aircraft
    Required sample: 3 (the whole fleet; normally 1, which is 25% of the fleet, rounded up)
    Escalation: OPEN (latest finding on 2027-01-04, on N2; 3 aircraft not yet inspected clean)
    Previous interval: 1 inspected (normal sample 1)

    Done in this interval: 0 aircraft

    Inspect 3 aircraft:
    Tail  Hours since  Last inspected  Due         Why
    N3        1500.00  never           2027-01-30  escalation: not yet inspected clean
    N1        1000.00  2026-09-01      2027-01-30  escalation: not yet inspected clean
    N2          10.00  2027-01-04      2027-01-30  escalation: not yet inspected clean

    """

  files = files_of(
    ["N1,,", "N2,,", "N3,2026-06-01,"],
    ["N1,9000", "N2,8000", "N3,1500"],
    [
      "N1,2025-03-01,4000,finding", "N1,2025-03-10,4000,clean", "N2,2025-03-10,3000,clean",
      "N1,2026-09-01,8000,clean", "N2,2027-01-04,7990,finding",
    ],
  )

  expect run_planner(files, "--percent 25 --start 2026-11-01 --days 91") == CommandResult { stdout }
}

test "buying an aircraft with an old finding doesn't make the fleet overdue" with scenarios {
  stdout = """
    Inspection plan on 2027-01-07 for the interval 2026-11-01 to 2027-01-30

    Fleet: 3 aircraft
    Required sample: 3 (the whole fleet; normally 1, which is 30% of the fleet, rounded up)
    Escalation: OPEN (latest finding on 2025-03-01, on N3; 2 aircraft not yet inspected clean)
    Previous interval: 0 inspected (normal sample 1), SHORT

    Done in this interval: 0 aircraft

    Inspect 3 aircraft:
    Tail  Hours since  Last inspected  Due         Why
    N1         900.00  never           2027-01-30  escalation: not yet inspected clean; most hours
    N2         800.00  never           2027-01-30  escalation: not yet inspected clean
    N3         600.00  2025-03-05      2027-01-30  escalation: clean, but others aren't

    """

  files = files_of(
    ["N1,,", "N2,,", "N3,2027-01-06,"],
    ["N1,900", "N2,800", "N3,700"],
    ["N3,2025-03-01,100,finding", "N3,2025-03-05,100,clean"],
  )

  expect run_planner(files, "--percent 30 --start 2026-11-01 --days 91") == CommandResult { stdout }
}

test "an awaited aircraft goes by the finding that counts earliest, not the oldest" with scenarios {
  stdout = """
    Inspection plan on 2027-01-07 for the interval 2026-11-01 to 2027-01-30

    Fleet: 4 aircraft
    Required sample: 4 (the whole fleet; normally 2, which is 30% of the fleet, rounded up)
    Escalation: OPEN (latest finding on 2025-06-01, on N4; 2 aircraft not yet inspected clean)
    Previous interval: 0 inspected (normal sample 1), SHORT

    Done in this interval: 0 aircraft

    Inspect 4 aircraft:
    Tail  Hours since  Last inspected  Due                 Why
    N1         900.00  never           2026-10-31 OVERDUE  escalation: not yet inspected clean; most hours
    N2         700.00  2025-07-01      2027-01-30          escalation: clean, but others aren't
    N3         600.00  2025-03-05      2027-01-30          escalation: not yet inspected clean
    N4         500.00  2025-06-05      2027-01-30          escalation: clean, but others aren't

    """

  files = files_of(
    ["N1,,", "N2,,", "N3,2027-01-06,", "N4,2026-10-31,"],
    ["N1,900", "N2,800", "N3,700", "N4,600"],
    [
      "N3,2025-03-01,100,finding", "N3,2025-03-05,100,clean", "N4,2025-06-01,100,finding",
      "N4,2025-06-05,100,clean", "N2,2025-07-01,100,clean",
    ],
  )

  expect run_planner(files, "--percent 30 --start 2026-11-01 --days 91") == CommandResult { stdout }
}

// README.md gives this as a limit.
test "buying an aircraft can bring back an old, cleared finding on another" with scenarios {
  stdout = """
    Inspection plan on 2027-01-07 for the interval 2026-11-01 to 2027-01-30

    Fleet: 3 aircraft
    Required sample: 3 (the whole fleet; normally 1, which is 30% of the fleet, rounded up)
    Escalation: OPEN (latest finding on 2026-03-01, on N3; 2 aircraft not yet inspected clean)
    Previous interval: 0 inspected (normal sample 1), SHORT

    Done in this interval: 0 aircraft

    Inspect 3 aircraft:
    Tail  Hours since  Last inspected  Due                 Why
    N2         800.00  never           2026-08-01 OVERDUE  escalation: not yet inspected clean
    N1         850.00  2025-01-02      2027-01-30          escalation: not yet inspected clean; most hours
    N3         600.00  2026-03-05      2027-01-30          escalation: clean, but others aren't

    """

  files = files_of(
    ["N1,,", "N2,2026-06-01,", "N3,2027-01-06,"],
    ["N1,950", "N2,800", "N3,700"],
    [
      "N1,2025-01-01,100,finding", "N1,2025-01-02,100,clean", "N3,2026-03-01,100,finding",
      "N3,2026-03-05,100,clean",
    ],
  )

  expect run_planner(files, "--percent 30 --start 2026-11-01 --days 91") == CommandResult { stdout }
}
