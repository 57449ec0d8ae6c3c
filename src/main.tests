// Whole runs of the command that give a plan without intervals.
import server/scenarios { CommandResult }
import ./command { escalated, routine_files, run_planner, three_aircraft, three_hours }
import ./helpers { Files, files_of }

test "a routine week" with scenarios {
  stdout = """
    Inspection plan for the interval starting 2027-01-07

    Fleet: 3 aircraft
    Required sample: 2 (50% of the fleet, rounded up)
    Escalation: none open (no findings on record)

    Inspect 2 aircraft:
    Tail  Hours since  Last inspected  Why
    N3         800.00  2026-02-01      most hours since inspection
    N2         450.50  never           next by hours, to fill the sample

    """

  expect run_planner(routine_files(), "--percent 50") == CommandResult { stdout }
}

test "a week with an open escalation" with scenarios {
  stdout = """
    Inspection plan for the interval starting 2027-01-07

    Fleet: 3 aircraft
    Required sample: 3 (the whole fleet; normally 2, which is 50% of the fleet, rounded up)
    Escalation: OPEN (latest finding on 2026-12-20, on N3; 2 aircraft not yet inspected clean)

    Inspect 3 aircraft:
    Tail  Hours since  Last inspected  Why
    N1         100.00  2026-01-05      escalation: not yet inspected clean; most hours
    N3          50.00  2026-12-20      escalation: not yet inspected clean
    N2          10.50  2026-12-22      escalation: clean, but others aren't

    """

  expect run_planner(routine_files(escalated), "--percent 50") == CommandResult { stdout }
}

test "a week after an escalation has closed" with scenarios {
  files = routine_files(escalated + ["N1,2026-12-23,8990,clean", "N3,2026-12-28,1950,clean"])
  stdout = run_planner(files, "--percent 50").stdout
  expect stdout.lines()[4]
    == "Escalation: none open (latest finding on 2026-12-20, on N3; fleet cleared on 2026-12-28)"
  expect stdout.lines()[6] == "Inspect 2 aircraft:"
}

test "an escalation closes on the day that the last aircraft it awaits leaves" with scenarios {
  stdout = """
    Inspection plan for the interval starting 2027-01-07

    Fleet: 3 aircraft
    Required sample: 2 (33.34% of the fleet, rounded up)
    Escalation: none open (latest finding on 2026-03-01, on N1, N2; fleet cleared on 2026-05-01)

    Inspect 2 aircraft:
    Tail  Hours since  Last inspected  Why
    N2         690.00  2026-03-09      most hours since inspection
    N1         600.00  2026-03-02      next by hours, to fill the sample

    """

  files = files_of(
    ["N1,,", "N2,,", "N3,,2026-05-01", "N4,2026-05-02,"],
    ["N1,900", "N2,800", "N4,250.5"],
    [
      "N2,2026-03-01,100,finding", "N1,2026-03-01,300,finding", "N1,2026-03-02,300,clean",
      "N2,2026-03-09,110,clean",
    ],
  )

  expect run_planner(files, "--percent 33.34") == CommandResult { stdout }
}

test "an aircraft that joins with a finding outstanding keeps the escalation open" with scenarios {
  stdout = """
    Inspection plan for the interval starting 2027-01-07

    Fleet: 3 aircraft
    Required sample: 3 (the whole fleet; normally 1, which is 25% of the fleet, rounded up)
    Escalation: OPEN (latest finding on 2026-03-01, on N3; 1 aircraft not yet inspected clean)

    Inspect 3 aircraft:
    Tail  Hours since  Last inspected  Why
    N1        1000.00  2026-03-05      escalation: clean, but others aren't; most hours
    N2         500.00  2026-03-05      escalation: clean, but others aren't
    N3         100.00  2026-03-01      escalation: not yet inspected clean

    """

  files = files_of(["N1,,", "N2,,", "N3,2026-04-01,"], three_hours, [
    "N3,2026-03-01,6900,finding", "N1,2026-03-05,8000,clean", "N2,2026-03-05,7500,clean",
  ])

  expect run_planner(files, "--percent 25") == CommandResult { stdout }
}

test "records that are unusual, but whose hours never go down, get a plan" with scenarios {
  stdout = """
    Inspection plan for the interval starting 2027-01-07

    Fleet: 3 aircraft
    Required sample: 3 (100% of the fleet, rounded up)
    Escalation: none open (no findings on record)

    Inspect 3 aircraft:
    Tail  Hours since  Last inspected  Why
    N1         990.00  2026-02-01      most hours since inspection
    N2         500.00  2026-05-01      next by hours, to fill the sample
    N3         100.00  2026-08-01      next by hours, to fill the sample

    """

  // N1 has two results of one date, N3 was parked, N2 hadn't yet joined and N4 had left.
  files = files_of(["N1,,", "N2,2026-10-01,", "N3,,", "N4,,2026-09-30"], three_hours, [
    "N1,2026-02-01,8010,clean",
    "N1,2026-02-01,8000,clean",
    "N3,2026-08-01,6900,clean",
    "N3,2026-04-01,6900,clean",
    "N2,2026-05-01,7500,clean",
    "N4,2026-10-05,30000,clean",
  ])

  expect run_planner(files, "--percent 100") == CommandResult { stdout }
}

test "a spreadsheet's export gets a plan, though a heading ends with a date" with scenarios {
  stdout = """
    Inspection plan for the interval starting 2027-01-07

    Fleet: 3 aircraft
    Required sample: 3 (100% of the fleet, rounded up)
    Escalation: none open (no findings on record)

    Inspect 3 aircraft:
    Tail    Hours since  Last inspected  Why
    G-ABCD       800.25  never           most hours since inspection
    N1           500.00  2026-02-01      next by hours, to fill the sample
    N3            12.50  never           next by hours, to fill the sample

    """

  files = Files {
    fleet: "\u{feff}Type, Tail\r\nA320, n1 \r\nA321,G-ABCD\r\nA321,\"N3\"\r\n",
    hours: "Hours,Tail\r\n900,N1\r\n\r\n800.25,g-abcd\r\n12.500,N3\r\n",
    results: "date,tail,hours,result,status on 2026-02-01,notes,notes\r\n"
      + "2026-02-01T00:00:00,n1,400,clean,closed, \"frames 40, 41\",\r\n",
  }

  expect run_planner(files, "--percent 100") == CommandResult { stdout }
}

test "files that come close to each refusal get a plan" with scenarios {
  results = """
    tail,date,hours,result,finding
    N1,2027-01-07 00:00:00,876,clean,"Looked at frames
    1, 2, 3, 4, 5, all clean"
    N2,2026-12-01 00:00:00,770,clean,
    N3,2027-01-06 00:00:00,700,clean,
    N4,2027-01-05 00:00:00,100,clean,

    """

  stdout = """
    Inspection plan for the interval starting 2027-01-07

    Fleet: 3 aircraft
    Required sample: 1 (30% of the fleet, rounded up)
    Escalation: none open (no findings on record)

    Inspect 1 aircraft:
    Tail  Hours since  Last inspected  Why
    N3          48.00  2027-01-06      most hours since inspection

    """

  files = Files {
    fleet: "tail,left,propriétaire\nN1,,\nN2,,\nN3,,\nN4,2027-01-06,\n",
    hours: "tail,hours\nN1,900\nN2,800\nN3,748\nN4,5000\n",
    results,
  }

  expect run_planner(files, "--percent 30") == CommandResult { stdout }
}
