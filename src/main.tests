// These tests run the real main, with the real Rust, on a simulated machine.
import server/scenarios { CommandResult, run_command, start_command, write_file }
import ./sampler { Sampling }

const header = "tail,date,hours,result\n"
const command = "fleet hours results --percent 50 --date 2027-01-07"

fn with_results(rows: Str, scene: fn()) {
  scenarios.run(main, autostart: false, () => {
    write_file("fleet", "tail\nN1\nN2\nN3\n")
    write_file("hours", "tail,hours\nN1,9000\nN2,450.5\nN3,2000\n")
    write_file("results", "{header}N1,2026-01-05,8900,clean\nN3,2026-02-01,1200,clean\n{rows}")
    scene()
  })
}

test "a routine week" with scenarios {
  stdout = """
    Inspection plan for the interval starting 2027-01-07

    Fleet: 3 aircraft
    Required sample: 2 (50% of the fleet, rounded up)
    Escalation: none open (no findings on record)

    Inspect 2 aircraft:
    Tail  Hours since  Last inspected  Why
    N3         800.00  2026-02-01      most hours since inspection
    N2         450.50  never           next by hours, to fill the sample

    """

  with_results("", () => { expect run_command(command) == CommandResult { stdout } })
}

const escalated = "N3,2026-12-20,1950,finding\nN2,2026-12-22,440,clean\n"

test "a week with an open escalation" with scenarios {
  stdout = """
    Inspection plan for the interval starting 2027-01-07

    Fleet: 3 aircraft
    Required sample: 3 (the whole fleet; normally 2, which is 50% of the fleet, rounded up)
    Escalation: OPEN (latest finding on 2026-12-20, on N3; 2 aircraft not yet inspected clean)

    Inspect 3 aircraft:
    Tail  Hours since  Last inspected  Why
    N1         100.00  2026-01-05      escalation: not yet inspected clean; most hours
    N3          50.00  2026-12-20      escalation: not yet inspected clean
    N2          10.50  2026-12-22      escalation: clean, but others aren't

    """

  with_results(escalated, () => { expect run_command(command) == CommandResult { stdout } })
}

test "a week after an escalation has closed" with scenarios {
  with_results("{escalated}N1,2026-12-23,8990,clean\nN3,2026-12-28,1950,clean\n", () => {
    lines = run_command(command).stdout.lines().map(line => "{line}")
    expect lines[4]
      == "Escalation: none open (latest finding on 2026-12-20, on N3; fleet cleared on 2026-12-28)"
    expect lines[6] == "Inspect 2 aircraft:"
  })
}

test "bad records give an error and no plan" with scenarios {
  stderr = "fleetplan: inspection results: line 4: N4 isn't in the fleet list\n"
  with_results("N4,2026-12-20,1950,finding\n", () => {
    expect run_command(command) == CommandResult { exit_code: 1, stderr }
  })
}

test "a missing file or a bad option exits with 2" with scenarios {
  with_results("", () => {
    expect run_command("fleet hours x --percent 50")
      == CommandResult { exit_code: 2, stderr: "fleetplan: \"x\": no such file or folder\n" }

    for options in ["", "--percent 100.01", "--percent -1", "--percent 5 --date 2027-02-30"] {
      refused = run_command("fleet hours results {options}")
      expect refused.exit_code == 2 and refused.stdout == ""
    }
  })
}

test "a wrong sample from the Rust is never printed" with scenarios {
  Sampling.sample.answer_next(["N3"])
  stderr =
    "fleetplan: the sampling module is at fault: its sample is smaller than the required size\n"
  with_results("", () => {
    expect run_command(command) == CommandResult { exit_code: 4, stderr }
  })
}

test "a plan that can't be written exits with 3" with scenarios {
  with_results("", () => {
    process = start_command(command)
    process.close_output()
    expect process.wait_for_exit(1m) == 3
  })
}
