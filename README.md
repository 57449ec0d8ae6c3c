# fleetplan

Plans a fleet sampling inspection. From the fleet list, flight hours and past results, it prints which aircraft must be inspected in the coming interval and why, the required sample size, and any escalation that's still open.

It samples the aircraft with the most hours since their last inspection. After a finding, it schedules every aircraft until the whole fleet has been inspected clean. [NOTES.md](NOTES.md) has the finer rules.

## Running it
Building needs cargo 1.85 or later, and no crates. Keep the folder out/fleetplan.foreign beside the program.

    stet release -o out/fleetplan
    out/fleetplan example/fleet.csv example/hours.csv example/results.csv --percent 25 --date 2027-01-07

```
Inspection plan for the interval starting 2027-01-07

Fleet: 5 aircraft
Required sample: 2 (25% of the fleet, rounded up)
Escalation: none open (latest finding on 2026-06-02, on N103FA; fleet cleared on 2026-06-09)

Inspect 2 aircraft:
Tail    Hours since  Last inspected  Why
N105FA      1620.00  2026-06-08      most hours since inspection
N101FA      1590.50  2026-06-04      next by hours, to fill the sample
```

`--date` is today unless you give it. A run plans one kind of inspection, so keep a results file for each. It changes no files.

| File | Columns | |
|-|-|-|
| Fleet list | `tail`, and optionally `joined` and `left` | When an aircraft leaves, keep its row and fill in `left`. Give a new one its `joined` date, or it reopens the last escalation. |
| Flight hours | `tail`, `hours` | Each aircraft's total airframe hours now. |
| Results | `tail`, `date`, `hours`, `result` | The whole history, in any order. `hours` is the airframe's total at the inspection, and `result` is `clean` or `finding`. An aircraft's hours can't go down from one date to a later one. |

Each file is CSV with a header row. Dates are written as 2027-01-07. Hours and the percentage can have two decimal places.

The exit code is 0 for a plan, with or without an escalation, 1 for bad records, 2 for a bad option or a file that can't be read, and 3 if the output was lost. 4 and 101 mean a fault in the program, such as a wrong answer from the Rust.

## What's proved
The sampling state is in Rust (src/sampler.rs), where nothing is proved. So these rules are **checked on every run**, and it's proved that no plan is made unless they hold:

- No tail number is in the sample twice, and each is in the fleet.
- The sample is at least the required percentage of the fleet.
- The sample has every aircraft with the most hours since inspection, going by the hours that the Rust reports.
- Every aircraft is scheduled, unless each finding on record was followed by a day by which the whole fleet had been inspected clean. This goes by the records, and not by the Rust's word.

It's also proved that the required size is exactly the percentage, rounded up, and that no plan is made from results in which, as they were read, an aircraft's hours go down from one date to a later one.

These are **only tested**: that the Rust's answers pass the checks, its count of hours since inspection, its choice of the rest of the sample, that it closes an escalation as soon as it should, and which aircraft it says are still awaited. All of those are compared with a model, on generated histories. That results whose hours never go down aren't refused for it, and that a refusal names two rows that clash, are tested on generated rows. Reading the files, refusing other bad records and printing the plan are tested by examples.
