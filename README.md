# fleetplan

Plans a fleet sampling inspection. From the fleet list, flight hours and past results, it prints which aircraft must be inspected in the coming interval and why, the required sample size, and any escalation that's still open.

It samples the aircraft with the most hours since their last inspection. After a finding, it schedules every aircraft until the whole fleet has been inspected clean. [NOTES.md](NOTES.md) has the finer rules.

## Running it
Building needs cargo 1.85 or later, and no crates. Keep the folder out/fleetplan.foreign beside the program.

    stet release -o out/fleetplan
    out/fleetplan example/fleet.csv example/hours.csv example/results.csv --percent 25 --date 2027-01-07

```
Inspection plan for the interval starting 2027-01-07

Fleet: 5 aircraft
Required sample: 2 (25% of the fleet, rounded up)
Escalation: none open (latest finding on 2026-06-02, on N103FA; fleet cleared on 2026-06-09)

Inspect 2 aircraft:
Tail    Hours since  Last inspected  Why
N105FA      1620.00  2026-06-08      most hours since inspection
N101FA      1590.50  2026-06-04      next by hours, to fill the sample
```

`--date` is today unless you give it. A run plans one kind of inspection, so keep a results file for each. It changes no files.

### Planning by intervals
If you plan more often than you sample, add `--start DATE --days N`. Intervals are N days long (1 to 3660) and run back to back, before and after DATE, which is the first day of one. The plan covers the one that holds the planning date, and gives credit for what's already done in it. With `--start 2026-11-01 --days 91`, the example gives:

```
Inspection plan on 2027-01-07 for the interval 2026-11-01 to 2027-01-30

Fleet: 5 aircraft
Required sample: 2 (25% of the fleet, rounded up)
Escalation: none open (latest finding on 2026-06-02, on N103FA; fleet cleared on 2026-06-09)
Previous interval: 0 inspected (normal sample 2), SHORT

Done in this interval: 1 aircraft
Tail    Last inspected
N102FA  2026-12-14

Inspect 1 aircraft:
Tail    Hours since  Last inspected  Due         Why
N105FA      1620.00  2026-06-08      2027-01-30  next by hours, to fill the sample
```

The highest-time aircraft are those with the most hours now since their last inspection before this interval, so inspecting one doesn't promote the next. Here that's N102FA, which is done. An aircraft that an escalation awaits is due at the end of the interval of the earliest finding that it hasn't answered, and is marked OVERDUE after that. For this, a finding never counts as of a day before the aircraft that had it joined.

Three limits to know of:

- **An old, cleared finding can count against an aircraft that joined while a later purchase's finding was open.** Buying an aircraft can therefore make another overdue at once.
- **An earlier operator's inspection in this interval counts as done.** It fills a place in the sample, though it was before the aircraft joined.
- **A highest-time aircraft that was missed isn't marked overdue.** If it's in the next interval's sample, it just gets that interval's due date.

### Aircraft that are away
If an aircraft can't be had, as when it's in storage or out on lease, add `--away TAIL`. Give it once for each aircraft, with or without intervals. The planner passes over it, and the next by hours takes its place. With `--away n101fa`, the first example gives:

```
Inspection plan for the interval starting 2027-01-07

Fleet: 5 aircraft
Required sample: 2 (25% of the fleet, rounded up)
Escalation: none open (latest finding on 2026-06-02, on N103FA; fleet cleared on 2026-06-09)
Away: N101FA

Inspect 2 aircraft:
Tail    Hours since  Last inspected  Why
N105FA      1620.00  2026-06-08      most hours since inspection
N104FA      1555.25  2026-06-05      next by hours, to fill the sample
```

**An aircraft that's away is still listed if the sampling rules require it,** so compare the table with the "Away" line. That happens when:

- it has the most hours since inspection, or ties for them. By intervals, that means a highest-time aircraft. It counts toward the sample, and no spare is listed.
- an escalation is open. It's due, and overdue, like any other.
- too few others are left to fill the sample. Those that are away make up the shortfall, most hours first.

Being away is never an inspection, and doesn't shrink the fleet or the required sample. An aircraft that's already done in this interval stays done. A tail number that isn't in the fleet now exits with 2, unless the records are bad too, which exits with 1.

### The files
| File | Columns | |
|-|-|-|
| Fleet list | `tail`, and optionally `joined` and `left` | When an aircraft leaves, keep its row and fill in `left`. Give a new one its `joined` date, or it reopens the last escalation. An aircraft that comes back keeps its first `joined`, and has `left` cleared. |
| Flight hours | `tail`, `hours` | Each aircraft's total airframe hours now. One in the fleet can't have flown more than 24 hours a day since any of its results, counting both that day and the planning date. |
| Results | `tail`, `date`, `hours`, `result` | The whole history, in any order. `hours` is the airframe's total at the inspection, and `result` is `clean` or `finding`. An aircraft's hours can't go down from one date to a later one. |

Each file is CSV with a header row. Dates are written as 2027-01-07. Hours and the percentage can have two decimal places. A point in hours is always a decimal point, so 12.500 is twelve and a half.

Check your exports for three things that the planner can't see:

- **A file that was cut short can pass for a whole one.** The plan then misses the findings that were cut off, or believes 70 hours where 7000 were meant.
- **A heading such as "date left" is ignored,** like any other extra column. Unless it's `left`, an aircraft that has left and still has hours can take a place in the sample.
- **Lost line breaks can hide every result if `date` is the first column** and the last is an extra one, since a heading that only ends with a date is accepted. With `date` anywhere else, such a file is refused.

### Exit codes
The exit code is 0 for a plan, even one that's escalated, short or overdue, 1 for bad records, 2 for a bad option or a file that can't be read, and 3 if the output was lost. 4 and 101 mean a fault in the program, such as a wrong answer from the Rust.

## What's proved
### The records
It's **proved** that a plan is only made from records that hold every row of the three files, unchanged but for the case of tail numbers, and in which:

- The fleet isn't empty, no date is after the planning date, and no aircraft left before it joined.
- No tail number is twice in the fleet list or the hours, and each one with hours or a result is in the fleet list.
- Every aircraft in the fleet has hours, and no aircraft's are fewer than it had at an inspection.
- No aircraft's hours go down from one date to a later one.
- No aircraft in the fleet has flown more than 24 hours a day since a result, counting both its date and the planning date.

The proof starts from rows. Reading the files, turning them into rows and refusing a damaged row or header are **only tested**: by examples, and on generated files with extra columns, spaces, stray quotes, lost line breaks and odd characters in headings. A file that was cut short can pass for a whole one. It's also only tested that good records are accepted, and that a refusal gives the right reason.

### The plan
The sampling state is in Rust (src/sampler.rs), where nothing is proved. So the planner compares the Rust's answers with the records. These rules are **checked on every run**, and it's proved that no plan is made unless they hold:

- No tail number is in the sample twice, and each is in the fleet.
- The sample is at least the required percentage of the fleet.
- Each aircraft's last inspection, and its hours since, are right.
- The sample has every aircraft with the most hours since inspection.
- After any finding, every aircraft is scheduled until the whole fleet has been inspected clean.
- An escalation is open while any aircraft in the fleet has a finding and no later clean inspection, even a finding from before it joined.
- The plan names the latest day with a finding, and just the aircraft that had one that day.
- An open escalation awaits just the aircraft in the fleet that have had no clean inspection since that day, and there's at least one.
- A closed escalation names a day by which the whole fleet had been inspected clean.

The whole fleet has been inspected clean once there's a day when every aircraft then in it has had a clean result dated after the finding.

It's also **proved** that the required size is exactly the percentage, rounded up.

These are **only tested**, against models on generated histories: that the Rust's answers pass the checks; that the rest of the sample goes by hours, in order, and is no larger than it has to be; and that an escalation closes on the first day that it can, and isn't reopened by an aircraft that joins later with no finding outstanding.

### A plan by intervals
The same checks run, and the planner then gives credit for what's done. The sample is now the aircraft done plus those to inspect. It has to include the [highest-time aircraft](#planning-by-intervals), which may not be the one with the most hours since inspection today. It's **proved** that, in any such plan:

- The interval holds the planning date, is as long as `--days`, and starts a whole number of intervals from `--start`.
- An aircraft is done if, and only if, it's in the fleet and has a result in this interval. While an escalation is open, that result has to be clean, and on a later day than every finding.
- No aircraft is in the sample twice, or is both done and to inspect, and each is in the fleet.
- The sample has every highest-time aircraft, is at least the required percentage of the fleet, and is the whole fleet while an escalation is open.
- An aircraft in the fleet is listed as overdue if it has had no clean result since a finding in an earlier interval, when it was already in the fleet, unless the aircraft that had the finding joined in this interval.
- An aircraft is only overdue if it joined before this interval, and has had no clean result since a finding in an earlier interval, on an aircraft that also joined before this one. So findings on one that joined in this interval are never enough.

These are **only tested**, against a model on generated histories: the exact due dates, and whether an aircraft is overdue for a finding from before it joined; which aircraft fill the sample, and that there are no more than it needs; the order of both tables; and the previous interval's figures. Whether an escalation was open on the day that an aircraft joined is taken on the Rust's word, and is only tested too.

### With aircraft away
All of the above holds whichever aircraft are away. So it's **proved** that being away makes no aircraft done, and changes no hours since or last inspection. It's also **proved** that:

- The check of `--away` accepts any aircraft in the fleet now, in capitals or not, and nothing else. That the command then goes on to plan, or exits with 2, is only tested.
- An aircraft that's away is only listed to inspect if it has the most hours (by intervals, if it's highest-time), an escalation is open, or the aircraft that aren't away are fewer than the required size.
- The "Away" line names just the aircraft given, each once, in capitals and in order. It's left out if none was given.

These are **only tested**, against models on generated histories: that the replacement is the next by hours, and that aircraft that are away make up no more than the shortfall, most hours first. Examples test that the other lines above the tables don't change.

### What's printed
It's **proved** that:

- A run prints nothing to standard output but the help or one checked plan, made from the files and options that it was given.
- Without intervals, the plan ends with a count of the sample and a table of it, with one row for each aircraft. A row gives the right hours since and last inspection. It says "most hours", "escalation" or "not yet inspected clean" if, and only if, that's so.
- By intervals, each aircraft that's done, or to inspect, has one row in that table. A row to inspect gives the right hours since and last inspection, and is marked OVERDUE if, and only if, its due date is before the planning date.

The rest is **only tested**:

- The lines above the tables, apart from "Away". So the required size and the escalation are proved or checked as they're worked out, but not as they're printed.
- The order of the rows, and the layout of the tables.
- By intervals, the reasons, the dates of what's done, the counts above the tables, and that nothing else is listed, even when a table has no aircraft.
- Today's date, and the exit codes.
