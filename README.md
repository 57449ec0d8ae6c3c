# fleetplan

fleetplan tells an airline's maintenance engineers which aircraft to inspect next. It's for inspections that are done on only a sample of the fleet in each interval. It reads the fleet list, the flight hours and the past results, and prints which aircraft must be inspected and why, the required sample size, and any escalation that's still open.

The sample is a percentage of the fleet, and goes to the aircraft that have flown the most hours since their last inspection. An inspection's result is either *clean* or a *finding*, which means that it found a defect. A finding on any aircraft opens an *escalation*: every aircraft is then scheduled, until the whole fleet has been inspected clean. That happens once there's a day when every aircraft then in the fleet has had a clean result dated after the finding.

[NOTES.md](NOTES.md) has the finer rules.

## Running it
You need Stet and cargo 1.85 or later to build it, and no crates. Run these commands from the top of the project, and keep the folder out/fleetplan.foreign beside the program.

    stet release -o out/fleetplan
    out/fleetplan example/fleet.csv example/hours.csv example/results.csv --percent 25 --date 2027-01-07

```
Inspection plan for the interval starting 2027-01-07

Fleet: 5 aircraft
Required sample: 2 (25% of the fleet, rounded up)
Escalation: none open (latest finding on 2026-06-02, on N103FA; fleet cleared on 2026-06-09)

Inspect 2 aircraft:
Tail    Hours since  Last inspected  Why
N105FA      1620.00  2026-06-08      most hours since inspection
N101FA      1590.50  2026-06-04      next by hours, to fill the sample
```

`--date` is the planning date, which is today unless you give it. A run plans one kind of inspection, so keep a results file for each. It changes no files.

The exit code is 0 for a plan, even one that's escalated, short or overdue. It's 1 for bad records, 2 for a bad option or a file that can't be read, and 3 if the output was lost. 4 and 101 mean a fault in the program, such as a wrong answer from its Rust module.

### The files
Each file is CSV with a header row. Dates are written as 2027-01-07. Hours and the percentage can have two decimal places.

| File | Columns | What it holds |
|-|-|-|
| Fleet list | `tail`, and optionally `joined` and `left` | It has a row for each aircraft. When one leaves, keep its row and fill in `left`. Give a new one its `joined` date, or it reopens the last escalation. One that comes back keeps its first `joined`, and has `left` cleared. |
| Flight hours | `tail`, `hours` | It has each aircraft's total airframe hours now. |
| Results | `tail`, `date`, `hours`, `result` | It has the whole history, in any order. `hours` is the airframe's total at the inspection, and `result` is `clean` or `finding`. |

The planner refuses files that are damaged, and records that break any of these rules:

- The fleet isn't empty, no date is after the planning date, and no aircraft left before it joined.
- No tail number is twice in the fleet list or the hours, and each one with hours or a result is in the fleet list.
- Every aircraft in the fleet has hours, and no aircraft's are fewer than it had at an inspection.
- No aircraft's hours go down from one date to a later one.
- No aircraft in the fleet has flown more than 24 hours a day since any of its results, counting both that day and the planning date.

### Planning by intervals
If you plan more often than you sample, add `--start DATE --days N`. Intervals are N days long (1 to 3660) and run back to back, before and after DATE, which is the first day of one. The plan covers the one that holds the planning date, and gives credit for what's already done in it. With `--start 2026-11-01 --days 91`, the example gives:

```
Inspection plan on 2027-01-07 for the interval 2026-11-01 to 2027-01-30

Fleet: 5 aircraft
Required sample: 2 (25% of the fleet, rounded up)
Escalation: none open (latest finding on 2026-06-02, on N103FA; fleet cleared on 2026-06-09)
Previous interval: 0 inspected (normal sample 2), SHORT

Done in this interval: 1 aircraft
Tail    Last inspected
N102FA  2026-12-14

Inspect 1 aircraft:
Tail    Hours since  Last inspected  Due         Why
N105FA      1620.00  2026-06-08      2027-01-30  next by hours, to fill the sample
```

The sample is now the aircraft done plus those to inspect. An aircraft in the fleet is *done* if it has a result in this interval. While an escalation is open, that result has to be clean, and on a later day than every finding.

The sample always has the *highest-time* aircraft. Those have the most hours now since their last inspection before this interval, so inspecting one doesn't promote the next. Here that's N102FA, which is done.

An escalation *awaits* each aircraft in the fleet that has had no clean result since the latest finding. Such an aircraft is due at the end of the interval of the earliest finding that it hasn't answered with a clean result, and is marked OVERDUE after that. A finding counts later, or not at all, if it's from before either aircraft joined, as NOTES.md explains. Any other aircraft is due at the end of this interval.

### Aircraft that are away
If an aircraft can't be had, as when it's in storage or out on lease, add `--away TAIL`. Give it once for each aircraft, with or without intervals. The planner passes over it, and the next by hours takes its place. With `--away n101fa`, the first example gives:

```
Inspection plan for the interval starting 2027-01-07

Fleet: 5 aircraft
Required sample: 2 (25% of the fleet, rounded up)
Escalation: none open (latest finding on 2026-06-02, on N103FA; fleet cleared on 2026-06-09)
Away: N101FA

Inspect 2 aircraft:
Tail    Hours since  Last inspected  Why
N105FA      1620.00  2026-06-08      most hours since inspection
N104FA      1555.25  2026-06-05      next by hours, to fill the sample
```

An aircraft that's away is still listed, and counts toward the sample, in three cases:

- It has the most hours since inspection, or ties for them. By intervals, that means that it's a highest-time aircraft.
- An escalation is open. It's then due, and overdue, like any other.
- Too few others are left to fill the sample. Those that are away then make up just the shortfall, most hours first.

Being away doesn't shrink the fleet or the required sample, and an aircraft that's already done in this interval stays done. A tail number that isn't in the fleet now exits with 2, unless the records are bad too, which exits with 1.

## Limits
Check your exports for these, since the planner can't see them:

- **A file that was cut short can pass for a whole one.** The plan then misses the findings that were cut off, or believes 70 hours where 7000 were meant, unless a result contradicts them.
- **Lost line breaks can hide every result if `date` is the first column** and the last is an extra one. That's because a heading that only ends with a date, such as `status on 2026-02-01`, is accepted. With `date` anywhere else, such a file is refused.
- **A heading such as "date left" is ignored,** like any other extra column. Unless it's `left`, an aircraft that has left and still has hours can take a place in the sample.
- **A point in hours is always a decimal point,** so 12.500 is twelve and a half.

Keep these in mind when you read a plan:

- **A plan can list an aircraft that's away, with no spare,** so compare the table with the "Away" line. If it stays away, the interval can end short.
- **Without intervals, a plan has no due dates.** It covers the interval that starts on the planning date, so run it again as soon as there's a finding.
- **An earlier operator's inspection in this interval counts as done.** It fills a place in the sample, though it was before the aircraft joined.
- **A highest-time aircraft that was missed isn't marked overdue.** If it's in the next interval's sample, it just gets that interval's due date.
- **An old, cleared finding can count against an aircraft that joined while a later purchase's finding was open.** Say that N2 joined in June and has never been inspected, and that you now buy N3, which had a finding in March. An escalation is then judged to have been open when N2 joined. So a finding on N1 that was cleared years ago counts against N2 as of June, and N2 can be overdue at once.

## What's proved, and what's only tested
All of this holds with or without intervals, and whichever aircraft are away, unless it says otherwise.

### Checked on every run
The sampling state is in Rust (src/sampler.rs), where nothing is proved. So every run compares the Rust's answers with the records, and it's proved that no plan is made unless these hold:

- No tail number is in the sample twice, and each is in the fleet.
- The sample is at least the required percentage of the fleet, and has every aircraft with the most hours since inspection. By intervals, it has every highest-time aircraft instead.
- Each aircraft's last inspection, and its hours since, are right.
- After any finding, the sample is the whole fleet until the whole fleet has been inspected clean. An escalation is also open while any aircraft in the fleet has a finding and no later clean result, even a finding from before it joined.
- An escalation names the latest day with a finding, and just the aircraft that had one that day. An open one awaits just the aircraft that it should, and at least one. A closed one names a day by which the whole fleet had been inspected clean.

### Proved
- A plan is only made from records that keep [the rules above](#the-files), and that hold every row read from the three files, unchanged but for the case of tail numbers.
- The required size is exactly the percentage, rounded up.
- The interval holds the planning date, is as long as `--days`, and starts a whole number of intervals from `--start`.
- An aircraft is done if, and only if, its results earn it, and is never both done and to inspect.
- By intervals, an aircraft in the fleet is overdue if it has had no clean result since a finding in an earlier interval, when it was already in the fleet, unless the aircraft that had the finding joined in this interval. An aircraft is only overdue if it joined before this interval, and has had no clean result since a finding in an earlier interval, on an aircraft that also joined before this one.
- The check of `--away` accepts any aircraft in the fleet now, in capitals or not, and nothing else. One that's away is only listed to inspect if it has the most hours (by intervals, if it's highest-time), an escalation is open, or the aircraft that aren't away are fewer than the required size.
- A run prints nothing to standard output but the help or one checked plan, made from the files and options that it was given. Its "Away" line names just the aircraft given, each once, in capitals and in order, and is left out if there are none.
- Each aircraft in the sample has one row, and a row to inspect gives the right hours since and last inspection. By intervals, that row is marked OVERDUE if, and only if, its due date is before the planning date.
- Without intervals, the plan ends with a count of the sample and a table of just the sample. A row says "most hours", "escalation" or "not yet inspected clean" if, and only if, that's so.

### Only tested
The rest is tested by examples, on generated files, and against slow models on generated histories.

- **Reading the files** is only tested: turning them into rows, refusing a damaged row or header, accepting good records, and giving the right reason for a refusal.
- **The Rust** is only tested to give answers that pass the checks. So is the rule that an escalation closes on the first day that it can, and isn't reopened by an aircraft that joins later with no finding outstanding. Whether one was open on the day that an aircraft joined is taken on the Rust's word.
- **Filling the sample** is only tested: that it goes by hours, in order, and is no larger than it has to be, and that aircraft that are away make up no more than the shortfall.
- **The exact due dates** are only tested, and so are whether an aircraft is overdue for a finding from before it joined, and the previous interval's figures.
- **The rest of what's printed** is only tested: the order of the rows, the layout, and the lines above the tables apart from "Away", even where they give a figure that was proved or checked. By intervals, so are the reasons, the dates of what's done, the counts above the tables, and that nothing else is listed.
- **Today's date and the exit codes** are only tested, as is whether the command goes on to plan after it checks `--away`.
