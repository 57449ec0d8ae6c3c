# Notes

## Open questions
- **Does a finding from before an aircraft joined hold the whole fleet's escalation open?** Yes, until that aircraft has a later clean inspection, since the spec says any finding. So an earlier operator's finding needs its clean follow-up in the results too. The alternative is to schedule just that aircraft.
- **Should the planner detect a file that's been cut short?** It can't always today, despite rule 5. Results that stop at the end of a row get a plan without the later findings, and hours that stop inside the last number (70 for 7000) are believed unless a result contradicts them. The alternative is to require a last row with a count, which the exports would have to write.
- **Should a fleet list have to have `joined` and `left`?** They're optional, so a heading such as `date left` is ignored as an extra column. An aircraft that has left, and still has hours, can then take a place in the sample. The alternative is to require both headings.

## Rules that must always hold
1. The aircraft with the most hours since its last inspection is always in the sample.
2. The sample is never smaller than the required percentage of the fleet, rounded up.
3. No tail number is in the sample twice, and each one is in the fleet.
4. After any finding, every aircraft is scheduled, until the whole fleet has been inspected clean.
5. Records that are damaged or contradict each other give an error, and never a plan.
6. No plan is made from results in which an aircraft's hours go down from one date to a later one.

## Other rules
- An aircraft that's never been inspected counts all of its hours. An inspection with a finding resets the count, as a clean one does. If its latest date has several results, the count starts from the most hours.
- If several aircraft tie for the most hours, all of them are sampled, even if that's more than the required size, and even if they tie at zero.
- The rest of the sample goes by hours since inspection. A tie there goes by tail number, in alphabetical order.
- The planner doesn't know how long an interval is. It plans the one that starts on the planning date, and prints no due date. So a finding reaches the schedule at the next run: run it again as soon as there's one.
- While an escalation is open, an aircraft that's already been inspected clean is scheduled again. The plan shows which ones the escalation still waits for.
- A second finding starts the escalation over. Only clean inspections after the latest finding count.
- A clean inspection on the day of a finding doesn't count. Results have no time of day, so it may have come first.
- The aircraft that had the finding needs a later clean inspection, like any other. That holds even for a finding from before it joined: no escalation closes until it's had one, or has left.
- Given that, an escalation closes on the first day when every aircraft then in the fleet has been inspected clean. An aircraft is in the fleet on the day that it joins, and not on the day that it leaves. A finding still counts after its aircraft has left.
- The plan names only the findings of the latest day that had any.
- Tail numbers are printable ASCII. Their case, the case of column names, and spaces around a cell are ignored, and so are extra columns.
- Records are refused if:
  - a date is after the planning date, which by default is today in the local time zone
  - the fleet is empty, or an aircraft left before it joined
  - a tail number is twice in the fleet list or the hours, or has hours or a result but isn't in the fleet list
  - an aircraft in the fleet has no hours, or an aircraft has fewer than it had at an inspection
  - an aircraft has a result with fewer hours than any of its results of an earlier date, clean or not, however old, and even if it has left. The message gives the tail number, and the line, date and hours of both rows. If several pairs clash, it names one
  - a quoted cell runs over several lines, and its first line and a later one each have the commas of a whole row, as when two ditto marks (") swallow the rows between them. In the results, the later line needs a date too
  - a file lacks a required column, even if it has no rows, or has two of a column that the planner reads
- These results are accepted:
  - equal hours on different dates, as for a parked aircraft
  - different hours on one date, in any order. Each is still compared with every other date's
  - those dated before an aircraft joined or after it left
