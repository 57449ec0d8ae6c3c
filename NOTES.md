# Notes

## Rules that must always hold
1. The aircraft with the most hours since its last inspection is always in the sample. In a plan by intervals, that means each highest-time aircraft.
2. The sample is never smaller than the required percentage of the fleet, rounded up.
3. No tail number is in the sample twice, and each one is in the fleet.
4. After any finding, every aircraft is scheduled, until the whole fleet has been inspected clean.
5. Records that are damaged or contradict each other give an error, and never a plan. A file that's been cut short can't always be told from a whole one (see below).
6. No plan is made from results in which an aircraft's hours go down from one date to a later one.
7. An aircraft is shown as done only if a result on record earns it, and never as both done and to inspect.
8. An aircraft in the fleet that has no clean result since a finding in an earlier interval, when it was already in the fleet, is always shown as overdue, unless the aircraft that had the finding joined in this interval.
9. Being away never counts as an inspection: it makes no aircraft done, and changes no hours since or last inspection.
10. The "Away" line names just the aircraft given, each once.
11. No plan is made in which an aircraft in the fleet has flown more than 24 hours a day since a result.
12. No aircraft is overdue for a finding on one that joined in this interval.

In a plan by intervals, the sample is the aircraft done plus those listed to inspect, and it's the whole fleet while an escalation is open.

## Other rules
- An aircraft that's never been inspected counts all of its hours. An inspection with a finding resets the count, as a clean one does. If its latest date has several results, the count starts from the most hours.
- If several aircraft tie for the most hours, all of them are sampled, even if that's more than the required size, and even if they tie at zero.
- The rest of the sample goes by hours since inspection, passing over aircraft that are away. A tie there goes by tail number, in alphabetical order.
- Without `--start` and `--days`, the planner doesn't know how long an interval is. It plans the one that starts on the planning date, and prints no due date. So a finding reaches the schedule at the next run: run it again as soon as there's one.
- While an escalation is open, an aircraft that's already been inspected clean is scheduled again, unless it's done in this interval. The plan shows which ones the escalation still waits for.
- A second finding starts the escalation over. Only clean inspections after the latest finding count.
- A clean inspection on the day of a finding doesn't count. Results have no time of day, so it may have come first.
- The aircraft that had the finding needs a later clean inspection, like any other. That holds even for a finding from before it joined: no escalation closes until it's had one, or has left. So an earlier operator's finding needs its clean follow-up in the results too.
- Given that, an escalation closes on the first day when every aircraft then in the fleet has been inspected clean. An aircraft is in the fleet on the day that it joins, and not on the day that it leaves. A finding still counts after its aircraft has left.
- The plan names only the findings of the latest day that had any.
- Tail numbers are printable ASCII. Their case, the case of column names, and spaces around a cell are ignored, and so are extra columns.
- A date in a file may end with a time of midnight, as in `2026-02-01 00:00:00`, or with a time zone, which is ignored.
- Files need no count row. So results that stop at the end of a row get a plan without the later findings, and hours that stop inside the last number (70 for 7000) are believed unless a result contradicts them.
- `joined` and `left` are optional, so a heading such as `date left` is ignored as an extra column.
- Records are refused if:
  - a date is after the planning date, which by default is today in the local time zone
  - the fleet is empty, or an aircraft left before it joined
  - a tail number is twice in the fleet list or the hours, or has hours or a result but isn't in the fleet list
  - an aircraft in the fleet has no hours, or an aircraft has fewer than it had at an inspection
  - an aircraft has a result with fewer hours than any of its results of an earlier date, clean or not, however old, and even if it has left. The message gives the tail number, and the line, date and hours of both rows. If several pairs clash, it names one
  - an aircraft in the fleet has, since any of its results, flown more than 24 hours for each day from that result's date to the planning date, counting both. Every other refusal comes first. The message gives the tail number, its hours now, and the line, date and hours of the first such result. One result's hours aren't compared with another's for this
  - a quoted cell runs over several lines, and its first line and a later one each have the commas of a whole row, as when two ditto marks (") swallow the rows between them. In the results, the later line also needs either a date, in any form that the planner accepts, or a cell that reads `clean` or `finding`, in capitals or not
  - a file lacks a required column, even if it has no rows, or has two of a column that the planner reads
  - the fleet list has a heading that isn't read, but would be `joined` or `left` if its characters outside printable ASCII were taken out, even if it has that column too. The message names the column
  - the results have every required column, and a heading that's a date, in any form that the planner accepts, as when their line breaks were lost. The message says that the header seems to hold a row
- These results are accepted:
  - equal hours on different dates, as for a parked aircraft
  - different hours on one date, in any order. Each is still compared with every other date's
  - those dated before an aircraft joined or after it left

### Plans by intervals
- `--start DATE --days N` gives intervals of N days (1 to 3660) that run back to back, before and after DATE, which is the first day of one. The plan covers the one that holds the planning date.
- One option without the other, or a bad value, exits with 2. So does an interval that runs outside the years 0 to 9999, whose dates can't be written. A plan exits with 0, even if it's short or overdue.
- The highest-time aircraft are those with the most hours now since their last inspection before this interval, or in all if there's none. So inspecting one doesn't promote the next.
- With no escalation open, an aircraft in the fleet is done if it has any result in this interval, and counts once. Each highest-time aircraft that isn't done is listed, even if enough others are. Then others that aren't done are listed, by hours since inspection and passing over any that are away, until the sample reaches the required size.
- With an escalation open, an aircraft is done only by a clean result that's in this interval and on a later day than the latest finding. All the others are listed.
- An aircraft that the escalation awaits goes by whichever finding counts earliest, of those on any aircraft after whose day it has no clean result. It's due on the last day of the interval in which that finding counts. Any other that's listed is due on this interval's last day.
- For that, a finding counts as of its own day. But one from before the awaited aircraft joined counts as of its joining day, and only if an escalation was open at the end of that day. That's judged by the records as they are now, so it may have been held open by an aircraft that had yet to join.
- Either way, a finding never counts as of a day before the aircraft that had it joined. A clean result after the finding's own day still answers it.
- A clean result from before an aircraft joined, or on its joining day, answers an earlier finding when its due date is worked out, as it does for the escalation.
- "Previous interval" takes the fleet on that interval's last day. It gives how many of those had any result in that interval, and the percentage of that fleet, rounded up. It ends with ", SHORT" if the first is less.
- Aircraft done go by tail number. Aircraft to inspect go by due date, then most hours since inspection, then tail number. A due date before the planning date is followed by " OVERDUE".
- "Most hours" is said only of a highest-time aircraft with no result in this interval.

### Aircraft that are away
- `--away TAIL` may be given many times, with or without intervals. Case is ignored, and a tail number that's given twice counts once.
- An aircraft that's away is passed over, and the next by hours takes its place, with the usual row.
- Rules 1, 2, 4 and 8 come first, so a plan can name aircraft that can't be had. One is still listed, and counts toward the sample, if it has or ties for the most hours (by intervals, if it's a highest-time aircraft), or if an escalation is open. Its row, due date and place in the table are as usual.
- One that's still listed gets no spare, even if it's a highest-time aircraft. If it stays away, the interval can end short.
- If the aircraft that aren't away can't fill the sample, those that are away make up just the shortfall, most hours first.
- One that's done in this interval stays done, and still counts.
- A line such as "Away: N10, N2" ends the block that begins with "Fleet", whose other lines don't change. It has every aircraft given, listed or not, in capitals and in alphabetical order. Without the option, there's no such line.
- A value that isn't the tail number of an aircraft in the fleet now exits with 2, and prints no plan. The message names the first such value, in capitals. Bad records come first, and exit with 1.
