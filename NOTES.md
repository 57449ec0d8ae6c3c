# Notes

## Rules that must always hold
In a plan by intervals, the sample is the aircraft done plus those listed to inspect.

1. The aircraft with the most hours since its last inspection is always in the sample. In a plan by intervals, that means each highest-time aircraft.
2. The sample is never smaller than the required percentage of the fleet, rounded up.
3. No tail number is in the sample twice, and each one is in the fleet.
4. After any finding, the sample is the whole fleet, until the whole fleet has been inspected clean.
5. Records that are damaged or contradict each other give an error, and never a plan. That includes an aircraft's hours going down from one date to a later one, and an aircraft in the fleet flying more than 24 hours a day since a result. README.md's limits give the damage that can't be seen.
6. An aircraft is shown as done only if a result on record earns it, and never as both done and to inspect.
7. An aircraft in the fleet that has no clean result since a finding in an earlier interval, when it was already in the fleet, is always shown as overdue. The one exception is a finding on an aircraft that joined in this interval, which makes no aircraft overdue.
8. Being away never counts as an inspection: it makes no aircraft done, and changes no hours since or last inspection.
9. The "Away" line names just the aircraft given, each once.

## Other rules
These are the ones that neither SPEC.md nor README.md gives.

### The sample
- An aircraft is in the fleet on the day that it joins, and not on the day that it leaves.
- An aircraft that's never been inspected counts all of its hours. An inspection with a finding resets the count, as a clean one does. If its latest date has several results, the count starts from the most hours.
- All the aircraft that tie for the most hours are sampled, even if that's more than the required size, and even if they tie at zero. A tie further down goes by tail number, in alphabetical order.

### Escalations
- Only a clean result on a later day than the latest finding counts, so a second finding starts the escalation over. Results have no time of day, so a clean one on the finding's day may have come first.
- No escalation closes until each aircraft that had a finding has had a later clean inspection, or has left. That holds even for one that had yet to join, so an earlier operator's finding needs its clean follow-up in the results too. The finding still counts for the others after its aircraft has left.
- While an escalation is open, an aircraft that's already been inspected clean is scheduled again, unless it's done in this interval. Its row says that it's clean.

### Plans by intervals
- `--start` and `--days` go together. They're refused if the interval runs outside the years 0 to 9999, whose dates can't be written.
- An aircraft that's done counts once, however many results it has. Each highest-time aircraft that isn't done is listed, even if enough others are done.
- An awaited aircraft's due date goes by whichever finding counts earliest, of those on any aircraft after whose day it has no clean result. A clean result from before it joined, or on its joining day, answers a finding like any other.
- A finding counts as of its own day. But one from before the awaited aircraft joined counts as of that joining day, and only if an escalation was open at the end of that day, judged by the records as they are now. Either way, a finding never counts as of a day before the aircraft that had it joined.
- "Previous interval" takes the fleet on that interval's last day. It gives how many of those had any result in that interval, and the percentage of that fleet, rounded up. It ends with ", SHORT" if the first is less.
- Aircraft done go by tail number. Aircraft to inspect go by due date, then most hours since inspection, then tail number.
- "Most hours" is said only of a highest-time aircraft with no result in this interval.

### Aircraft that are away
- The "Away" line ends the block that begins with "Fleet", and goes in alphabetical order, as in "Away: N10, N2". Nothing in an aircraft's row, or its place in the table, shows that it's away.
- A refusal of `--away` names the first value that isn't an aircraft in the fleet now, in capitals.

### The files
- Tail numbers are printable ASCII. Their case, the case of column names, and spaces around a cell are ignored.
- A date in a file may end with a time of midnight, as in `2026-02-01 00:00:00`, or with a time zone, which is ignored. "Today" is the date in the local time zone.
- A result may be dated before its aircraft joined or after it left. Hours may be equal on different dates, as for a parked aircraft, and may differ on one date, in any order.
- Hours that go down are refused between any two of an aircraft's results on different dates, clean or not, however old, and even if it has left. The message gives the tail number, and the line, date and hours of both rows. If several pairs clash, it names one.
- The limit of 24 hours a day compares each result with the hours now, and not with another result. Every other refusal comes first. The message gives the tail number, its hours now, and the line, date and hours of the first such result.
- A file is refused as damaged if:
  - it lacks a required column, even if it has no rows, or has two of a column that the planner reads
  - a quoted cell runs over several lines, and its first line and a later one each have the commas of a whole row, as when two ditto marks (") swallow the rows between them. In the results, the later line also needs either a date, in any form that the planner accepts, or a cell that reads `clean` or `finding`, in capitals or not
  - the fleet list has a heading that isn't read, but would be `joined` or `left` if its characters outside printable ASCII were taken out, even if it has that column too. The message names the column
  - the results have every required column, and a heading that's a date, in any form that the planner accepts, as when their line breaks were lost. The message says that the header seems to hold a row
