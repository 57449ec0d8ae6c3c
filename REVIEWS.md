# Reviews

## 2027-01-07, at fa309fe
**No bug found.**

### What was tried
All of it was run on the built program.

- **The rules:** 40,000 random histories, against a new model written from NOTES.md. Every line of every plan matched. They had ties, joining and leaving on the day of a result, results from before joining, open and closed escalations, and intervals of 1 to 20 days or none, with anything from no aircraft to all of them away.
- **The files:** byte-order marks, line endings, blank, short, long and repeated rows, two exports joined together, ditto and inch marks, remarks of several lines, odd numbers and dates, and files that were swapped, linked, piped or the program's own output. Damage was refused, except as listed below.
- **The options:** the edges of the percentage and the calendar, odd `--away` values, time zones, and output that can't be written.
- **Size:** 300,000 aircraft with 1.2 million results, 60,000 aircraft away, 100,000 extra columns and a remark of a million lines. None took over 5 seconds.

### For the owner to decide
These follow README.md and NOTES.md, but could hurt a user. Unless a case says otherwise, the fleet is N1, N2 and N3, with 900, 800 and 700 hours, and the options are `--percent 30 --date 2027-01-07`. "By intervals" adds `--start 2026-11-01 --days 91`. Each exits with 0.

1. **Results that were cut short lose their findings.** With `N1,2026-01-01,100,clean` and `N2,2026-02-01,100,finding`, all three aircraft are listed. Cut the second row off, and the plan says "no findings on record" and spares N3. It also says "no findings on record" if the file's line breaks became spaces or U+0085 and its last column is an extra one, since the whole file then reads as a header.
2. **Hours that were cut short can hide the highest-time aircraft.** If the last row, `N3,7000`, is cut to `N3,70`, the plan lists N1 and not N3.
3. **A heading such as `date left` is ignored.** If N1 left on 2026-01-01 under that heading and still has hours, it's the whole sample, so no aircraft in the fleet is inspected.
4. **A plan can still name only aircraft that are away,** which is what the ticket complained of. With `--away N1`, N1 alone is listed, and nothing in its row says that it's away. NOTES.md's two open questions ask about this.
5. **A missed highest-time aircraft is never overdue.** By intervals, with only `N2,2026-09-01,700,clean`, N1 has the most hours and wasn't inspected in the previous interval. That interval reads "1 inspected (normal sample 1)", with no warning, and N1 is due on 2027-01-30. So one that stays away is put off from interval to interval without a word.
6. **An earlier operator's inspection fills a place in the sample.** By intervals at 60%, let N3 join on 2027-01-06, with `N3,2026-11-05,100,clean` and `N1,2026-11-06,100,clean`. Both are done and nothing is left to inspect, though the airline has inspected only one of the two required.
7. **An earlier operator's finding can make the fleet overdue at once.** By intervals, let N3 join on 2027-01-06, with `N3,2025-03-01,100,finding` and `N3,2025-03-05,100,clean`. The next day, N1 and N2 are due on "2025-05-03 OVERDUE", 20 months before N3 joined.

## 2027-01-07, at b51f99a
**One bug found.** Unless a case says otherwise, the fleet is N1, N2 and N3, with 900, 800 and 700 hours, and the options are `--percent 30 --date 2027-01-07`.

### Bug: stray quotes hide a finding if the dates have a time of midnight
**Input.** These results have dates as a database may export them, and two ditto marks:

    tail,date,hours,result,inspector
    N1,2026-01-01 00:00:00,100,clean,Smith
    N2,2026-02-01 00:00:00,100,clean,"
    N3,2026-02-01 00:00:00,100,finding,"

**The right answer** is to refuse them, and exit with 1. NOTES.md refuses a quoted cell that runs on into a line with a whole row's commas and a date, and rule 5 says that damaged records never give a plan. The planner does take these as dates: with `Smith` for each ditto mark, it opens an escalation and lists all three aircraft. And with the ditto marks but without ` 00:00:00`, it refuses the file.

**What it did.** It said "Escalation: none open (no findings on record)", listed only N1, and exited with 0. N3's finding was lost with no warning. With `--start 2026-11-01 --days 91`, it also listed only N1, though all three are overdue.

The same happens with the other endings that I found it accepts on a date: `T00:00:00`, either time with `.000`, `Z` and `+02:00`. An unclosed quote (`"see report`) with an inch mark on the next row (`crack 2"`) does it too. The fleet list and the hours weren't affected.

### What else was tried
This looked where the last review didn't, mostly on the program from `stet release`. It found no other bug.

- **Two oddities at once:** 9,000 files that mixed extra columns, stray quotes, remarks of several lines, byte-order marks, line endings and dates with a time. The only wrong plans came from results with such dates.
- **Refusals:** 2,000 files whose hours go down, among blank lines and wrapped headings and remarks. Each message named the right two lines.
- **Following the plan week by week:** 60 fleets for a year each, with flying, findings and aircraft away for some weeks. No interval ended short or overdue.
- **Running it:** through a link, from a moved folder, without its Rust module, with no environment, with closed streams, from a slow pipe, and 200 runs at once.
- **Size:** cells with millions of spaces, quotes or commas, and millions of blank lines. Each took under a second.

### For the owner to decide
These could hurt a user, and are in addition to the last review's. Each exits with 0.

1. **Ditto marks also hide a finding whose date is miswritten.** Under the header above, `N2,2026-02-01,100,clean,"` and `N3,01/02/2026,100,finding,"` give "no findings on record". That follows NOTES.md ("the later line needs a date too"), but a bad date is otherwise refused.
2. **An aircraft that leaves and comes back can escape an escalation.** Let N1 have a finding on 2026-03-01, and N1 and N2 be clean on 2026-03-05. N3 leaves uninspected on 2026-04-01, and is back on 2026-10-01. Its row can't hold both dates. If `joined` is the day it came back, the plan says "fleet cleared on 2026-03-05", when N3 was still in the fleet, and spares it. README.md doesn't say how to record a return.
3. **Hours with a point for thousands are believed.** `N3,12.500` is read as 12.50 hours, so N1 is listed and not N3. README.md allows only two decimal places, and `"7,000"` is refused.
4. **Hours that no aircraft could fly are believed.** With `N3,7000` mistyped for 700, and `N3,2027-01-06,700,clean`, N3 has flown 6,300 hours in a day. It's the whole sample, in place of N1.
5. **A heading can look right and still be ignored.** `left` followed by a no-break space counts as an extra column, as "date left" does, so an aircraft that has left and still has hours can be the whole sample.
