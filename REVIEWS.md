# Reviews

## 2027-01-07, at fa309fe
**No bug found.**

### What was tried
All of it was run on the built program.

- **The rules:** 40,000 random histories, against a new model written from NOTES.md. Every line of every plan matched. They had ties, joining and leaving on the day of a result, results from before joining, open and closed escalations, and intervals of 1 to 20 days or none, with anything from no aircraft to all of them away.
- **The files:** byte-order marks, line endings, blank, short, long and repeated rows, two exports joined together, ditto and inch marks, remarks of several lines, odd numbers and dates, and files that were swapped, linked, piped or the program's own output. Damage was refused, except as listed below.
- **The options:** the edges of the percentage and the calendar, odd `--away` values, time zones, and output that can't be written.
- **Size:** 300,000 aircraft with 1.2 million results, 60,000 aircraft away, 100,000 extra columns and a remark of a million lines. None took over 5 seconds.

### For the owner to decide
These follow README.md and NOTES.md, but could hurt a user. Unless a case says otherwise, the fleet is N1, N2 and N3, with 900, 800 and 700 hours, and the options are `--percent 30 --date 2027-01-07`. "By intervals" adds `--start 2026-11-01 --days 91`. Each exits with 0.

1. **Results that were cut short lose their findings.** With `N1,2026-01-01,100,clean` and `N2,2026-02-01,100,finding`, all three aircraft are listed. Cut the second row off, and the plan says "no findings on record" and spares N3. It also says "no findings on record" if the file's line breaks became spaces or U+0085 and its last column is an extra one, since the whole file then reads as a header.
2. **Hours that were cut short can hide the highest-time aircraft.** If the last row, `N3,7000`, is cut to `N3,70`, the plan lists N1 and not N3.
3. **A heading such as `date left` is ignored.** If N1 left on 2026-01-01 under that heading and still has hours, it's the whole sample, so no aircraft in the fleet is inspected.
4. **A plan can still name only aircraft that are away,** which is what the ticket complained of. With `--away N1`, N1 alone is listed, and nothing in its row says that it's away. NOTES.md's two open questions ask about this.
5. **A missed highest-time aircraft is never overdue.** By intervals, with only `N2,2026-09-01,700,clean`, N1 has the most hours and wasn't inspected in the previous interval. That interval reads "1 inspected (normal sample 1)", with no warning, and N1 is due on 2027-01-30. So one that stays away is put off from interval to interval without a word.
6. **An earlier operator's inspection fills a place in the sample.** By intervals at 60%, let N3 join on 2027-01-06, with `N3,2026-11-05,100,clean` and `N1,2026-11-06,100,clean`. Both are done and nothing is left to inspect, though the airline has inspected only one of the two required.
7. **An earlier operator's finding can make the fleet overdue at once.** By intervals, let N3 join on 2027-01-06, with `N3,2025-03-01,100,finding` and `N3,2025-03-05,100,clean`. The next day, N1 and N2 are due on "2025-05-03 OVERDUE", 20 months before N3 joined.
