import ./helpers { day, files_of, records_of, tails_of }

// The interval is from 2026-11-01 to 2027-01-30, and the aircraft have flown 400 to 100 hours.
fn progress_of(
  percent: Percent,
  results: [Text],
  n9: Str = "N9,,2026-12-31",
  away: Str = "",
) -> Progress {
  fleet: [Text] = ["N4,,", "N3,,", "N2,,", "N1,,", n9]
  records = records_of(fleet, ["N1,400", "N2,300", "N3,200", "N4,100"], results)
  interval = Interval.holding(records.date, day("2026-11-01"), 91) else panic("it's in range")
  Progress.make(records, percent, interval, tails_of(away))
}

// Gives the aircraft done, and then those to inspect, with a star for the most hours.
fn outline(percent: Percent, results: [Text], away: Str = "") -> Text {
  made = progress_of(percent, results, away: away)
  listed = made.to_inspect.map(visit => "{visit.tail}{if visit.has_most { "*" } else { "" }}")
  "{made.done.join(" ")} | {listed.join(" ")}"
}

test "a result in this interval counts once toward the sample" {
  expect outline(75, []) == " | N1* N2 N3"
  expect outline(75, ["N4,2026-10-31,0,clean"]) == " | N1* N2 N3"
  expect outline(75, ["N4,2026-11-01,0,clean", "N4,2027-01-07,99,clean"]) == "N4 | N1* N2"
}

test "an aircraft that has left isn't done" {
  expect outline(50, ["N9,2026-12-01,0,clean"]) == " | N1* N2"
}

test "inspecting the highest-time aircraft doesn't promote the next" {
  expect outline(25, ["N1,2026-12-01,390,clean"]) == "N1 | "
  expect outline(50, ["N1,2026-12-01,390,clean"]) == "N1 | N2"
}

test "each highest-time aircraft is listed, even if enough others are done" {
  results: [Text] = ["N4,2026-12-01,0,clean", "N3,2026-12-01,0,clean", "N1,2026-10-31,100,clean"]
  expect outline(25, results) == "N3 N4 | N1* N2*"
}

test "in an escalation, only a clean result of this interval that follows the finding is done" {
  results: [Text] = ["N1,2026-12-01,0,finding", "N2,2026-12-01,0,clean", "N3,2026-12-02,0,clean"]
  expect outline(25, results) == "N3 | N1 N2 N4"
  expect outline(25, ["N4,2026-10-01,0,finding", "N2,2026-10-31,0,clean"]) == " | N1* N3 N4 N2"
}

test "an awaited aircraft is due at the end of its finding's interval, and others at this one's" {
  results: [Text] = [
    "N4,2026-08-01,0,finding",
    "N2,2026-08-02,0,clean",
    "N4,2026-08-02,0,finding",
    "N1,2026-08-03,0,clean",
  ]

  expect progress_of(25, results).to_inspect.map(visit => "{visit.tail} {visit.due}")
    == ["N3 2026-08-01", "N4 2026-08-01", "N2 2026-10-31", "N1 2027-01-30"]
}

test "the previous interval counts each aircraft with any result in it once" {
  results: [Text] = [
    "N1,2026-08-01,0,clean",
    "N2,2026-08-02,0,clean",
    "N2,2026-09-01,0,clean",
    "N3,2026-10-31,0,finding",
    "N4,2026-11-01,0,clean",
  ]

  expect progress_of(50, results).previous == Tally { inspected: 2, required: 3 }
}

test "the previous interval takes the fleet on its last day" {
  results: [Text] = ["N9,2026-09-01,0,clean"]
  expect progress_of(50, results, each("N9,,2026-11-01", "N9,2026-10-31,2026-11-01")).previous
    == Tally { inspected: 1, required: 3 }
  expect progress_of(50, results, each("N9,,2026-10-31", "N9,2026-11-01,2026-12-31")).previous
    == Tally { inspected: 0, required: 2 }
}

test "the calendar's first interval has a previous one, though its last day has no date" {
  files = files_of(["N1,,0000-01-01", "N2,,", "N3,0000-01-01,"], ["N2,5", "N3,5"], [])
  first = day("0000-01-01")
  records = Records.read(first, files.fleet, files.hours, files.results)
  interval = Interval.holding(first, first, 1) else panic("it's in range")
  expect Progress.make(records, 100, interval).previous == Tally { inspected: 0, required: 2 }
}

test "an aircraft that's away is passed over, unless it's highest-time or too few others are left" {
  expect outline(50, [], away: "N2") == " | N1* N3"
  expect outline(50, [], away: "N1 N2") == " | N1* N3"
  expect outline(75, [], away: "N2 N3") == " | N1* N2 N4"
}

test "an aircraft that's done and away stays done, and still counts" {
  expect outline(75, ["N4,2026-12-01,0,clean"], away: "N2 N4") == "N4 | N1* N3"
}

test "once the highest-time aircraft is done, the one with the most hours today can be passed over" {
  expect outline(50, ["N1,2026-12-01,390,clean"], away: "N2") == "N1 | N3"
  expect outline(50, ["N1,2026-12-01,390,clean"], away: "N2 N3 N4") == "N1 | N2"
}

test "in an escalation, an aircraft that's away is still listed, and still overdue" {
  results: [Text] = ["N4,2026-10-01,0,finding", "N1,2026-12-01,0,clean", "N2,2026-10-02,0,clean"]
  made = progress_of(25, results, away: "N1 N2 N3")
  expect made.done == ["N1"]
  expect made.to_inspect.map(visit => "{visit.tail} {visit.due}")
    == ["N3 2026-10-31", "N4 2026-10-31", "N2 2027-01-30"]
}
