import ./helpers { files_of, n1_files, records_of }
import ./records { Outcome }

test "an aircraft that has left keeps its results, and needs no hours" {
  records = records_of(["N1,,", "N2,,2027-01-07"], ["N1,100"], ["N2,2026-05-01,900,finding"])
  expect records.fleet().keys() == ["N1"] and records.inspections.size == 1
}

test "a fleet list that can't be right is refused" {
  expect n1_files(fleet: []).verdict() == "fleet: there are no aircraft in the fleet"
  expect n1_files(fleet: ["N1,,2026-01-01"]).verdict()
    == "fleet: there are no aircraft in the fleet"
  expect n1_files(fleet: ["N1,,", "n1,,"]).verdict() == "fleet: line 3: N1 is listed twice"
  expect n1_files(fleet: ["N1,2026-01-02,2026-01-01"]).verdict()
    == "fleet: line 2: N1 left before it joined"
  expect n1_files(fleet: [each("N1,2027-01-08,", "N1,,2027-01-08")]).verdict()
    == "fleet: line 2: 2027-01-08 is after the planning date, 2027-01-07"
}

test "each aircraft in the fleet needs its hours, once" {
  expect n1_files(hours: []).verdict() == "hours: N1 is in the fleet, but has no hours"
  expect n1_files(hours: ["N1,1", "N1,2"]).verdict() == "hours: line 3: N1 is listed twice"
  expect n1_files(hours: ["N1,1", "N2,2"]).verdict() == "hours: line 3: N2 isn't in the fleet list"
}

test "a result that contradicts the other files or the date is refused" {
  expect n1_files(results: ["N2,2026-01-01,5,finding"]).verdict()
    == "results: line 2: N2 isn't in the fleet list"
  expect n1_files(results: ["N1,2072-01-01,5,clean"]).verdict()
    == "results: line 2: 2072-01-01 is after the planning date, 2027-01-07"
  expect n1_files(results: ["N1,2026-01-01,100.01,clean"]).verdict()
    == "results: line 2: N1 was inspected at 100.01 hours, but has flown only 100.00"
}

test "records that only just keep the rules are accepted" {
  expect n1_files(fleet: ["N1,2027-01-07,"]).verdict() == "accepted"
  expect n1_files(fleet: ["N1,,", "N2,2026-01-01,2026-01-01"]).verdict() == "accepted"
  expect n1_files(hours: ["N1,0"], results: ["N1,2027-01-07,0,clean"]).verdict() == "accepted"
}

test "an aircraft that has left can't have fewer hours than at an inspection either" {
  files = files_of(["N1,,", "N2,,2026-06-01"], ["N1,100", "N2,4"], ["N2,2026-01-01,5,clean"])
  expect files.verdict()
    == "results: line 2: N2 was inspected at 5.00 hours, but has flown only 4.00"
}

// With so few values, results often share an aircraft, a date or their hours.
type Few = Int where 1 <= it <= 3
data Drawn { id: Few, month: Few, hours: Few, result: Outcome, is_lower_case: Bool }
type DrawnRows = List<Drawn> where it.size <= 12

// Compares every pair of rows, and gives each message that the records could be refused with.
fn clashes(rows: [Drawn]) -> List<Text> {
  var messages = List<Text>()
  for i, earlier in rows {
    for j, later in rows {
      if earlier.id == later.id and earlier.month < later.month and later.hours < earlier.hours {
        from = "{earlier.hours}.00 on 2026-0{earlier.month}-01 (line {i + 2})"
        to = "{later.hours}.00 on 2026-0{later.month}-01 (line {j + 2})"
        messages.push("results: N{earlier.id}'s hours go down from {from} to {to}")
      }
    }
  }

  messages
}

test "results are refused just when two of them clash, and those are named" (rows: DrawnRows) {
  lines = rows.map(row => {
    letter = if row.is_lower_case { "n" } else { "N" }
    "{letter}{row.id},2026-0{row.month}-01,{row.hours},{row.result.name}"
  })

  // A long list nearly always has a clash, so each shorter one is tried too.
  for size in 0..=rows.size {
    answer = files_of(
      fleet: ["N1,,", "N2,2026-02-01,", "N3,,2026-02-01"],
      hours: ["N1,3", "N2,3"],
      results: lines[..size],
    ).verdict()

    expected = clashes(rows[..size])
    if expected.is_empty() { expect answer == "accepted" } else { expect expected.has(answer) }
  }
}

// A result's hours are a whole number of days' flying short of 100, give or take a hundredth.
type DaysAgo = Int where 0 <= it <= 2
type Nudge = Int where -1 <= it <= 1
data Flown { id: Few, days_ago: DaysAgo, full_days: Few, nudge: Nudge, result: Outcome }
type FlownRows = List<Flown> where it.size <= 4

fn Flown.date(self) -> Text { "2027-01-0{7 - @days_ago}" }

fn Flown.hours(self) -> Hours { Hours.units(10_000 - @full_days * 2400 + @nudge) }

// Flies around the clock from the start of the result's day to the end of January 7.
fn Flown.is_out_of_reach(self) -> Bool {
  var reached = @hours()
  for _ in 7 - @days_ago..=7 { reached += 24 }
  reached < 100
}

test "hours are refused just when they can't have been flown, and the result is named" (
  rows: FlownRows,
) {
  // N2 has only just joined, and N3 has left. In this order, hours never go down.
  (dates, hours) = (rows.map(row => -row.days_ago).sorted(), rows.sorted_by(row => row.hours()))
  var drawn = List<Flown>()
  for at, row in hours { drawn.push(Flown { ..row, days_ago: -dates[at] }) }
  if each(false, true) { drawn.reverse() }

  var expected: Text = "accepted"
  for at, row in reverse drawn {
    if row.id == 3 or not row.is_out_of_reach() { continue }
    from = "{row.hours()} on {row.date()} (line {at + 2})"
    expected = "results: N{row.id}'s hours go up by more than 24 a day, from {from} to 100.00 now"
  }

  lines = drawn.map(row => "n{row.id},{row.date()},{row.hours()},{row.result.name}")
  files = files_of(
    fleet: ["N1,,", "N2,2027-01-07,", "N3,,2027-01-07"],
    hours: ["N1,100", "N2,100", "N3,100"],
    results: lines,
  )

  expect files.verdict() == expected
}

test "the largest hours and the earliest date don't overflow" {
  expect n1_files(hours: ["N1,92233720368547758.07"], results: ["N1,0000-01-01,0,clean"]).verdict()
    == "results: N1's hours go up by more than 24 a day, from 0.00 on 0000-01-01 (line 2)"
      + " to 92233720368547758.07 now"
}

test "a fault in one row comes before hours that go down on earlier lines" {
  results: [Text] = ["N1,2026-01-01,6,clean", "N1,2026-01-02,5,clean", "N2,2026-01-01,5,clean"]
  expect n1_files(results: results).verdict() == "results: line 4: N2 isn't in the fleet list"
}

test "any other refusal comes before that of hours that can't have been flown" {
  expect n1_files(results: ["N1,2027-01-07,5,clean", "N2,2026-01-01,5,clean"]).verdict()
    == "results: line 3: N2 isn't in the fleet list"

  files = files_of(fleet: ["N1,,", "N2,,"], hours: ["N1,100", "N2,9"], results: [
    "N1,2027-01-07,5,clean", "N2,2026-01-01,6,clean", "N2,2026-01-02,5,clean",
  ])

  expect files.verdict()
    == "results: N2's hours go down from 6.00 on 2026-01-01 (line 3) to 5.00 on 2026-01-02 (line 4)"
}
