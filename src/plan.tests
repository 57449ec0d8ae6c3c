import ./helpers { day, records_of, tails_of }
import ./records { Hours }
import ./sampler { Finding, Sampling }

expect required_size(25, 8) == 2
expect required_size(25, 9) == 3
expect required_size(7, 100) == 7  // In floating point, this comes to just over 7.
expect required_size(0.01, 1) == 1
expect required_size(100, 9) == 9

fn three_aircraft(results: [Text] = []) -> Records {
  records_of(["N1,,", "N2,,", "N3,,"], ["N1,10", "N2,30", "N3,20"], results)
}

test "the sample grows with the percentage, from the most hours down" {
  expect Plan.make(three_aircraft(), each<Percent>(0, 33.33)).sample == ["N2"]
  expect Plan.make(three_aircraft(), 33.34).sample == ["N2", "N3"]
  expect Plan.make(three_aircraft(), 100).sample == ["N2", "N3", "N1"]
}

test "an aircraft that's away is passed over for the next by hours" {
  expect Plan.make(three_aircraft(), 50, tails_of("N3")).sample == ["N2", "N1"]
  expect Plan.make(three_aircraft(), 50, tails_of("N1")).sample == ["N2", "N3"]
}

test "an aircraft that's away stays in the sample if it has or ties for the most hours" {
  expect Plan.make(three_aircraft(), 25, tails_of("N2")).sample == ["N2"]
  tied = three_aircraft(["N2,2026-03-01,10,clean"])
  expect Plan.make(tied, 25, tails_of(each("N2", "N3", "N2 N3"))).sample == ["N2", "N3"]
}

test "an aircraft that's away stays in the sample if it would be too small without it" {
  expect Plan.make(three_aircraft(), 50, tails_of("N1 N3")).sample == ["N2", "N3"]
}

test "an aircraft that's away stays in the sample during an escalation" {
  records = three_aircraft(["N1,2026-03-01,0,finding"])
  expect Plan.make(records, 25, tails_of("N1 N3")).sample == ["N2", "N3", "N1"]
}

// `answer_next` stands in for a bug in the Rust.
test "a sample that's too small is refused" {
  Sampling.sample.answer_next(["N2"])
  expect Plan.make(three_aircraft(), 50) fails WrongAnswer.too_small
}

test "a sample with no spare for an aircraft that's away is refused" {
  Sampling.sample.answer_next(["N2", "N3"])
  expect Plan.make(three_aircraft(), 50, tails_of("N3")) fails WrongAnswer.too_small
}

test "a sample without the highest-time aircraft is refused" {
  Sampling.sample.answer_next(["N3", "N1"])
  expect Plan.make(three_aircraft(), 50) fails WrongAnswer.misses_highest_time
}

test "a miscount that would leave out the highest-time aircraft is refused" {
  Sampling.standing.answer_next(Standing { last_inspected: none, hours_since: 10 })
  Sampling.standing.answer_next(Standing { last_inspected: none, hours_since: 3 })
  Sampling.standing.answer_next(Standing { last_inspected: none, hours_since: 20 })
  expect Plan.make(three_aircraft(), 25) fails WrongAnswer.wrong_standing
}

test "only the standing from the most hours of the latest date is accepted" {
  records =
    three_aircraft(["N1,2026-02-01,4,clean", "N1,2026-02-01,6,clean", "N1,2026-01-01,2,clean"])
  last_inspected = each<Date?>(none, day("2026-01-01"), day("2026-02-01"), day("2026-02-02"))
  hours_since = each<Hours>(0, 3.99, 4, 4.01, 6, 8, 10)
  Sampling.standing.answer_next(Standing { last_inspected, hours_since })
  if last_inspected == day("2026-02-01") and hours_since == 4 {
    expect Plan.make(records, 25).sample == ["N2"]
  } else {
    expect Plan.make(records, 25) fails WrongAnswer.wrong_standing
  }
}

test "a sample that spares an aircraft during an escalation is refused" {
  Sampling.sample.answer_next(["N2", "N3"])
  expect Plan.make(
    three_aircraft(["N1,2026-03-01,0,finding"]),
    50,
  ) fails WrongAnswer.misses_escalation
}

test "an overlooked finding is refused" {
  Sampling.escalation.answer_next(:no_findings)
  expect Plan.make(three_aircraft(["N1,2026-03-01,0,finding"]), 50) fails WrongAnswer.misses_finding
}

fn cleared_on_march_9() -> Records {
  three_aircraft([
    "N1,2026-02-01,0,finding",
    "N1,2026-03-01,0,finding",
    "N1,2026-03-02,0,clean",
    "N2,2026-03-02,0,clean",
    "N3,2026-03-09,0,clean",
  ])
}

test "sampling resumes once the whole fleet is clean" {
  expect Plan.make(cleared_on_march_9(), 50).sample == ["N2", "N3"]
}

test "an escalation that's closed too early, in the future or for an older finding is refused" {
  (found_on, cleared_on) =
    each(("2026-03-01", "2026-03-08"), ("2026-03-01", "2027-01-08"), ("2026-02-01", "2026-03-09"))

  finding = Finding { date: day(found_on), tails: ["N1"] }
  Sampling.escalation.answer_next(:closed(finding, day(cleared_on)))
  expect Plan.make(cleared_on_march_9(), 50) fails WrongAnswer.misses_finding
}

test "an escalation that's closed before the aircraft with the finding joined is refused" {
  records = records_of(
    ["N1,,", "N2,2026-04-01,"],
    ["N1,10", "N2,5"],
    ["N2,2026-03-01,0,finding", "N1,2026-03-02,0,clean"],
  )

  Sampling.escalation.answer_next(:closed(finding_of("2026-03-01", "N2"), day("2026-03-02")))
  expect Plan.make(records, 50) fails WrongAnswer.misses_finding
}

// N1 and N2 had findings on March 1, and only N3 has been inspected clean on a later day.
const awaiting_two: [Text] = [
  "N3,2026-02-01,0,finding",
  "N1,2026-03-01,0,finding",
  "N1,2026-03-01,0,clean",
  "N2,2026-03-01,0,finding",
  "N3,2026-03-02,0,clean",
]

fn finding_of(date: Str, tails: Str) -> Finding {
  Finding { date: day(date), tails: tails.words().map(tail => Tail(tail)) }
}

test "an open escalation names each finding of the latest day, and awaits who isn't yet clean" {
  expect Plan.make(three_aircraft(awaiting_two), 50).escalation
    == :open(finding_of("2026-03-01", "N1 N2"), Set.of(["N1", "N2"]))
}

fn each_wrong_finding() -> Finding {
  each(
    finding_of("2026-02-01", "N3"),
    finding_of("2026-03-02", "N1 N2"),
    finding_of("2026-03-02", ""),
    finding_of("2026-03-01", "N1"),
    finding_of("2026-03-01", "N1 N2 N3"),
    finding_of("2026-03-01", "N1 N2 N2"),
  )
}

test "an open escalation that names the wrong finding is refused" {
  Sampling.escalation.answer_next(:open(each_wrong_finding(), Set.of(["N1", "N2"])))
  expect Plan.make(three_aircraft(awaiting_two), 50) fails WrongAnswer.wrong_finding
}

test "a closed escalation that names the wrong finding is refused" {
  finding = each(finding_of("2026-03-01", "N2"), finding_of("2026-03-01", ""))
  Sampling.escalation.answer_next(:closed(finding, day("2026-03-09")))
  expect Plan.make(cleared_on_march_9(), 50) fails WrongAnswer.wrong_finding
}

test "an escalation that awaits the wrong aircraft is refused" {
  awaiting = each<List<Tail>>([], ["N2"], ["N1", "N3"], ["N1", "N2", "N3"], ["N1", "N2", "N9"])
  Sampling.escalation.answer_next(:open(finding_of("2026-03-01", "N1 N2"), Set.of(awaiting)))
  expect Plan.make(three_aircraft(awaiting_two), 50) fails WrongAnswer.wrong_awaited
}

test "an escalation that's left open with no aircraft to await is refused" {
  Sampling.escalation.answer_next(:open(finding_of("2026-03-01", "N1"), Set()))
  expect Plan.make(cleared_on_march_9(), 50) fails WrongAnswer.wrong_awaited
}
