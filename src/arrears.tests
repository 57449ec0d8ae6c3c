import ./helpers { day, records_of }
import ./plan { Plan }
import ./sampler { Sampling }

// Since when N2 has owed a clean inspection, after findings on N1 on March 1 and December 1.
fn n2_owes_since(joined: Str, results: [Str]) -> Text {
  findings: [Str] = ["N1,2026-03-01,0,finding", "N1,2026-12-01,0,finding"]
  week = records_of(["N1,,", "N2,{joined},"], ["N1,9", "N2,9"], results + findings)
  made = Plan.make(week, 25)
  :open(_, awaiting) = made.escalation else panic("no clean result follows December's finding")
  owed = owed_since(week, awaiting, made.joined_in_escalation)
  "{owed.get("N2") else panic("N2 is awaited")}"
}

test "a second finding doesn't put off an aircraft that never answered the first" {
  expect n2_owes_since("", []) == "2026-03-01"
  expect n2_owes_since("", ["N2,2026-03-01,0,clean"]) == "2026-03-01"
  expect n2_owes_since("", ["N2,2026-03-02,0,finding"]) == "2026-03-01"
  expect n2_owes_since("", ["N2,2026-03-02,0,clean"]) == "2026-12-01"
}

test "a finding from before joining counts from that day, if an escalation was open" {
  results = ["N1,2026-03-09,0,clean"]
  expect n2_owes_since("2026-02-01", results) == "2026-03-01"
  expect n2_owes_since("2026-03-09", results) == "2026-03-09"
  expect n2_owes_since("2026-03-10", results) == "2026-12-01"
  expect n2_owes_since("2026-12-20", results) == "2026-12-20"
}

test "a clean result from before joining, or from that day, answers an earlier finding" {
  clean = each("N2,2026-03-02,0,clean", "N2,2026-04-01,0,clean")
  expect n2_owes_since("2026-04-01", [clean]) == "2026-12-01"
}

test "a sampler that says an aircraft joined outside the open escalation is refused" {
  Sampling.joined_in_escalation.answer_next(Set())
  expect n2_owes_since("2026-12-20", []) fails WrongAnswer.wrong_joining
}
