import ./helpers { day, records_of }
import ./plan { Plan }
import ./sampler { Sampling }

// Since when N2 has owed a clean inspection, after findings on N1 on March 1 and December 1.
fn n2_owes_since(joined: Str, results: [Text]) -> Text {
  findings: [Text] = ["N1,2026-03-01,0,finding", "N1,2026-12-01,0,finding"]
  week = records_of(["N1,,", "N2,{joined},"], ["N1,9", "N2,9"], results + findings)
  made = Plan.make(week, 25)
  :open(_, awaiting) = made.escalation else panic("no clean result follows December's finding")
  owed = owed_since(week, awaiting, made.joined_in_escalation)
  "{owed.get("N2") else panic("N2 is awaited")}"
}

test "a second finding doesn't put off an aircraft that never answered the first" {
  expect n2_owes_since("", []) == "2026-03-01"
  expect n2_owes_since("", ["N2,2026-03-01,0,clean"]) == "2026-03-01"
  expect n2_owes_since("", ["N2,2026-03-02,0,finding"]) == "2026-03-01"
  expect n2_owes_since("", ["N2,2026-03-02,0,clean"]) == "2026-12-01"
}

test "a finding from before joining counts from that day, if an escalation was open" {
  results: [Text] = ["N1,2026-03-09,0,clean"]
  expect n2_owes_since("2026-02-01", results) == "2026-03-01"
  expect n2_owes_since("2026-03-09", results) == "2026-03-09"
  expect n2_owes_since("2026-03-10", results) == "2026-12-01"
  expect n2_owes_since("2026-12-20", results) == "2026-12-20"
}

test "a clean result from before joining, or from that day, answers an earlier finding" {
  clean = each("N2,2026-03-02,0,clean", "N2,2026-04-01,0,clean")
  expect n2_owes_since("2026-04-01", [clean]) == "2026-12-01"
}

test "a sampler that says an aircraft joined outside the open escalation is refused" {
  Sampling.joined_in_escalation.answer_next(Set())
  expect n2_owes_since("2026-12-20", []) fails WrongAnswer.wrong_joining
}

// Since when N2 has owed a clean inspection, if N3 joined on September 1 with a finding of March 1.
fn owes_after_purchase(joined: Str, results: [Text]) -> Text {
  fleet = ["N1,,", "N2,{joined},", "N3,2026-09-01,"]
  history = ["N3,2026-03-01,0,finding", "N3,2026-03-02,0,clean"] + results
  week = records_of(fleet, ["N1,9", "N2,9", "N3,9"], history)
  made = Plan.make(week, 25)
  :open(_, awaiting) = made.escalation else panic("N2 hasn't answered the latest finding")
  "{owed_since(week, awaiting, made.joined_in_escalation).get("N2") else panic("N2 is awaited")}"
}

test "a finding counts from the later of the two aircraft's joining days" {
  expect owes_after_purchase(each("", "2026-02-01", "2026-08-31"), []) == "2026-09-01"
  expect owes_after_purchase("2026-09-02", []) == "2026-09-02"
}

test "a clean result from before the purchase answers the finding that came with it" {
  expect owes_after_purchase("", ["N2,2026-03-02,0,clean", "N1,2026-12-01,0,finding"])
    == "2026-12-01"
}

test "a finding on the fleet's own aircraft still counts from its day, after a purchase" {
  expect owes_after_purchase("", ["N1,2026-02-01,0,finding"]) == "2026-02-01"
  expect owes_after_purchase("", ["N1,2026-04-01,0,finding"]) == "2026-04-01"
}

// README.md gives this as a limit.
test "a cleared finding counts against one that joined while a later purchase's finding was open" {
  cleared: [Text] = ["N1,2025-01-01,0,finding", "N1,2025-01-02,0,clean"]
  expect owes_after_purchase("2026-06-01", cleared) == "2026-06-01"
}
