import ./helpers { day, records_of }
import ./sampler { Sampling }

// Since when N2, which an escalation awaits, has owed a clean inspection.
fn n2_owes_since(records: Records) -> Text {
  made = Plan.make(records, 25)
  :open(_, awaiting) = made.escalation else panic("N2 hasn't answered the latest finding")
  "{owed_since(records, awaiting, made.joined_in_escalation).get("N2") else panic("N2 is awaited")}"
}

// N1 had findings on March 1 and December 1.
fn after_two_findings(n2_joined: Str, results: [Text]) -> Records {
  findings: [Text] = ["N1,2026-03-01,0,finding", "N1,2026-12-01,0,finding"]
  records_of(["N1,,", "N2,{n2_joined},"], ["N1,9", "N2,9"], results + findings)
}

test "a second finding doesn't put off an aircraft that never answered the first" {
  expect n2_owes_since(after_two_findings("", [])) == "2026-03-01"
  expect n2_owes_since(after_two_findings("", ["N2,2026-03-01,0,clean"])) == "2026-03-01"
  expect n2_owes_since(after_two_findings("", ["N2,2026-03-02,0,finding"])) == "2026-03-01"
  expect n2_owes_since(after_two_findings("", ["N2,2026-03-02,0,clean"])) == "2026-12-01"
}

test "a finding from before joining counts from that day, if an escalation was open" {
  results: [Text] = ["N1,2026-03-09,0,clean"]
  expect n2_owes_since(after_two_findings("2026-02-01", results)) == "2026-03-01"
  expect n2_owes_since(after_two_findings("2026-03-09", results)) == "2026-03-09"
  expect n2_owes_since(after_two_findings("2026-03-10", results)) == "2026-12-01"
  expect n2_owes_since(after_two_findings("2026-12-20", results)) == "2026-12-20"
}

test "a clean result from before joining, or from that day, answers an earlier finding" {
  clean = each("N2,2026-03-02,0,clean", "N2,2026-04-01,0,clean")
  expect n2_owes_since(after_two_findings("2026-04-01", [clean])) == "2026-12-01"
}

test "a sampler that says an aircraft joined outside the open escalation is refused" {
  Sampling.joined_in_escalation.answer_next(Set())
  expect n2_owes_since(after_two_findings("2026-12-20", [])) fails WrongAnswer.wrong_joining
}

// N3 joined on September 1, with a finding of March 1.
fn after_purchase(n2_joined: Str, results: [Text]) -> Records {
  history = ["N3,2026-03-01,0,finding", "N3,2026-03-02,0,clean"] + results
  records_of(["N1,,", "N2,{n2_joined},", "N3,2026-09-01,"], ["N1,9", "N2,9", "N3,9"], history)
}

test "a finding counts from the later of the two aircraft's joining days" {
  expect n2_owes_since(after_purchase(each("", "2026-02-01", "2026-08-31"), [])) == "2026-09-01"
  expect n2_owes_since(after_purchase("2026-09-02", [])) == "2026-09-02"
}

test "a clean result from before the purchase answers the finding that came with it" {
  expect n2_owes_since(after_purchase("", ["N2,2026-03-02,0,clean", "N1,2026-12-01,0,finding"]))
    == "2026-12-01"
}

test "a finding on the fleet's own aircraft still counts from its day, after a purchase" {
  expect n2_owes_since(after_purchase("", ["N1,2026-02-01,0,finding"])) == "2026-02-01"
  expect n2_owes_since(after_purchase("", ["N1,2026-04-01,0,finding"])) == "2026-04-01"
}

// README.md gives this as a limit.
test "a cleared finding counts against one that joined while a later purchase's finding was open" {
  cleared: [Text] = ["N1,2025-01-01,0,finding", "N1,2025-01-02,0,clean"]
  expect n2_owes_since(after_purchase("2026-06-01", cleared)) == "2026-06-01"
}
