// These tests call the real Rust.
import runtime
import sim
import tasks
import ./helpers { day, records_of }

fn standing_after(results: [Text]) -> Standing {
  Sampler.of(records_of(["N1,,"], ["N1,1000.5"], results)).standing("N1")
}

test "all the hours count for an aircraft that's never been inspected" {
  expect standing_after([]) == Standing { last_inspected: none, hours_since: 1000.5 }
}

test "hours count from the latest inspection, whatever the order of the rows" {
  rows: [Text] = ["N1,2025-12-31,100,clean", "N1,2026-02-01,900,finding", "N1,2026-02-01,890,clean"]
  expect standing_after(each(rows.map(row => row), rows.reversed()))
    == Standing { last_inspected: day("2026-02-01"), hours_since: 100.5 }
}

fn sample_of(hours: [Text], size: Size, results: [Text] = []) -> List<Text> {
  records = records_of(["N4,,", "N3,,", "N2,,", "N1,,", "N9,,2026-01-01"], hours, results)
  Sampler.of(records).sample(records.fleet(), size)
}

test "the sample goes by hours since inspection, and not by total hours" {
  expect sample_of(["N1,9000", "N2,20", "N3,30", "N4,10"], 2, ["N1,2026-12-01,8999,clean"])
    == ["N3", "N2"]
}

test "every aircraft that ties for the most hours is sampled" {
  expect sample_of(["N1,5", "N2,30", "N3,30", "N4,30"], each(0, 1, 3)) == ["N2", "N3", "N4"]
}

test "a tie further down goes by tail number" {
  expect sample_of(["N1,5", "N2,5", "N3,5", "N4,30"], 2) == ["N4", "N1"]
}

test "an aircraft that has left is never sampled" {
  expect sample_of(["N1,4", "N2,3", "N3,2", "N4,1", "N9,9000"], 4) == ["N1", "N2", "N3", "N4"]
}

test "the guard stops a sample with an aircraft that isn't in the fleet" {
  sim.allow_panics(1)
  records = records_of(["N1,,"], ["N1,5"], [])
  expect tasks.isolated(() => Sampler.of(records).sample(Set.of<Tail>(["N1"]), 1)) == ["N1"]
  expect tasks.isolated(
    () => Sampler.of(records).sample(Set.of<Tail>(["N2"]), 1)
  ) fails tasks.StopReport { .. }
}

// The real Rust can't repeat a tail number, so this stands in for a bug in it.
fn guarded_sample(answer: List<Tail>) -> List<Tail> {
  records = records_of(["N1,,", "N2,,"], ["N1,5", "N2,3"], [])
  Sampling.sample.answer_next(answer)
  tasks.isolated(() => Sampler.of(records).sample(records.fleet(), 2))
}

test "the guard stops a sample that has a tail number twice" {
  sim.allow_panics(1)
  expect guarded_sample(["N1", "N2"]) == ["N1", "N2"]
  repeated = each<List<Tail>>(["N1", "N1"], ["N1", "N2", "N1"])
  expect guarded_sample(repeated) fails tasks.StopReport { .. }
  expect runtime.last_stop()?.file == "src/sampler.stet"
}

test "a finding puts the whole fleet in the sample, even an aircraft that's since been clean" {
  results: [Text] = ["N1,2026-03-01,4,finding", "N2,2026-03-02,3,clean"]
  expect sample_of(["N1,4", "N2,3", "N3,2", "N4,1"], 1, results) == ["N3", "N4", "N1", "N2"]
}

// Describes the escalation after a finding on N1 on 2026-03-01, and then these results.
fn escalation_after(results: [Text], others: [Text] = ["N2,,"]) -> Text {
  fleet = ["N1,,"] + others
  hours = fleet.map(row => "{row.cut(',').0},100")
  records = records_of(fleet, hours, ["N1,2026-03-01,50,finding"] + results)
  match Sampler.of(records).escalation() {
    :no_findings => "no findings"
    :open(finding, awaiting) => "{finding.date}: awaiting {awaiting.keys().join(" ")}"
    :closed(finding, cleared_on) => "{finding.date}: cleared on {cleared_on}"
  }
}

test "an escalation closes when the last aircraft is inspected clean" {
  expect escalation_after([]) == "2026-03-01: awaiting N1 N2"
  expect escalation_after(["N2,2026-03-02,60,clean"]) == "2026-03-01: awaiting N1"
  expect escalation_after(["N1,2026-03-09,60,clean", "N2,2026-03-02,60,clean"])
    == "2026-03-01: cleared on 2026-03-09"
}

test "a clean inspection before a finding, or on its day, doesn't count" {
  expect escalation_after(["N1,2026-03-01,60,clean", "N2,2026-02-28,60,clean"])
    == "2026-03-01: awaiting N1 N2"
}

test "a second finding starts the escalation over" {
  results: [Text] = ["N1,2026-03-02,60,clean", "N2,2026-03-03,60,finding", "N2,2026-03-04,60,clean"]
  expect escalation_after(results) == "2026-03-03: awaiting N1"
}

test "an aircraft that joins is waited for, but doesn't reopen an escalation" {
  results: [Text] = ["N1,2026-03-09,60,clean"]
  expect escalation_after(results, ["N2,2026-03-09,"]) == "2026-03-01: awaiting N2"
  expect escalation_after(results, ["N2,2026-03-10,"]) == "2026-03-01: cleared on 2026-03-09"
}

test "an aircraft that joins with an earlier finding is waited for until it's clean or has left" {
  results: [Text] = ["N2,2025-01-01,10,finding", "N2,2025-01-01,10,clean", "N1,2026-03-09,60,clean"]
  joins: [Text] = ["N2,2026-04-01,"]
  expect escalation_after(results, joins) == "2026-03-01: awaiting N2"
  expect escalation_after(results + ["N2,2025-01-02,10,clean"], joins)
    == "2026-03-01: cleared on 2026-03-09"
  expect escalation_after(results + ["N2,2026-03-20,10,clean"], joins)
    == "2026-03-01: cleared on 2026-03-20"
  expect escalation_after(results, ["N2,2026-04-01,2026-05-01"])
    == "2026-03-01: cleared on 2026-05-01"
}

test "an aircraft that leaves is no longer waited for" {
  expect escalation_after(["N1,2026-03-09,60,clean"], ["N2,,2026-04-01"])
    == "2026-03-01: cleared on 2026-04-01"
}

test "a finding outlasts its aircraft, even if the fleet is empty for a while" {
  records = records_of(["N1,,2026-03-02", "N2,2026-04-01,"], ["N2,5"], ["N1,2026-03-01,50,finding"])
  expect Sampler.of(records).escalation()
    == :open(Finding { date: day("2026-03-01"), tails: ["N1"] }, Set.of(["N2"]))
}

// Whether N2 joined in an escalation, after a finding on N1 on 2026-03-01 and these results.
fn joins_in_escalation(joined: Str, results: [Text], others: [Text] = []) -> Bool {
  fleet = ["N1,,", "N2,{joined},"] + others
  hours = fleet.map(row => "{row.cut(',').0},100")
  records = records_of(fleet, hours, ["N1,2026-03-01,50,finding"] + results)
  Sampler.of(records).joined_in_escalation().has("N2")
}

test "an aircraft joins in an escalation if one is open at the end of that day" {
  results: [Text] = ["N1,2026-03-09,60,clean", "N1,2026-06-01,70,finding"]
  expect joins_in_escalation(each("2026-03-01", "2026-03-09", "2026-06-01", "2026-07-01"), results)
  expect not joins_in_escalation(each("", "2026-02-28", "2026-03-10", "2026-05-31"), results)
  expect not joins_in_escalation("2026-03-09", results + ["N2,2026-03-09,5,clean"])
}

test "the escalation that an aircraft joins in can be held open by one that has yet to join" {
  results: [Text] = ["N1,2026-03-09,60,clean", "N3,2026-02-01,5,finding"]
  expect joins_in_escalation("2026-04-01", results, ["N3,2026-05-01,"])
  expect not joins_in_escalation("2026-04-01", results + ["N3,2026-02-02,5,clean"], [
    "N3,2026-05-01,",
  ])
}
