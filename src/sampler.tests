// These tests call the real Rust.
import sim
import tasks
import ./helpers { day, records_of }

fn standing_after(results: [Str]) -> Standing {
  Sampler.of(records_of(["N1,,"], ["N1,1000.5"], results)).standing("N1")
}

test "all the hours count for an aircraft that's never been inspected" {
  expect standing_after([]) == Standing { last_inspected: none, hours_since: 1000.5 }
}

test "hours count from the latest inspection, whatever the order of the rows" {
  rows = ["N1,2025-12-31,100,clean", "N1,2026-02-01,900,finding", "N1,2026-02-01,890,clean"]
  expect standing_after(each(rows.map(row => row), rows.reversed()))
    == Standing { last_inspected: day("2026-02-01"), hours_since: 100.5 }
}

fn sample_of(hours: [Str], size: Size, results: [Str] = []) -> List<Text> {
  week = records_of(["N4,,", "N3,,", "N2,,", "N1,,", "N9,,2026-01-01"], hours, results)
  Sampler.of(week).sample(week.fleet(), size)
}

test "the sample goes by hours since inspection, and not by total hours" {
  expect sample_of(["N1,9000", "N2,20", "N3,30", "N4,10"], 2, ["N1,2026-12-01,8999,clean"])
    == ["N3", "N2"]
}

test "every aircraft that ties for the most hours is sampled" {
  expect sample_of(["N1,5", "N2,30", "N3,30", "N4,30"], each(0, 1, 3)) == ["N2", "N3", "N4"]
}

test "a tie further down goes by tail number" {
  expect sample_of(["N1,5", "N2,5", "N3,5", "N4,30"], 2) == ["N4", "N1"]
}

test "an aircraft that has left is never sampled" {
  expect sample_of(["N1,4", "N2,3", "N3,2", "N4,1", "N9,9000"], 4) == ["N1", "N2", "N3", "N4"]
}

test "the guard stops a sample with an aircraft that isn't in the fleet" {
  sim.allow_panics(1)
  week = records_of(["N1,,"], ["N1,5"], [])
  expect tasks.isolated(() => Sampler.of(week).sample(Set.of<Tail>(["N1"]), 1)) == ["N1"]
  expect tasks.isolated(
    () => Sampler.of(week).sample(Set.of<Tail>(["N2"]), 1)
  ) fails tasks.StopReport { .. }
}
