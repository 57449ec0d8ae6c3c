// Questions the Rust sampler, and checks its answers. Nothing can be proved about the Rust, so the
// claims here say that no Plan can skip the checks.
import time { Date }
import ./absences
import ./escalations
import ./records { Records, Tail }
import ./sampler { Escalation, Sampler, Standing, WrongAnswer }
import ./standings

pub type Percent = Decimal(2) where 0 <= it <= 100

pub type Plan {
  pub readonly date: Date,
  pub readonly percent: Percent,
  pub readonly fleet: Map<Tail, Standing>,
  pub readonly escalation: Escalation,
  pub readonly away: Set<Tail>,
  pub readonly ranked: List<Tail>,  // The sampler's choice, with a spare for each that's away.
  pub readonly sample: List<Tail>,
  pub readonly joined_in_escalation: Set<Tail>,  // This alone is taken on the sampler's word.
}
  // No tail number is in the sample twice, and each is in the fleet.
  claim @sample.all_distinct(tail => tail)
  claim every tail in @sample { @fleet.has(tail) }

  // The same goes for the ranking that it's chosen from, which is no smaller.
  claim @ranked.all_distinct(tail => tail)
  claim every tail in @ranked { @fleet.has(tail) }
  claim every tail in @sample { @ranked.has(tail) }
  claim @ranked.size >= @sample.size
  claim can_fill(@percent, @fleet.size, @away, @ranked)
    or not can_fill(@percent, @fleet.size, @away, @fleet.keys())

  // The sample is at least the required percentage of the fleet.
  claim @sample.size * 10_000 >= @percent.units * @fleet.size

  // An aircraft is only left out if another has more hours since its last inspection.
  claim every tail, standing in @fleet {
    @sample.has(tail) or any _, other in @fleet { other.hours_since > standing.hours_since }
  }

  // While an escalation is open, every aircraft is scheduled.
  claim if @escalation is :open(_, _) {
    every tail, _ in @fleet { @sample.has(tail) }
  }

  // An aircraft that's away is only sampled if one of the rules above calls for it.
  claim every tail in @sample {
    not @away.has(tail)
      or @escalation is :open(_, _)
      or has_most_hours(@fleet, tail)
      or not can_fill(@percent, @fleet.size, @away, @fleet.keys())
  }

// What `Plan.make` has checked against the records, for the code that builds on a Plan.
pub spec fn Plan.agrees_with(self, records: Records) -> Bool {
  (every tail: Tail { @fleet.has(tail) == records.is_in_fleet(tail) })
    and (every tail, standing in @fleet { standings.is_true(records, tail, standing) })
    and escalations.is_true(records, @escalation)
}

// Those of `tails` that aren't away come to the required percentage of the fleet.
pub spec fn can_fill(percent: Percent, fleet_size: Int, away: Set<Tail>, tails: [Tail]) -> Bool {
  tails.count(tail => not away.has(tail)) * 10_000 >= percent.units * fleet_size
}

spec fn has_most_hours(fleet: Map<Tail, Standing>, tail: Tail) -> Bool {
  fleet.get(tail) is some(standing)
    and every _, other in fleet { other.hours_since <= standing.hours_since }
}

// The percentage of the fleet, rounded up.
pub fn required_size(percent: Percent, fleet_size: Size) -> Size {
  claim result * 10_000 >= percent.units * fleet_size
  claim (result - 1) * 10_000 < percent.units * fleet_size
  claim result <= fleet_size

  Size((i128(percent.units) * fleet_size + 9_999) / 10_000)
}

pub fn Plan.make(records: Records, percent: Percent, away: Set<Tail> = Set()) -> Plan {
  claim if succeeds { result.date == records.date and result.percent == percent }
  claim if succeeds { identical(result.away, away) }
  claim if succeeds {
    every tail: Tail { result.fleet.has(tail) == records.is_in_fleet(tail) }
  }

  claim if succeeds {
    every tail, standing in result.fleet { standings.is_true(records, tail, standing) }
  }

  // By the records, whatever the sampler says, an aircraft is only left out if one that has flown
  // longer since its last inspection is in the sample.
  claim if succeeds {
    every tail: Tail {
      if records.is_in_fleet(tail) and not result.sample.has(tail) {
        any chosen in result.sample {
          standings.hours_since(records, chosen) > standings.hours_since(records, tail)
        }
      }
    }
  }

  // No aircraft is spared while a finding is outstanding, whatever the sampler says.
  claim if succeeds {
    escalations.every_finding_is_cleared(records) or every tail: Tail {
      if records.is_in_fleet(tail) { result.sample.has(tail) }
    }
  }

  // Whenever an aircraft joined, its own finding keeps an escalation open until it's found clean.
  claim if succeeds {
    result.escalation is :open(_, _) or every found in records.inspections {
      if found.result == :finding and records.is_in_fleet(found.tail) {
        any inspection in records.inspections {
          inspection.tail == found.tail
            and inspection.result == :clean
            and found.date < inspection.date
        }
      }
    }
  }

  claim if succeeds { escalations.is_true(records, result.escalation) }

  state = Sampler.of(records)
  tails = records.fleet()
  var fleet = Map<Tail, Standing>()
  for tail in tails { fleet[tail] = state.standing(tail) }
  if not standings.are_confirmed(records, fleet) { fail WrongAnswer.wrong_standing }
  prove every tail, standing in fleet {
    standing.hours_since.units == standings.hours_since(records, tail)
  } by {
    standings.counts_hours_since(records, tail, standing)
  }

  size = required_size(percent, fleet.size)
  size_with_spares = min(size + away.size, fleet.size)
  ranked = state.sample(tails, size_with_spares)
  if ranked.size < size_with_spares { fail WrongAnswer.too_small }
  highest = standings.tied_for_most(fleet, standing => standing.hours_since.units)
  if not Set.of(ranked).has_all(highest) { fail WrongAnswer.misses_highest_time }

  escalation = state.escalation()
  escalations.check(records, escalation)
  if escalation is :open(_, _) and not Set.of(ranked).has_all(tails) {
    fail WrongAnswer.misses_escalation
  }

  required = if escalation is :open(_, _) { tails } else { highest }
  sample = absences.choose(ranked, required, away, size)
  prove every tail in highest { sample.has(tail) }
  proof absences.spares_suffice(fleet.keys(), ranked, away, size)
  proof pigeonhole(sample, tail => tail, ranked)
  joined_in_escalation = state.joined_in_escalation()
  Plan {
    date: records.date,
    percent,
    fleet,
    escalation,
    away,
    ranked,
    sample,
    joined_in_escalation,
  }
}
