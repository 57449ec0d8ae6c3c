// The sampling state, which lives in Rust. sampler.rs answers the port.
import time { Date }
import ./records { Aircraft, Hours, Inspection, Records, Tail }

// Where an aircraft stands. If it's never been inspected, all of its hours count.
pub data Standing { last_inspected: Date?, hours_since: Hours }

// The day of the latest finding, and the aircraft that had one that day.
pub data Finding { date: Date, tails: List<Tail> }

pub type Escalation =
  | no_findings
  | open(finding: Finding, awaiting: Set<Tail>)  // These have had no clean inspection since.
  | closed(finding: Finding, cleared_on: Date)

// The rule that one of the sampler's answers broke.
pub table WrongAnswer | message: Str {
  wrong_standing      | "its last inspections, or the hours since, don't match the records"
  too_small           | "its sample is smaller than the required size"
  misses_highest_time | "its sample leaves out an aircraft with the most hours"
  misses_escalation   | "its sample leaves out an aircraft during an escalation"
  misses_finding      | "it reports no open escalation, but the records don't bear that out"
  wrong_finding       | "the finding that it names isn't the latest one on record"
  wrong_awaited       | "the aircraft that it awaits don't match the records"
  wrong_joining       | "it says that an aircraft joined outside the escalation that's still open"
}

// A handle to the state. It's loaded once, and then answers all of a planning run's questions.
pub foreign type Sampler

pub port Sampling {
  // The Rust looks up the hours of each aircraft in the fleet, and subtracts an inspection's.
  Sampler.load(aircraft: [Aircraft], hours: Map<Tail, Hours>, inspections: [Inspection]) -> Sampler
    proved require every listed in aircraft {
      if listed.left is none { hours.has(listed.tail) }
    }
    proved require every inspection in inspections {
      if hours.get(inspection.tail) is some(flown) { inspection.hours <= flown }
    }

  // The aircraft has to be in the fleet.
  Sampler.standing(self, tail: Str) readonly -> Standing

  Sampler.escalation(self) readonly -> Escalation

  // The aircraft that joined on a day at whose end an escalation was open.
  Sampler.joined_in_escalation(self) readonly -> Set<Tail>

  // Chooses at least `size` aircraft, or all of them while an escalation is open, and lists them
  // from the most hours since inspection down.
  // A sample that repeats a tail number, or has one that isn't in `fleet`, stops the program.
  Sampler.sample(self, fleet: Set<Tail>, size: Size) readonly -> List<Tail>
    guarded claim Set.of(result).size == result.size
    guarded claim result.all(tail => fleet.has(tail))
}

pub fn Sampler.of(records: Records) -> Sampler {
  Sampler.load(records.aircraft.values(), records.hours, records.inspections)
}
