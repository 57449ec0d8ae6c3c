// Checks what the sampler says of an escalation against the records themselves. The spec functions
// say what's true, and the functions after `check` confirm it quickly.
import time { Date }
import ./history { is_clean_since }
import ./records { Aircraft, Inspection, Records, Tail }
import ./sampler { Escalation, Finding, WrongAnswer }

// The records bear out each thing that the escalation says.
pub spec fn is_true(records: Records, escalation: Escalation) -> Bool {
  match escalation {
    :no_findings => every inspection in records.inspections { inspection.result == :clean }
    :open(finding, awaiting) =>
      is_latest(records, finding) and awaits(records, finding.date, awaiting)
    :closed(finding, day) => is_latest(records, finding)
      and day <= records.date
      and was_inspected_clean(records, finding.date, day)
      and were_reinspected(records, day)
  }
}

// For each finding, there's been a day by which the whole fleet had been inspected clean since.
pub spec fn every_finding_is_cleared(records: Records) -> Bool {
  every found in records.inspections {
    if found.result == :finding {
      any day: Date {
        day <= records.date and was_inspected_clean(records, found.date, day)
      }
    }
  }
}

// No finding is later, and it names each aircraft that had one that day, once, and no other.
spec fn is_latest(records: Records, finding: Finding) -> Bool {
  is_newest = every inspection in records.inspections {
    if inspection.result == :finding { inspection.date <= finding.date }
  }

  names_all = every tail: Tail {
    finding.tails.has(tail) == had_finding(records.inspections, tail, finding.date)
  }

  is_newest and names_all and finding.tails.size > 0 and finding.tails.all_distinct(tail => tail)
}

spec fn had_finding(results: [Inspection], tail: Tail, day: Date) -> Bool {
  any inspection in results {
    inspection.tail == tail and inspection.result == :finding and inspection.date == day
  }
}

// It awaits just the aircraft in the fleet that have had no clean inspection since the day of the
// finding. If there were none, it should have closed.
spec fn awaits(records: Records, found_on: Date, awaiting: Set<Tail>) -> Bool {
  awaiting.size > 0 and every tail: Tail {
    awaiting.has(tail)
      == (records.is_in_fleet(tail) and not is_clean_since(records.inspections, tail, found_on))
  }
}

// The fleet had aircraft on `day`, and each had had a clean inspection on a day after `found_on`.
spec fn was_inspected_clean(records: Records, found_on: Date, day: Date) -> Bool {
  (any _, aircraft in records.aircraft { is_member(aircraft, day) })
    and every tail, aircraft in records.aircraft {
      if is_member(aircraft, day) {
        any inspection in records.inspections {
          inspection.tail == tail
            and inspection.result == :clean
            and found_on < inspection.date <= day
        }
      }
    }
}

spec fn is_member(aircraft: Aircraft, day: Date) -> Bool {
  not (aircraft.joined is some(joined) and day < joined)
    and not (aircraft.left is some(left) and left <= day)
}

// By `day`, each aircraft with a finding had had a later clean inspection, or had left. Unlike the
// rule above, this covers one that had yet to join.
spec fn were_reinspected(records: Records, day: Date) -> Bool {
  every found in records.inspections {
    if found.result == :finding {
      (records.aircraft.get(found.tail)?.left is some(left) and left <= day)
        or any inspection in records.inspections {
          inspection.tail == found.tail
            and inspection.result == :clean
            and found.date < inspection.date <= day
        }
    }
  }
}

pub fn check(records: Records, escalation: Escalation) {
  claim succeeds == is_true(records, escalation)
  claim if succeeds {
    escalation is :open(_, _) or every_finding_is_cleared(records)
  }

  match escalation {
    :no_findings => if records.inspections.any(inspection => inspection.result == :finding) {
      fail WrongAnswer.misses_finding
    }
    :open(finding, awaiting) => {
      if not confirms_finding(records, finding) { fail WrongAnswer.wrong_finding }
      if not confirms_awaiting(records, finding.date, awaiting) { fail WrongAnswer.wrong_awaited }
    }
    :closed(finding, day) => {
      if not confirms_cleared(records, finding.date, day) { fail WrongAnswer.misses_finding }
      if not confirms_finding(records, finding) { fail WrongAnswer.wrong_finding }
    }
  }
}

fn confirms_finding(records: Records, finding: Finding) -> Bool {
  claim result == is_latest(records, finding)

  var found = Set<Tail>()
  for at, inspection in records.inspections {
    invariant every tail: Tail {
      found.has(tail) == had_finding(records.inspections[..at], tail, finding.date)
    }

    if inspection.result == :clean { continue }
    if inspection.date > finding.date { return false }
    if inspection.date == finding.date { found.add(inspection.tail) }
  }

  named = Set.of(finding.tails)
  named == found and named.size == finding.tails.size and not named.is_empty()
}

fn confirms_awaiting(records: Records, found_on: Date, awaiting: Set<Tail>) -> Bool {
  claim result == awaits(records, found_on, awaiting)

  var outstanding = records.fleet()
  for at, inspection in records.inspections {
    invariant every tail: Tail {
      outstanding.has(tail)
        == (records.is_in_fleet(tail)
          and not is_clean_since(records.inspections[..at], tail, found_on))
    }

    if inspection.result == :clean and inspection.date > found_on {
      outstanding.swap_remove(inspection.tail)
    }
  }

  awaiting == outstanding and not awaiting.is_empty()
}

// No finding is later than `found_on`, and none was outstanding on `day`. The sampler names the day
// when the fleet was cleared, so this doesn't have to search for it.
fn confirms_cleared(records: Records, found_on: Date, day: Date) -> Bool {
  claim if result { every_finding_is_cleared(records) }

  day <= records.date
    and records.inspections.all(found => found.result == :clean or found.date <= found_on)
    and confirms_fleet_clean(records, found_on, day)
    and confirms_reinspections(records, day)
}

fn confirms_fleet_clean(records: Records, found_on: Date, day: Date) -> Bool {
  claim result == was_inspected_clean(records, found_on, day)

  var clean = Set<Tail>()
  for at, inspection in records.inspections {
    invariant every tail: Tail {
      clean.has(tail) == any seen in records.inspections[..at] {
        seen.tail == tail and seen.result == :clean and found_on < seen.date <= day
      }
    }

    if inspection.result == :clean and found_on < inspection.date <= day {
      clean.add(inspection.tail)
    }
  }

  number = day.day_number()
  records.aircraft.any((_, aircraft) => history.was_in_fleet(aircraft, number))
    and records.aircraft.all((tail, aircraft) => {
      clean.has(tail) or not history.was_in_fleet(aircraft, number)
    })
}

fn confirms_reinspections(records: Records, day: Date) -> Bool {
  claim result == were_reinspected(records, day)

  last_clean = history.last_clean_dates(records, day)
  records.inspections.all(found => {
    found.result == :clean
      or (records.aircraft.get(found.tail)?.left is some(left) and left <= day)
      or (last_clean.get(found.tail) is some(last) and found.date < last)
  })
}
