// Checks against the records themselves that no finding is outstanding. The sampler names the day
// when the fleet was cleared, so this only has to confirm it.
import time { Date }
import ./history
import ./records { Aircraft, Records, Tail }
import ./sampler { Escalation }

// For each finding, there's been a day by which the whole fleet had been inspected clean since.
pub spec fn every_finding_is_cleared(records: Records) -> Bool {
  every found in records.inspections {
    if found.result == :finding {
      any day: Date {
        day <= records.date and was_inspected_clean(records, found.date, day)
      }
    }
  }
}

// The fleet had aircraft on `day`, and each had had a clean inspection on a day after `found_on`.
pub spec fn was_inspected_clean(records: Records, found_on: Date, day: Date) -> Bool {
  (any _, aircraft in records.aircraft { is_member(aircraft, day) })
    and every tail, aircraft in records.aircraft {
      if is_member(aircraft, day) {
        any inspection in records.inspections {
          inspection.tail == tail
            and inspection.result == :clean
            and found_on < inspection.date <= day
        }
      }
    }
}

spec fn is_member(aircraft: Aircraft, day: Date) -> Bool {
  not (aircraft.joined is some(joined) and day < joined)
    and not (aircraft.left is some(left) and left <= day)
}

// By `day`, each aircraft with a finding had had a later clean inspection, or had left. Unlike the
// rule above, this covers one that had yet to join.
pub spec fn were_reinspected(records: Records, day: Date) -> Bool {
  every found in records.inspections {
    if found.result == :finding {
      (records.aircraft.get(found.tail)?.left is some(left) and left <= day)
        or any inspection in records.inspections {
          inspection.tail == found.tail
            and inspection.result == :clean
            and found.date < inspection.date <= day
        }
    }
  }
}

// Returns true if the escalation isn't open, and the records bear that out.
pub fn is_confirmed(records: Records, escalation: Escalation) -> Bool {
  claim if result { every_finding_is_cleared(records) }

  match escalation {
    :no_findings => records.inspections.all(inspection => inspection.result == :clean)
    :open(_, _) => false
    :closed(finding, day) => day <= records.date
      and records.inspections.all(
        inspection => inspection.result == :clean or inspection.date <= finding.date
      )
      and is_fleet_clean(records, finding.date, day)
      and confirms_reinspections(records, day)
  }
}

fn is_fleet_clean(records: Records, found_on: Date, day: Date) -> Bool {
  claim result == was_inspected_clean(records, found_on, day)

  var clean = Set<Tail>()
  for at, inspection in records.inspections {
    invariant every tail: Tail {
      clean.has(tail) == any seen in records.inspections[..at] {
        seen.tail == tail and seen.result == :clean and found_on < seen.date <= day
      }
    }

    if inspection.result == :clean and found_on < inspection.date <= day {
      clean.add(inspection.tail)
    }
  }

  number = day.day_number()
  records.aircraft.any((_, aircraft) => history.was_in_fleet(aircraft, number))
    and records.aircraft.all((tail, aircraft) => {
      clean.has(tail) or not history.was_in_fleet(aircraft, number)
    })
}

fn confirms_reinspections(records: Records, day: Date) -> Bool {
  claim result == were_reinspected(records, day)

  last_clean = history.last_clean_dates(records, day)
  records.inspections.all(found => {
    found.result == :clean
      or (records.aircraft.get(found.tail)?.left is some(left) and left <= day)
      or (last_clean.get(found.tail) is some(last) and found.date < last)
  })
}
