// How long each aircraft has flown since its last inspection, by the records themselves.
import time { Date }
import ./records { Hours, Inspection, Records, Tail }
import ./sampler { Standing }

// In hundredths of an hour. An aircraft's hours never go down, so it had the most at its last
// inspection. This doesn't look at dates, unlike the Rust and the check below.
pub spec fn hours_since(records: Records, tail: Tail) -> Int {
  inspected_at = records.inspections
    .filter(inspection => inspection.tail == tail)
    .map(inspection => inspection.hours.units)
  (records.hours.get(tail) else 0).units - (inspected_at.max() else 0)
}

// The standing counts from one of the aircraft's results, and none has a later date or more hours.
pub spec fn is_true(records: Records, tail: Tail, standing: Standing) -> Bool {
  has_source = if standing.last_inspected is none {
    records.hours.get(tail) == standing.hours_since
  } else {
    any inspection in records.inspections {
      inspection.tail == tail and is_measured_from(records, standing, inspection)
    }
  }

  has_source and every inspection in records.inspections {
    if inspection.tail == tail { is_no_later(records, inspection, standing) }
  }
}

spec fn is_measured_from(records: Records, standing: Standing, inspection: Inspection) -> Bool {
  standing.last_inspected == inspection.date
    and records.hours.get(inspection.tail) is some(flown)
    and standing.hours_since.units == flown.units - inspection.hours.units
}

spec fn is_no_later(records: Records, inspection: Inspection, standing: Standing) -> Bool {
  standing.last_inspected is some(last)
    and inspection.date <= last
    and records.hours.get(inspection.tail) is some(flown)
    and standing.hours_since.units <= flown.units - inspection.hours.units
}

pub fn are_confirmed(records: Records, fleet: Map<Tail, Standing>) -> Bool {
  claim result == every tail, standing in fleet { is_true(records, tail, standing) }

  var matched = Set<Tail>()
  for at, inspection in records.inspections {
    invariant every tail, standing in fleet {
      matched.has(tail) == any seen in records.inspections[..at] {
        seen.tail == tail and is_measured_from(records, standing, seen)
      }
    }

    standing = fleet.get(inspection.tail) else continue
    last = standing.last_inspected else return false
    if inspection.date > last { return false }

    // An earlier date can't have more hours, so there's no need to look them up.
    if inspection.date < last { continue }

    flown = records.hours.get(inspection.tail) else return false
    since = flown - inspection.hours
    if since < standing.hours_since { return false }
    if since == standing.hours_since { matched.add(inspection.tail) }
  }

  fleet.all((tail, standing) => {
    if standing.last_inspected is none {
      records.hours.get(tail) == standing.hours_since
    } else {
      matched.has(tail)
    }
  })
}

pub proof fn counts_hours_since(records: Records, tail: Tail, standing: Standing) {
  require is_true(records, tail, standing)
  claim standing.hours_since.units == hours_since(records, tail)
}

// No aircraft in the fleet has more hours now since its last inspection before `first`.
pub spec fn is_highest_time(records: Records, first: Date, tail: Tail) -> Bool {
  records.is_in_fleet(tail) and every other: Tail {
    if records.is_in_fleet(other) {
      hours_since_before(records, first, other) <= hours_since_before(records, first, tail)
    }
  }
}

pub spec fn hours_since_before(records: Records, first: Date, tail: Tail) -> Int {
  (records.hours.get(tail) else 0).units - most_hours_before(records.inspections, first, tail)
}

spec fn most_hours_before(results: [Inspection], first: Date, tail: Tail) -> Int {
  claim result >= 0
  claim every inspection in results {
    if inspection.tail == tail and inspection.date < first { inspection.hours.units <= result }
  }

  claim result == 0 or any inspection in results {
    inspection.tail == tail and inspection.date < first and inspection.hours.units == result
  }

  earlier = results.filter(inspection => inspection.tail == tail and inspection.date < first)
  earlier.map(inspection => inspection.hours.units).max() else 0
}

// Until an aircraft is inspected in the interval, both counts of its hours are the same.
pub proof fn compares_counts(records: Records, first: Date, tail: Tail, standing: Standing) {
  require is_true(records, tail, standing)
  claim standing.hours_since.units <= hours_since_before(records, first, tail)
  claim (standing.last_inspected is some(last) and first <= last)
    or standing.hours_since.units == hours_since_before(records, first, tail)
}

pub fn highest_time(records: Records, first: Date) -> Set<Tail> {
  claim every tail: Tail { result.has(tail) == is_highest_time(records, first, tail) }

  inspected_at = hours_inspected_before(records, first)
  var flown = Map<Tail, Int>()
  for tail in records.fleet() {
    total = records.hours.get(tail) else panic("every aircraft in the fleet has hours")
    flown[tail] = total.units - (inspected_at.get(tail) else 0).units
  }

  prove every tail: Tail { flown.has(tail) == records.is_in_fleet(tail) }
  prove every tail, hours in flown { hours == hours_since_before(records, first, tail) }
  tied_for_most(flown, hours => hours)
}

// The aircraft that have the most hours, or tie for them.
pub fn tied_for_most<T>(fleet: Map<Tail, T>, hours: fn(T) -> Int) -> Set<Tail> {
  claim every tail: Tail {
    result.has(tail)
      == (fleet.get(tail) is some(own) and every _, other in fleet { hours(other) <= hours(own) })
  }

  claim every tail, own in fleet {
    result.has(tail)
      or any other in result { fleet.get(other) is some(most) and hours(most) > hours(own) }
  }

  most = fleet.map((_, own) => hours(own)).max()
  var tied = Set<Tail>()
  for tail, own in fleet {
    if hours(own) == most { tied.add(tail) }
  }

  tied
}

// Each aircraft's hours at its last inspection before `first`, which are the most of any of those.
fn hours_inspected_before(records: Records, first: Date) -> Map<Tail, Hours> {
  claim every tail: Tail {
    (result.get(tail) else 0).units == most_hours_before(records.inspections, first, tail)
  }

  var inspected_at = Map<Tail, Hours>()
  for at, inspection in records.inspections {
    invariant every tail: Tail {
      (inspected_at.get(tail) else 0).units
        == most_hours_before(records.inspections[..at], first, tail)
    }

    if inspection.date >= first { continue }
    edit most = inspected_at.get_or_insert(inspection.tail, 0)
    if inspection.hours > most { most = inspection.hours }
  }

  inspected_at
}
