// How long each aircraft has flown since its last inspection, by the records themselves.
import time { Date }
import ./records { Hours, Inspection, Records, Tail }
import ./sampler { Standing }

// In hundredths of an hour. An aircraft's hours never go down, so it had the most at its last
// inspection. This doesn't look at dates, unlike the Rust and the check below.
pub spec fn hours_since(week: Records, tail: Tail) -> Int {
  inspected_at = week.inspections.filter(done => done.tail == tail).map(done => done.hours.units)
  (week.hours.get(tail) else 0).units - (inspected_at.max() else 0)
}

// The standing counts from one of the aircraft's results, and none has a later date or more hours.
pub spec fn is_true(week: Records, tail: Tail, standing: Standing) -> Bool {
  has_source = if standing.last_inspected is none {
    week.hours.get(tail) == standing.hours_since
  } else {
    any done in week.inspections { done.tail == tail and counts_from(week, standing, done) }
  }

  has_source and every done in week.inspections {
    if done.tail == tail { is_no_later(week, done, standing) }
  }
}

spec fn counts_from(week: Records, standing: Standing, done: Inspection) -> Bool {
  standing.last_inspected == done.date
    and week.hours.get(done.tail) is some(flown)
    and standing.hours_since.units == flown.units - done.hours.units
}

spec fn is_no_later(week: Records, done: Inspection, standing: Standing) -> Bool {
  standing.last_inspected is some(last)
    and done.date <= last
    and week.hours.get(done.tail) is some(flown)
    and standing.hours_since.units <= flown.units - done.hours.units
}

pub fn are_confirmed(week: Records, fleet: Map<Tail, Standing>) -> Bool {
  claim result == every tail, standing in fleet { is_true(week, tail, standing) }

  var matched = Set<Tail>()
  for at, done in week.inspections {
    invariant every tail, standing in fleet {
      matched.has(tail) == any seen in week.inspections[..at] {
        seen.tail == tail and counts_from(week, standing, seen)
      }
    }

    standing = fleet.get(done.tail) else continue
    last = standing.last_inspected else return false
    if done.date > last { return false }

    // An earlier date can't have more hours, so there's no need to look them up.
    if done.date < last { continue }

    flown = week.hours.get(done.tail) else return false
    since = flown - done.hours
    if since < standing.hours_since { return false }
    if since == standing.hours_since { matched.add(done.tail) }
  }

  fleet.all((tail, standing) => {
    if standing.last_inspected is none {
      week.hours.get(tail) == standing.hours_since
    } else {
      matched.has(tail)
    }
  })
}

pub proof fn counts_hours_since(week: Records, tail: Tail, standing: Standing) {
  require is_true(week, tail, standing)
  claim standing.hours_since.units == hours_since(week, tail)
}

// The aircraft in the fleet with the most hours now since their last inspection before `first`.
pub fn highest_time(week: Records, first: Date) -> Set<Tail> {
  inspected_at = hours_inspected_before(week, first)
  fleet = week.fleet().keys()
  most = fleet.map(tail => flown_since(week, inspected_at, tail)).max()
  Set.of(fleet.filter(tail => flown_since(week, inspected_at, tail) == most))
}

// Each aircraft's hours at its last inspection before `first`, which are the most of any of those.
fn hours_inspected_before(week: Records, first: Date) -> Map<Tail, Hours> {
  var inspected_at = Map<Tail, Hours>()
  for done in week.inspections {
    if done.date >= first { continue }
    edit most = inspected_at.get_or_insert(done.tail, 0)
    if done.hours > most { most = done.hours }
  }

  inspected_at
}

fn flown_since(week: Records, inspected_at: Map<Tail, Hours>, tail: Tail) -> Int {
  flown = week.hours.get(tail) else panic("every aircraft in the fleet has hours")
  flown.units - (inspected_at.get(tail) else 0).units
}
