// Plans one interval: what's done, what's left, and when that's due. It starts from the checked
// Plan, whose sample gives no credit for what's done, and so has enough aircraft to choose from.
import time { Date }
import ./arrears
import ./interval { Interval }
import ./plan { Percent, Plan }
import ./records { Aircraft, Records, Tail }
import ./standings

// `has_most` is for a highest-time aircraft that has no result in this interval.
pub data Visit { tail: Tail, due: Date, has_most: Bool }

// How many of an interval's fleet were inspected in it, and the size of its normal sample.
pub data Tally { inspected: Size, required: Size }

pub type Progress {
  pub readonly basis: Plan,
  pub readonly interval: Interval,
  pub readonly previous: Tally,
  pub readonly done: List<Tail>,
  pub readonly to_inspect: List<Visit>,
}

pub fn Progress.make(week: Records, percent: Percent, interval: Interval) -> Progress {
  require interval.first <= week.date <= interval.last

  basis = Plan.make(week, percent)
  done = basis.fleet.keys().filter(tail => is_done(basis, interval, tail)).sorted()
  highest = standings.highest_time(week, interval.first)
  owed = if basis.escalation is :open(_, awaiting) {
    arrears.owed_since(week, awaiting, basis.joined_in_escalation)
  } else {
    Map<Tail, Date>()
  }

  visits = choose(basis, interval, done, highest).map(tail => {
    due = if owed.get(tail) is some(since) { interval.deadline_for(since) } else { interval.last }
    Visit { tail, due, has_most: highest.has(tail) and not was_inspected(basis, interval, tail) }
  })

  // The sort is stable, so aircraft that are due together stay in the sample's order.
  to_inspect = visits.sorted_by(visit => visit.due)
  Progress { basis, interval, previous: tally_previous(week, percent, interval), done, to_inspect }
}

fn was_inspected(basis: Plan, interval: Interval, tail: Tail) -> Bool {
  basis.fleet.get(tail)?.last_inspected is some(last) and interval.first <= last
}

// If an open escalation doesn't await an aircraft, its last result is clean and follows the
// finding.
fn is_done(basis: Plan, interval: Interval, tail: Tail) -> Bool {
  was_inspected(basis, interval, tail)
    and not (basis.escalation is :open(_, awaiting) and awaiting.has(tail))
}

// The aircraft that are left to inspect, from the most hours since inspection down.
fn choose(basis: Plan, interval: Interval, done: [Tail], highest: Set<Tail>) -> List<Tail> {
  size = plan.required_size(basis.percent, basis.fleet.size)
  var chosen = List<Tail>()
  for tail in basis.sample {
    if is_done(basis, interval, tail) { continue }
    if basis.escalation is :open(_, _) or highest.has(tail) or done.size + chosen.size < size {
      chosen.push(tail)
    }
  }

  chosen
}

fn tally_previous(week: Records, percent: Percent, interval: Interval) -> Tally {
  results = week.inspections.filter(done => interval.previous_has(done.date))
  inspected = Set.of(results.map(done => done.tail))
  fleet = week.aircraft.values().filter(aircraft => was_in_fleet_before(aircraft, interval.first))
  Tally {
    inspected: fleet.count(aircraft => inspected.has(aircraft.tail)),
    required: plan.required_size(percent, fleet.size),
  }
}

// Whether it was in the fleet on the day before `first`.
fn was_in_fleet_before(aircraft: Aircraft, first: Date) -> Bool {
  not (aircraft.joined is some(joined) and first <= joined)
    and not (aircraft.left is some(left) and left < first)
}
