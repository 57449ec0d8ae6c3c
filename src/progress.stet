// Plans one interval: what's done, what remains, and when that's due. It starts from the checked
// Plan, whose ranking gives no credit for what's done, and so has enough aircraft to choose from.
import time { Date }
import ./absences
import ./due_dates
import ./escalations
import ./history
import ./interval { Interval }
import ./plan { Percent, Plan }
import ./records { Inspection, Records, Tail }
import ./sampler { Escalation }
import ./standings

// `has_most` is for a highest-time aircraft that has no result in this interval.
pub data Visit { tail: Tail, due: Date, has_most: Bool }

// How many of an interval's fleet were inspected in it, and the size of its normal sample.
pub data Tally { inspected: Size, required: Size }

pub type Progress {
  pub readonly basis: Plan,
  pub readonly interval: Interval,
  pub readonly previous: Tally,
  pub readonly done: List<Tail>,
  pub readonly to_inspect: List<Visit>,
}
  // No aircraft is in the sample twice, or is both done and to inspect, and each is in the fleet.
  claim @done.all_distinct(tail => tail) and @to_inspect.all_distinct(visit => visit.tail)
  claim every tail in @done { @basis.fleet.has(tail) }
  claim every visit in @to_inspect { @basis.fleet.has(visit.tail) and not @done.has(visit.tail) }

  // The sample is at least the required percentage of the fleet.
  claim (@done.size + @to_inspect.size) * 10_000 >= @basis.percent.units * @basis.fleet.size

spec fn Progress.has(self, tail: Tail) -> Bool {
  @done.has(tail) or any visit in @to_inspect { visit.tail == tail }
}

// It's in the fleet and has a result in this interval. While an escalation is open, that has to be
// on a later day than every finding, which also means that it's clean.
spec fn earns_credit(records: Records, escalation: Escalation, first: Date, tail: Tail) -> Bool {
  records.is_in_fleet(tail) and any inspection in records.inspections {
    inspection.tail == tail
      and first <= inspection.date
      and if escalation is :open(_, _) {
        inspection.result == :clean and every found in records.inspections {
          if found.result == :finding { found.date < inspection.date }
        }
      }
  }
}

// The finding is from before `first`, on an aircraft that had joined before then, and `tail` has
// had no clean result since.
spec fn is_left_unanswered(records: Records, first: Date, tail: Tail, found: Inspection) -> Bool {
  found.result == :finding
    and found.date < first
    and not (records.aircraft.get(found.tail)?.joined is some(joined) and first <= joined)
    and not history.is_clean_since(records.inspections, tail, found.date)
}

// It was already in the fleet at such a finding.
spec fn is_late(records: Records, first: Date, tail: Tail) -> Bool {
  records.is_in_fleet(tail) and any found in records.inspections {
    is_left_unanswered(records, first, tail, found)
      and not (records.aircraft.get(tail)?.joined is some(joined) and found.date < joined)
  }
}

// It has left such a finding unanswered, and had itself joined before `first`.
spec fn can_be_overdue(records: Records, first: Date, tail: Tail) -> Bool {
  not (records.aircraft.get(tail)?.joined is some(joined) and first <= joined)
    and any found in records.inspections { is_left_unanswered(records, first, tail, found) }
}

pub fn Progress.make(
  records: Records,
  percent: Percent,
  interval: Interval,
  away: Set<Tail> = Set(),
) -> Progress {
  require interval.first <= records.date <= interval.last
  claim if succeeds {
    result.interval == interval and Plan.make(records, percent, away) returned result.basis
  }

  claim if succeeds {
    every tail: Tail {
      result.done.has(tail) == earns_credit(records, result.basis.escalation, interval.first, tail)
    }
  }

  claim if succeeds {
    every tail: Tail {
      if standings.is_highest_time(records, interval.first, tail) { result.has(tail) }
    }
  }

  claim if succeeds and result.basis.escalation is :open(_, _) {
    every tail: Tail { result.has(tail) == records.is_in_fleet(tail) }
  }

  // Whatever the sampler says, an escalation can't overrun its interval without a word.
  claim if succeeds {
    every tail: Tail {
      if is_late(records, interval.first, tail) {
        any visit in result.to_inspect { visit.tail == tail and visit.due < records.date }
      }
    }
  }

  // No aircraft is overdue for what the airline couldn't have acted on before this interval.
  claim if succeeds {
    every visit in result.to_inspect {
      if visit.due < records.date { can_be_overdue(records, interval.first, visit.tail) }
    }
  }

  // An aircraft that's away is only listed if the sampling rules call for it.
  claim if succeeds {
    every visit in result.to_inspect {
      not away.has(visit.tail)
        or result.basis.escalation is :open(_, _)
        or standings.is_highest_time(records, interval.first, visit.tail)
        or not plan.can_fill(percent, result.basis.fleet.size, away, result.basis.fleet.keys())
    }
  }

  basis = Plan.make(records, percent, away)
  done = list_done(basis, interval)
  highest = standings.highest_time(records, interval.first)
  owed = if basis.escalation is :open(_, awaiting) {
    due_dates.owed_since(records, awaiting, basis.joined_in_escalation)
  } else {
    Map<Tail, Date>()
  }

  prove every tail, since in owed {
    if since < interval.first { can_be_overdue(records, interval.first, tail) }
  } by {
    arrears_are_old(records, basis.joined_in_escalation, interval.first, tail, since)
  }

  chosen = choose(basis, interval, done, highest)
  to_inspect = visits_by_due_date(basis, interval, chosen, highest, owed)
  prove every tail: Tail {
    done.has(tail) == earns_credit(records, basis.escalation, interval.first, tail)
  } by {
    credit_is_earned(records, basis, interval, tail)
  }

  prove every tail in highest { done.has(tail) or chosen.has(tail) } by {
    highest_time_is_sampled(records, basis, interval, tail)
  }

  prove every tail: Tail {
    if is_late(records, interval.first, tail) {
      chosen.has(tail) and owed.get(tail) is some(since) and since < interval.first
    }
  } by {
    late_is_awaited(records, basis, interval.first, tail)
  }

  prove if basis.escalation is :open(_, _) {
    every tail: Tail {
      records.is_in_fleet(tail) == (done.has(tail) or chosen.has(tail))
    }
  }

  Progress {
    basis,
    interval,
    previous: tally_previous(records, percent, interval),
    done,
    to_inspect,
  }
}

fn was_inspected(basis: Plan, interval: Interval, tail: Tail) -> Bool {
  basis.fleet.get(tail)?.last_inspected is some(last) and interval.first <= last
}

// If an open escalation doesn't await an aircraft, its last result is clean and follows the
// finding.
fn is_done(basis: Plan, interval: Interval, tail: Tail) -> Bool {
  was_inspected(basis, interval, tail)
    and not (basis.escalation is :open(_, awaiting) and awaiting.has(tail))
}

fn list_done(basis: Plan, interval: Interval) -> List<Tail> {
  claim result.all_distinct(tail => tail)
  claim every tail: Tail { result.has(tail) == is_done(basis, interval, tail) }

  basis.fleet.keys().filter(tail => is_done(basis, interval, tail)).sorted()
}

// The aircraft that remain to inspect, from the most hours since inspection down.
fn choose(basis: Plan, interval: Interval, done: [Tail], highest: Set<Tail>) -> List<Tail> {
  proved require every tail in basis.ranked { done.has(tail) == is_done(basis, interval, tail) }
  claim result.all_distinct(tail => tail)
  claim every tail in result { basis.ranked.has(tail) and not done.has(tail) }
  claim every tail in basis.sample {
    if basis.escalation is :open(_, _) or highest.has(tail) { done.has(tail) or result.has(tail) }
  }

  claim (done.size + result.size) * 10_000 >= basis.percent.units * basis.fleet.size

  claim every tail in result {
    not basis.away.has(tail)
      or basis.escalation is :open(_, _)
      or highest.has(tail)
      or not plan.can_fill(basis.percent, basis.fleet.size, basis.away, basis.ranked)
  }

  size = plan.required_size(basis.percent, basis.fleet.size)
  remaining = basis.ranked.filter(tail => not is_done(basis, interval, tail))
  required = if basis.escalation is :open(_, _) { Set.of(remaining) } else { highest }
  proof pigeonhole(basis.ranked.filter(tail => done.has(tail)), tail => tail, done)
  proof pigeonhole(
    basis.ranked.filter(tail => not basis.away.has(tail)),
    tail => tail,
    remaining.filter(tail => not basis.away.has(tail)) + done,
  )
  absences.choose(remaining, required, basis.away, size - done.size)
}

fn visits_by_due_date(
  basis: Plan,
  interval: Interval,
  chosen: [Tail],
  highest: Set<Tail>,
  owed: Map<Tail, Date>,
) -> List<Visit> {
  claim result.size == chosen.size
  claim if chosen.all_distinct(tail => tail) { result.all_distinct(visit => visit.tail) }
  claim every visit in result { chosen.has(visit.tail) }
  claim every visit in result {
    visit.due == interval.last or (owed.get(visit.tail) is some(since) and since < interval.first)
  }

  claim every tail in chosen {
    any visit in result {
      visit.tail == tail
        and (visit.due < interval.first)
          == (owed.get(tail) is some(since) and since < interval.first)
    }
  }

  visits = chosen.map(tail => {
    due = if owed.get(tail) is some(since) { interval.deadline_for(since) } else { interval.last }
    Visit { tail, due, has_most: highest.has(tail) and not was_inspected(basis, interval, tail) }
  })

  // The sort is stable, so aircraft that are due together stay in the sample's order.
  visits.sorted_by(visit => visit.due)
}

fn tally_previous(records: Records, percent: Percent, interval: Interval) -> Tally {
  results = records.inspections.filter(inspection => interval.previous_has(inspection.date))
  inspected = Set.of(results.map(inspection => inspection.tail))
  last_day = interval.first.day_number() - 1
  fleet = records.aircraft.values().filter(aircraft => history.was_in_fleet(aircraft, last_day))
  Tally {
    inspected: fleet.count(aircraft => inspected.has(aircraft.tail)),
    required: plan.required_size(percent, fleet.size),
  }
}

// What the lemmas below need to know of a checked Plan.
spec fn is_plan_of(records: Records, basis: Plan) -> Bool {
  (every tail: Tail { basis.fleet.has(tail) == records.is_in_fleet(tail) })
    and (every tail, standing in basis.fleet { standings.is_true(records, tail, standing) })
    and escalations.is_true(records, basis.escalation)
}

proof fn credit_is_earned(records: Records, basis: Plan, interval: Interval, tail: Tail) {
  require is_plan_of(records, basis)
  claim is_done(basis, interval, tail)
    == earns_credit(records, basis.escalation, interval.first, tail)
}

// Until it's inspected in the interval, a highest-time aircraft also has the most hours today.
proof fn highest_time_is_sampled(records: Records, basis: Plan, interval: Interval, tail: Tail) {
  require is_plan_of(records, basis), standings.is_highest_time(records, interval.first, tail)
  claim is_done(basis, interval, tail) or basis.sample.has(tail)

  prove every each, standing in basis.fleet {
    standing.hours_since.units <= standings.hours_since_before(records, interval.first, each)
      and (was_inspected(basis, interval, each)
        or standing.hours_since.units
          == standings.hours_since_before(records, interval.first, each))
  } by {
    standings.compares_counts(records, interval.first, each, standing)
  }
}

proof fn late_is_awaited(records: Records, basis: Plan, first: Date, tail: Tail) {
  require is_plan_of(records, basis)
  claim if is_late(records, first, tail) {
    basis.escalation is :open(_, awaiting) and awaiting.has(tail)
  }
}

proof fn arrears_are_old(
  records: Records,
  joined_in_escalation: Set<Tail>,
  first: Date,
  tail: Tail,
  since: Date,
) {
  require due_dates.is_owed_since(records, joined_in_escalation, tail, since)
  claim if since < first { can_be_overdue(records, first, tail) }
}
