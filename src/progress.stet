// Plans one interval: what's done, what remains, and when that's due. It starts from the checked
// Plan, whose ranking gives no credit for what's done, and so has enough aircraft to choose from.
import time { Date }
import ./absences
import ./due_dates { DueDates, may_be_overdue, must_be_overdue }
import ./history
import ./interval { Interval }
import ./plan { Percent, Plan }
import ./records { Records, Tail }
import ./sampler { Escalation }
import ./standings

// `has_most` is for a highest-time aircraft that has no result in this interval.
pub data Visit { tail: Tail, due: Date, has_most: Bool }

// How many of an interval's fleet were inspected in it, and the size of its normal sample.
pub data Tally { inspected: Size, required: Size }

pub type Progress {
  pub readonly basis: Plan,
  pub readonly interval: Interval,
  pub readonly previous: Tally,
  pub readonly done: List<Tail>,
  pub readonly to_inspect: List<Visit>,
}
  // No aircraft is in the sample twice, or is both done and to inspect, and each is in the fleet.
  claim @done.all_distinct(tail => tail) and @to_inspect.all_distinct(visit => visit.tail)
  claim every tail in @done { @basis.fleet.has(tail) }
  claim every visit in @to_inspect { @basis.fleet.has(visit.tail) and not @done.has(visit.tail) }

  // The sample is at least the required percentage of the fleet.
  claim (@done.size + @to_inspect.size) * 10_000 >= @basis.percent.units * @basis.fleet.size

pub fn Progress.make(
  records: Records,
  percent: Percent,
  interval: Interval,
  away: Set<Tail> = Set(),
) -> Progress {
  require interval.first <= records.date <= interval.last
  claim if succeeds {
    result.interval == interval and Plan.make(records, percent, away) returned result.basis
  }

  claim if succeeds {
    result.basis.percent == percent and identical(result.basis.away, away)
  }

  claim if succeeds { result.credits_what_is_earned(records) }
  claim if succeeds { result.has_the_required_aircraft(records) }
  claim if succeeds { result.shows_who_is_overdue(records) }
  claim if succeeds { result.passes_over_those_away(records) }

  basis = Plan.make(records, percent, away)
  proof credit_is_earned(records, basis, interval)
  proof highest_time_is_sampled(records, basis, interval)

  done = list_done(basis, interval)
  highest = standings.highest_time(records, interval.first)
  due_dates = DueDates.find(records, basis, interval)
  chosen = choose(basis, interval, done, highest)
  to_inspect = visits_by_due_date(basis, interval, chosen, highest, due_dates)
  previous = tally_previous(records, percent, interval)
  Progress { basis, interval, previous, done, to_inspect }
}

fn was_inspected(basis: Plan, interval: Interval, tail: Tail) -> Bool {
  basis.fleet.get(tail)?.last_inspected is some(last) and interval.first <= last
}

// If an open escalation doesn't await an aircraft, its last result is clean and follows the
// finding.
fn is_done(basis: Plan, interval: Interval, tail: Tail) -> Bool {
  was_inspected(basis, interval, tail)
    and not (basis.escalation is :open(_, awaiting) and awaiting.has(tail))
}

fn list_done(basis: Plan, interval: Interval) -> List<Tail> {
  claim result.all_distinct(tail => tail)
  claim every tail: Tail { result.has(tail) == is_done(basis, interval, tail) }

  basis.fleet.keys().filter(tail => is_done(basis, interval, tail)).sorted()
}

// The aircraft that remain to inspect, from the most hours since inspection down.
fn choose(basis: Plan, interval: Interval, done: [Tail], highest: Set<Tail>) -> List<Tail> {
  proved require every tail in basis.ranked { done.has(tail) == is_done(basis, interval, tail) }
  claim result.all_distinct(tail => tail)
  claim every tail in result { basis.ranked.has(tail) and not done.has(tail) }
  claim every tail in basis.sample {
    if basis.escalation is :open(_, _) or highest.has(tail) { done.has(tail) or result.has(tail) }
  }

  claim if basis.escalation is :open(_, _) {
    every tail: Tail {
      if basis.fleet.has(tail) { done.has(tail) or result.has(tail) }
    }
  }

  claim (done.size + result.size) * 10_000 >= basis.percent.units * basis.fleet.size

  claim every tail in result {
    not basis.away.has(tail)
      or basis.escalation is :open(_, _)
      or highest.has(tail)
      or not plan.can_fill(basis.percent, basis.fleet.size, basis.away, basis.ranked)
  }

  size = plan.required_size(basis.percent, basis.fleet.size)
  remaining = basis.ranked.filter(tail => not is_done(basis, interval, tail))
  required = if basis.escalation is :open(_, _) { Set.of(remaining) } else { highest }
  proof pigeonhole(basis.ranked.filter(tail => done.has(tail)), tail => tail, done)
  proof pigeonhole(
    basis.ranked.filter(tail => not basis.away.has(tail)),
    tail => tail,
    remaining.filter(tail => not basis.away.has(tail)) + done,
  )
  absences.choose(remaining, required, basis.away, size - done.size)
}

fn visits_by_due_date(
  basis: Plan,
  interval: Interval,
  chosen: [Tail],
  highest: Set<Tail>,
  due_dates: DueDates,
) -> List<Visit> {
  claim result.size == chosen.size
  claim if chosen.all_distinct(tail => tail) { result.all_distinct(visit => visit.tail) }
  claim every visit in result { chosen.has(visit.tail) }
  claim every visit in result {
    visit.due == due_dates.interval.last or due_dates.is_overdue(visit.tail)
  }

  claim every tail in chosen {
    any visit in result {
      visit.tail == tail and (visit.due < due_dates.interval.first) == due_dates.is_overdue(tail)
    }
  }

  visits = chosen.map(tail => {
    has_most = highest.has(tail) and not was_inspected(basis, interval, tail)
    Visit { tail, due: due_dates.of(tail), has_most }
  })

  // The sort is stable, so aircraft that are due together stay in the sample's order.
  visits.sorted_by(visit => visit.due)
}

fn tally_previous(records: Records, percent: Percent, interval: Interval) -> Tally {
  results = records.inspections.filter(inspection => interval.previous_has(inspection.date))
  inspected = Set.of(results.map(inspection => inspection.tail))
  last_day = interval.first.day_number() - 1
  fleet = records.aircraft.values().filter(aircraft => history.was_in_fleet(aircraft, last_day))
  Tally {
    inspected: fleet.count(aircraft => inspected.has(aircraft.tail)),
    required: plan.required_size(percent, fleet.size),
  }
}

// The rest of this file is what `Progress.make` claims, and the lemmas that prove it.

spec fn Progress.credits_what_is_earned(self, records: Records) -> Bool {
  every tail: Tail {
    @done.has(tail) == earns_credit(records, @basis.escalation, @interval.first, tail)
  }
}

// It's in the fleet and has a result in this interval. While an escalation is open, that has to be
// on a later day than every finding, which also means that it's clean.
spec fn earns_credit(records: Records, escalation: Escalation, first: Date, tail: Tail) -> Bool {
  records.is_in_fleet(tail) and any inspection in records.inspections {
    inspection.tail == tail
      and first <= inspection.date
      and if escalation is :open(_, _) {
        inspection.result == :clean and every found in records.inspections {
          if found.result == :finding { found.date < inspection.date }
        }
      }
  }
}

// The sample has each highest-time aircraft, and is the whole fleet while an escalation is open.
spec fn Progress.has_the_required_aircraft(self, records: Records) -> Bool {
  every tail: Tail {
    (if standings.is_highest_time(records, @interval.first, tail) { @has(tail) })
      and if @basis.escalation is :open(_, _) { @has(tail) == records.is_in_fleet(tail) }
  }
}

spec fn Progress.has(self, tail: Tail) -> Bool {
  @done.has(tail) or any visit in @to_inspect { visit.tail == tail }
}

// Whatever the sampler says, an escalation can't overrun its interval without a word. And no
// aircraft is overdue for what the airline couldn't have acted on before this interval.
spec fn Progress.shows_who_is_overdue(self, records: Records) -> Bool {
  misses_none = every tail: Tail {
    if must_be_overdue(records, @interval.first, tail) {
      any visit in @to_inspect { visit.tail == tail and visit.due < records.date }
    }
  }

  misses_none and every visit in @to_inspect {
    if visit.due < records.date { may_be_overdue(records, @interval.first, visit.tail) }
  }
}

// An aircraft that's away is only listed if the sampling rules call for it.
spec fn Progress.passes_over_those_away(self, records: Records) -> Bool {
  every visit in @to_inspect {
    not @basis.away.has(visit.tail)
      or @basis.escalation is :open(_, _)
      or standings.is_highest_time(records, @interval.first, visit.tail)
      or not plan.can_fill(@basis.percent, @basis.fleet.size, @basis.away, @basis.fleet.keys())
  }
}

proof fn credit_is_earned(records: Records, basis: Plan, interval: Interval) {
  require basis.agrees_with(records)
  claim every tail: Tail {
    is_done(basis, interval, tail) == earns_credit(records, basis.escalation, interval.first, tail)
  }
}

// Until it's inspected in the interval, a highest-time aircraft also has the most hours today.
proof fn highest_time_is_sampled(records: Records, basis: Plan, interval: Interval) {
  require basis.agrees_with(records)
  claim every tail: Tail {
    if standings.is_highest_time(records, interval.first, tail) {
      is_done(basis, interval, tail) or basis.sample.has(tail)
    }
  }

  // No aircraft has more hours today than by the count that decides who's highest-time.
  prove every each, standing in basis.fleet {
    standing.hours_since.units <= standings.hours_since_before(records, interval.first, each)
      and (was_inspected(basis, interval, each)
        or standing.hours_since.units
          == standings.hours_since_before(records, interval.first, each))
  } by {
    // Only a result in this interval can make them differ.
    standings.compares_counts(records, interval.first, each, standing)
  }
}
