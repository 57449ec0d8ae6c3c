// When an aircraft is due. One that an escalation awaits is due at the end of the interval in which
// it began to owe a clean inspection. Any other is due at the end of this interval.
import time { Date }
import ./history
import ./interval { Interval }
import ./plan { Plan }
import ./records { Inspection, Records, Tail }
import ./sampler { WrongAnswer }

// `owed` has the day since which each awaited aircraft has owed a clean inspection.
pub type DueDates { pub readonly interval: Interval, owed: Map<Tail, Date> }

pub fn DueDates.of(self, tail: Tail) -> Date {
  claim if @is_overdue(tail) { result < @interval.first } else { result == @interval.last }

  if @owed.get(tail) is some(since) { @interval.deadline_for(since) } else { @interval.last }
}

pub spec fn DueDates.is_overdue(self, tail: Tail) -> Bool {
  @owed.get(tail) is some(since) and since < @interval.first
}

pub fn DueDates.find(records: Records, plan: Plan, interval: Interval) -> DueDates {
  proved require plan.agrees_with(records)
  claim if succeeds { result.interval == interval }
  claim if succeeds {
    every tail: Tail {
      if must_be_overdue(records, interval.first, tail) {
        result.is_overdue(tail) and plan.escalation is :open(_, awaiting) and awaiting.has(tail)
      }
    }
  }

  claim if succeeds {
    every tail: Tail {
      if result.is_overdue(tail) { may_be_overdue(records, interval.first, tail) }
    }
  }

  proof overdue_are_awaited(records, plan, interval.first)
  :open(_, awaiting) = plan.escalation else return DueDates { interval, owed: Map() }
  owed = owed_since(records, awaiting, plan.joined_in_escalation)
  proof old_debts_may_be_overdue(records, plan.joined_in_escalation, interval.first, owed)
  DueDates { interval, owed }
}

// The next two bound who's overdue in the interval that starts on `first`, by the records alone.
// They differ for an aircraft that joined after the finding, where the sampler's word decides.

// It's in the fleet, and already was on the day of an overdue finding.
pub spec fn must_be_overdue(records: Records, first: Date, tail: Tail) -> Bool {
  records.is_in_fleet(tail) and any found in records.inspections {
    is_overdue_finding(records, first, tail, found) and had_joined_by(records, tail, found.date)
  }
}

// It has an overdue finding to answer, and had joined before this interval.
pub spec fn may_be_overdue(records: Records, first: Date, tail: Tail) -> Bool {
  had_joined_before(records, tail, first)
    and any found in records.inspections { is_overdue_finding(records, first, tail, found) }
}

// A finding of an earlier interval, on an aircraft that had joined before this one, since which
// `tail` has had no clean result.
spec fn is_overdue_finding(records: Records, first: Date, tail: Tail, found: Inspection) -> Bool {
  found.result == :finding
    and found.date < first
    and had_joined_before(records, found.tail, first)
    and not history.is_clean_since(records.inspections, tail, found.date)
}

// Here and below, an aircraft with no joining day has been there from the start.
spec fn had_joined_by(records: Records, tail: Tail, day: Date) -> Bool {
  if records.aircraft.get(tail)?.joined is some(joined) { joined <= day }
}

spec fn had_joined_before(records: Records, tail: Tail, day: Date) -> Bool {
  if records.aircraft.get(tail)?.joined is some(joined) { joined < day }
}

// The day since which each awaited aircraft has owed a clean inspection.
fn owed_since(
  records: Records,
  awaiting: Set<Tail>,
  joined_in_escalation: Set<Tail>,
) -> Map<Tail, Date> {
  claim if succeeds {
    every tail: Tail { result.has(tail) == awaiting.has(tail) }
  }

  claim if succeeds {
    every tail, since in result { is_owed_since(records, joined_in_escalation, tail, since) }
  }

  notices = deciding_notices(records)
  last_clean = history.last_clean_dates(records, records.date)
  var owed = Map<Tail, Date>()
  for tail in awaiting {
    unanswered = first_from(notices, last_clean.get(tail)) else fail WrongAnswer.wrong_awaited
    joined = records.aircraft.get(tail)?.joined else unanswered.found_on
    owed[tail] = if joined <= unanswered.found_on {
      // It was already in the fleet at the finding, or has been there from the start.
      unanswered.effective_on
    } else if joined_in_escalation.has(tail) {
      // It joined later, during an escalation, and owes nothing from before that day.
      max(joined, unanswered.effective_on)
    } else {
      // It joined later, with no escalation open, so only the findings from that day on count.
      next = first_from(notices, joined) else fail WrongAnswer.wrong_joining
      next.effective_on
    }
  }

  owed
}

// Some finding counts against the aircraft as of `since`, and none counts as of an earlier day.
spec fn is_owed_since(
  records: Records,
  joined_in_escalation: Set<Tail>,
  tail: Tail,
  since: Date,
) -> Bool {
  (any found in records.inspections {
    counts_as_of(records, joined_in_escalation, tail, found) == since
  })
    and every found in records.inspections {
      if counts_as_of(records, joined_in_escalation, tail, found) is some(day) { since <= day }
    }
}

// The day as of which a finding counts against `tail`, if it has had no clean result since. One
// from before `tail` joined counts as of its joining day, and only if it joined in an escalation.
// None counts as of a day before the aircraft that had it joined.
spec fn counts_as_of(
  records: Records,
  joined_in_escalation: Set<Tail>,
  tail: Tail,
  found: Inspection,
) -> Date? {
  if found.result == :clean or history.is_clean_since(records.inspections, tail, found.date) {
    return none
  }

  earliest = not_before_joining(records, found.tail, found.date)
  joined = records.aircraft.get(tail)?.joined else return earliest
  if joined <= found.date {
    earliest
  } else if joined_in_escalation.has(tail) {
    not_before_joining(records, found.tail, joined)
  } else {
    none
  }
}

spec fn not_before_joining(records: Records, tail: Tail, day: Date) -> Date {
  if records.aircraft.get(tail)?.joined is some(joined) and day < joined { joined } else { day }
}

// A finding's own day, which a clean result has to follow, and the first day that it can count.
data Notice { found_on: Date, effective_on: Date }

fn Notice.of(records: Records, found: Inspection) -> Notice {
  joined = records.aircraft.get(found.tail)?.joined else found.date
  Notice { found_on: found.date, effective_on: max(found.date, joined) }
}

// A finding can't decide a due date if another is no older, and counts no later. Without those,
// the rest are in order by both of their days.
fn deciding_notices(records: Records) -> List<Notice> {
  claim are_in_order(result)
  claim every notice in result {
    any found in records.inspections {
      found.result == :finding and Notice.of(records, found) == notice
    }
  }

  claim every found in records.inspections {
    if found.result == :finding { is_covered(Notice.of(records, found), result) }
  }

  finds = records.inspections.filter(inspection => inspection.result == :finding)
  sorted = finds.map(found => Notice.of(records, found)).sorted_by(notice => notice.effective_on)
  var deciding = List<Notice>()
  for at, notice in sorted {
    invariant are_in_order(deciding) and every kept in deciding { sorted[..at].has(kept) }
    invariant every seen in sorted[..at] { is_covered(seen, deciding) }

    if deciding.last() is some(last) and notice.found_on <= last.found_on { continue }
    deciding.push(notice)
  }

  deciding
}

spec fn are_in_order(notices: [Notice]) -> Bool {
  every j in 0..notices.size {
    every i in 0..j {
      notices[i].found_on <= notices[j].found_on
        and notices[i].effective_on <= notices[j].effective_on
    }
  }
}

spec fn is_covered(notice: Notice, others: [Notice]) -> Bool {
  any other in others {
    notice.found_on <= other.found_on and other.effective_on <= notice.effective_on
  }
}

// The first of these that wasn't found before `from`, or with no `from`, the first of all.
fn first_from(notices: [Notice], from: Date?) -> Notice? {
  proved require are_in_order(notices)
  claim if result is some(first) {
    notices.has(first) and not (from is some(day) and first.found_on < day)
  }

  claim every notice in notices {
    (from is some(earliest) and notice.found_on < earliest)
      or (result is some(first) and first.effective_on <= notice.effective_on)
  }

  earliest = from else return notices.first()
  notices.get(notices.partition_point(notice => notice.found_on < earliest))
}

proof fn overdue_are_awaited(records: Records, plan: Plan, first: Date) {
  require plan.agrees_with(records)
  claim every tail: Tail {
    if must_be_overdue(records, first, tail) {
      plan.escalation is :open(_, awaiting) and awaiting.has(tail)
    }
  }
}

proof fn old_debts_may_be_overdue(
  records: Records,
  joined_in_escalation: Set<Tail>,
  first: Date,
  owed: Map<Tail, Date>,
) {
  require every tail, since in owed { is_owed_since(records, joined_in_escalation, tail, since) }
  claim every tail, since in owed {
    if since < first { may_be_overdue(records, first, tail) }
  }
}
