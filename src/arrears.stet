// Works out how long each aircraft that an escalation awaits has owed a clean inspection.
import time { Date }
import ./clearance
import ./findings
import ./plan { WrongAnswer }
import ./records { Inspection, Records, Tail }

// For each aircraft, the day of the earliest finding after which it has had no clean result. One
// from before it joined counts as of its joining day, and only if it joined in an escalation.
pub fn owed_since(
  week: Records,
  awaiting: Set<Tail>,
  joined_in_escalation: Set<Tail>,
) -> Map<Tail, Date> {
  claim if succeeds {
    every tail: Tail { result.has(tail) == awaiting.has(tail) }
  }

  claim if succeeds {
    every tail, since in result { is_owed_since(week, joined_in_escalation, tail, since) }
  }

  found_on = finding_days(week)
  last_clean = clearance.last_clean_dates(week, week.date)
  var owed = Map<Tail, Date>()
  for tail in awaiting {
    unanswered = first_from(found_on, last_clean.get(tail)) else fail WrongAnswer.wrong_awaited
    owed[tail] = if week.aircraft.get(tail)?.joined is some(joined) and unanswered < joined {
      if joined_in_escalation.has(tail) {
        joined
      } else {
        first_from(found_on, joined) else fail WrongAnswer.wrong_joining
      }
    } else {
      unanswered
    }
  }

  owed
}

// Some finding counts against the aircraft as of `since`, and none counts as of an earlier day.
pub spec fn is_owed_since(
  week: Records,
  joined_in_escalation: Set<Tail>,
  tail: Tail,
  since: Date,
) -> Bool {
  (any found in week.inspections {
    counts_as_of(week, joined_in_escalation, tail, found) == since
  })
    and every found in week.inspections {
      if counts_as_of(week, joined_in_escalation, tail, found) is some(day) { since <= day }
    }
}

spec fn counts_as_of(
  week: Records,
  joined_in_escalation: Set<Tail>,
  tail: Tail,
  found: Inspection,
) -> Date? {
  if found.result == :clean or findings.is_clean_since(week.inspections, tail, found.date) {
    return none
  }

  joined = week.aircraft.get(tail)?.joined else return found.date
  if joined <= found.date {
    found.date
  } else if joined_in_escalation.has(tail) {
    joined
  } else {
    none
  }
}

fn finding_days(week: Records) -> List<Date> {
  claim result.is_sorted()
  claim every day: Date {
    result.has(day)
      == any found in week.inspections { found.result == :finding and found.date == day }
  }

  week.inspections.filter(done => done.result == :finding).map(found => found.date).sorted()
}

// The first of these sorted days that isn't before `from`, or with no `from`, the first of all.
fn first_from(days: [Date], from: Date?) -> Date? {
  proved require days.is_sorted()
  claim if result is some(first) { days.has(first) and not (from is some(day) and first < day) }
  claim every day in days {
    (from is some(earliest) and day < earliest) or (result is some(first) and first <= day)
  }

  earliest = from else return days.first()
  days.get(days.partition_point(day => day < earliest))
}
