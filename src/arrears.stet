// Works out how long each aircraft that an escalation awaits has owed a clean inspection.
import time { Date }
import ./clearance
import ./plan { WrongAnswer }
import ./records { Records, Tail }

// For each aircraft, the day of the earliest finding after which it has had no clean result. One
// from before it joined counts as of its joining day, and only if it joined in an escalation.
pub fn owed_since(
  week: Records,
  awaiting: Set<Tail>,
  joined_in_escalation: Set<Tail>,
) -> Map<Tail, Date> {
  found_on = finding_days(week)
  last_clean = clearance.last_clean_dates(week, week.date)
  var owed = Map<Tail, Date>()
  for tail in awaiting {
    unanswered = first_from(found_on, last_clean.get(tail)) else fail WrongAnswer.wrong_awaited
    owed[tail] = if week.aircraft.get(tail)?.joined is some(joined) and unanswered < joined {
      if joined_in_escalation.has(tail) {
        joined
      } else {
        first_from(found_on, joined) else fail WrongAnswer.wrong_joining
      }
    } else {
      unanswered
    }
  }

  owed
}

fn finding_days(week: Records) -> List<Date> {
  week.inspections.filter(done => done.result == :finding).map(found => found.date).sorted()
}

// The first of these sorted days that isn't before `from`, or with no `from`, the first of all.
fn first_from(days: [Date], from: Date?) -> Date? {
  earliest = from else return days.first()
  days.get(days.partition_point(day => day < earliest))
}
