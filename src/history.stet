// Questions about the past that both escalations and intervals ask of the records.
import time { Date }
import ./records { Aircraft, Inspection, Records, Tail }

// An aircraft is in the fleet on the day that it joins, and not on the day that it leaves. This
// takes a day's number, since the day before an interval may be too early to have a Date.
pub fn was_in_fleet(aircraft: Aircraft, day_number: Int) -> Bool {
  if aircraft.joined is some(joined) and day_number < joined.day_number() { return false }
  left = aircraft.left else return true
  day_number < left.day_number()
}

pub spec fn is_clean_since(results: [Inspection], tail: Tail, found_on: Date) -> Bool {
  any inspection in results {
    inspection.tail == tail and inspection.result == :clean and found_on < inspection.date
  }
}

// Each aircraft's latest clean inspection, up to and including `day`.
pub fn last_clean_dates(records: Records, day: Date) -> Map<Tail, Date> {
  claim every tail: Tail {
    every since: Date {
      (result.get(tail) is some(last) and since < last) == any inspection in records.inspections {
        inspection.tail == tail and inspection.result == :clean and since < inspection.date <= day
      }
    }
  }

  var last_clean = Map<Tail, Date>()
  for at, inspection in records.inspections {
    invariant every tail: Tail {
      every since: Date {
        (last_clean.get(tail) is some(last) and since < last)
          == any seen in records.inspections[..at] {
            seen.tail == tail and seen.result == :clean and since < seen.date <= day
          }
      }
    }

    if inspection.result == :finding or inspection.date > day { continue }
    if last_clean.get(inspection.tail) is some(last) and inspection.date <= last { continue }
    last_clean[inspection.tail] = inspection.date
  }

  last_clean
}
