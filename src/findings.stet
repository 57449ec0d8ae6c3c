// Checks against the records themselves which finding an escalation names, and which aircraft it
// awaits. clearance.stet checks that one may close.
import time { Date }
import ./history { is_clean_since }
import ./records { Inspection, Records, Tail }
import ./sampler { Finding }

// No finding is later, and it names each aircraft that had one that day, once, and no other.
pub spec fn is_latest(records: Records, finding: Finding) -> Bool {
  is_newest = every inspection in records.inspections {
    if inspection.result == :finding { inspection.date <= finding.date }
  }

  names_all = every tail: Tail {
    finding.tails.has(tail) == had_finding(records.inspections, tail, finding.date)
  }

  is_newest and names_all and finding.tails.size > 0 and finding.tails.all_distinct(tail => tail)
}

spec fn had_finding(results: [Inspection], tail: Tail, day: Date) -> Bool {
  any inspection in results {
    inspection.tail == tail and inspection.result == :finding and inspection.date == day
  }
}

// It awaits just the aircraft in the fleet that have had no clean inspection since the day of the
// finding. If there were none, it should have closed.
pub spec fn awaits(records: Records, found_on: Date, awaiting: Set<Tail>) -> Bool {
  awaiting.size > 0 and every tail: Tail {
    awaiting.has(tail)
      == (records.is_in_fleet(tail) and not is_clean_since(records.inspections, tail, found_on))
  }
}

pub fn confirms_finding(records: Records, finding: Finding) -> Bool {
  claim result == is_latest(records, finding)

  var found = Set<Tail>()
  for at, inspection in records.inspections {
    invariant every tail: Tail {
      found.has(tail) == had_finding(records.inspections[..at], tail, finding.date)
    }

    if inspection.result == :clean { continue }
    if inspection.date > finding.date { return false }
    if inspection.date == finding.date { found.add(inspection.tail) }
  }

  named = Set.of(finding.tails)
  named == found and named.size == finding.tails.size and not named.is_empty()
}

pub fn confirms_awaiting(records: Records, found_on: Date, awaiting: Set<Tail>) -> Bool {
  claim result == awaits(records, found_on, awaiting)

  var outstanding = records.fleet()
  for at, inspection in records.inspections {
    invariant every tail: Tail {
      outstanding.has(tail)
        == (records.is_in_fleet(tail)
          and not is_clean_since(records.inspections[..at], tail, found_on))
    }

    if inspection.result == :clean and inspection.date > found_on {
      outstanding.swap_remove(inspection.tail)
    }
  }

  awaiting == outstanding and not awaiting.is_empty()
}
