// Passes over aircraft that are away, as far as the sampling rules allow.
import ./records { Records, Tail }

pub data NotInFleet { tail: Text }

// The aircraft that these tail numbers name, in whatever case they're written.
pub fn find(records: Records, given: [Text]) -> Set<Tail> {
  claim succeeds == every written in given {
    Tail.of(written.upper_ascii()) is some(tail) and records.is_in_fleet(tail)
  }

  claim if succeeds {
    every tail: Tail {
      result.has(tail) == any written in given { tail == written.upper_ascii() }
    }
  }

  var away = Set<Tail>()
  for written in given {
    capitals = written.upper_ascii()
    tail = Tail.of(capitals) else fail NotInFleet { tail: capitals }
    listed = records.aircraft.get(tail) else fail NotInFleet { tail }
    if listed.left is not none { fail NotInFleet { tail } }
    away.add(tail)
  }

  away
}

// Chooses from `ranked`, and keeps its order. It takes all that are `required`, and fills the
// sample up to `size` with the first of the others. Those that are away only make up a shortfall.
pub fn choose(ranked: [Tail], required: Set<Tail>, away: Set<Tail>, size: Int) -> List<Tail> {
  proved require ranked.all_distinct(tail => tail)
  claim result.all_distinct(tail => tail)
  claim every tail in result { ranked.has(tail) }
  claim every tail in ranked {
    if required.has(tail) { result.has(tail) }
  }

  claim result.size >= min(size, ranked.size)

  // An aircraft that's away only fills the sample if too few others can.
  claim every tail in result {
    if away.has(tail) and not required.has(tail) {
      ranked.count(other => not away.has(other)) < size
    }
  }

  proof counts_those_at_hand(ranked, required, away)
  var room = size - ranked.count(tail => required.has(tail))
  var shortfall = room - ranked.count(tail => not required.has(tail) and not away.has(tail))
  var chosen = List<Tail>()
  for at, tail in ranked {
    invariant chosen.all_distinct(each => each) and every each in chosen { ranked[..at].has(each) }
    invariant shortfall <= size - ranked.count(other => not away.has(other))
    invariant ranked.count(other => not away.has(other)) < size
      or every each in chosen { required.has(each) or not away.has(each) }

    invariant chosen.size + room + ranked[at..].count(later => required.has(later)) == size
    invariant room
      <= max(shortfall, 0)
        + ranked[at..].count(later => not required.has(later) and not away.has(later))
    invariant room
      <= max(size - ranked.size, 0) + ranked[at..].count(later => not required.has(later))

    if required.has(tail) {
      chosen.push(tail)
    } else if room > 0 and (shortfall > 0 or not away.has(tail)) {
      chosen.push(tail)
      room -= 1
      if away.has(tail) { shortfall -= 1 }
    }
  }

  chosen
}

proof fn counts_those_at_hand(ranked: [Tail], required: Set<Tail>, away: Set<Tail>) {
  claim ranked.count(tail => not away.has(tail))
    <= ranked.count(tail => required.has(tail))
      + ranked.count(tail => not required.has(tail) and not away.has(tail))

  if ranked.size > 0 { counts_those_at_hand(ranked[1..], required, away) }
}

// With a spare for each aircraft that's away, a ranking is only short of others if the fleet is.
pub proof fn spares_suffice(fleet: [Tail], ranked: [Tail], away: Set<Tail>, size: Int) {
  require fleet.all_distinct(tail => tail), ranked.all_distinct(tail => tail)
  require every tail in ranked { fleet.has(tail) }
  require ranked.size >= min(size + away.size, fleet.size)
  claim ranked.count(tail => not away.has(tail))
    >= min(size, fleet.count(tail => not away.has(tail)))

  pigeonhole(ranked, tail => tail, fleet)
  if ranked.size == fleet.size {
    pigeonhole(
      fleet.filter(tail => not away.has(tail)),
      tail => tail,
      ranked.filter(tail => not away.has(tail)),
    )
  } else {
    pigeonhole(ranked.filter(tail => away.has(tail)), tail => tail, away.keys())
  }
}
