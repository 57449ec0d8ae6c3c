// Passes over aircraft that are away, as far as the sampling rules allow.
import ./records { Records, Tail }

pub data NotInFleet { tail: Text }

// The aircraft that these tail numbers name, in whatever case they're written.
pub fn find(week: Records, given: [Text]) -> Set<Tail> {
  var away = Set<Tail>()
  for written in given {
    capitals = written.upper_ascii()
    tail = Tail.of(capitals) else fail NotInFleet { tail: capitals }
    listed = week.aircraft.get(tail) else fail NotInFleet { tail }
    if listed.left is not none { fail NotInFleet { tail } }
    away.add(tail)
  }

  away
}

// Chooses from `ranked`, and keeps its order. It takes all that are `required`, and fills the
// sample up to `size` with the first of the others. Those that are away only make up a shortfall.
pub fn choose(ranked: [Tail], required: Set<Tail>, away: Set<Tail>, size: Int) -> List<Tail> {
  var room = size - ranked.count(tail => required.has(tail))
  var shortfall = room - ranked.count(tail => not required.has(tail) and not away.has(tail))
  var chosen = List<Tail>()
  for tail in ranked {
    if required.has(tail) {
      chosen.push(tail)
    } else if room > 0 and (shortfall > 0 or not away.has(tail)) {
      chosen.push(tail)
      room -= 1
      if away.has(tail) { shortfall -= 1 }
    }
  }

  chosen
}
