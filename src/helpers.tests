import time { Date }
import ./records { Records, Tail }

pub fn day(text: Str) -> Date { Date.read(text) else panic("a test's dates are valid") }

pub fn tails_of(text: Str) -> Set<Tail> { Set.of(text.words().map(tail => Tail(tail))) }

// Reads these rows, below each file's usual header, for a plan on 2027-01-07.
pub fn records_of(fleet: [Text], hours: [Text], results: [Text]) -> Records {
  Records.read(
    day("2027-01-07"),
    "tail,joined,left\n{fleet.join("\n")}",
    "tail,hours\n{hours.join("\n")}",
    "tail,date,hours,result\n{results.join("\n")}",
  )
}
