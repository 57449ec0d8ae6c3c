import time { Date }
import ./records { Records, Tail }

pub fn day(text: Str) -> Date { Date.read(text) else panic("a test's dates are valid") }

pub fn tails_of(text: Str) -> Set<Tail> { Set.of(text.words().map(tail => Tail(tail))) }

// The text of the planner's three files.
pub data Files { fleet: Text, hours: Text, results: Text }

// Puts these rows below each file's usual header.
pub fn files_of(fleet: [Text], hours: [Text], results: [Text]) -> Files {
  Files {
    fleet: "tail,joined,left\n{fleet.join("\n")}",
    hours: "tail,hours\n{hours.join("\n")}",
    results: "tail,date,hours,result\n{results.join("\n")}",
  }
}

// N1 alone, at 100 hours and with no results, but for the rows that are given.
pub fn n1_files(
  fleet: [Text] = ["N1,,"],
  hours: [Text] = ["N1,100"],
  results: [Text] = [],
) -> Files {
  files_of(fleet, hours, results)
}

// Reads them for a plan on 2027-01-07.
pub fn Files.read(self) -> Records { Records.read(day("2027-01-07"), @fleet, @hours, @results) }

// Gives "accepted", or the file at fault and why it's refused.
pub fn Files.verdict(self) -> Text {
  _ = @read() catch e { return "{e.source.name}: {e.message}" }
  "accepted"
}

pub fn records_of(fleet: [Text], hours: [Text], results: [Text]) -> Records {
  files_of(fleet, hours, results).read()
}

pub const runs_on = "a quoted cell runs on into what looks like another row"
  + " (remove a stray quote, or put the cell on one line)"
