import ./helpers { records_of }
import ./plan { Percent }

type Names = List<Tail> where 1 <= it.size <= 12

// The claims stop at the library's layout, so this reads the table back from the finished text.
test "the printed table is the sample, whatever its tail numbers" (names: Names, percent: Percent) {
  var fleet = List<Text>(), hours = List<Text>()
  for at, name in names {
    cell = "\"{name.replace("\"", "\"\"")}#{at}\""
    fleet.push("{cell},,")
    hours.push("{cell},{name.size * 97}")
  }

  made = Plan.make(records_of(fleet, hours, []), percent)
  printed = text(made)
  (_, some(listing)) = printed.cut_text("\nInspect {made.sample.size} aircraft:\n") else {
    panic("the table's title is missing")
  }

  lines = listing.lines()
  width = lines[0].find_bytes("  Hours since") else panic("the table's heading is missing")
  expect lines[1..].map(line => "{line[..width].trim_end()}") == made.sample.map(tail => "{tail}")
}
