// The checks allow an escalation to close late, or to reopen when an aircraft joins. So this
// compares the printed status with a search of every day. Unlike model.tests, it draws results from
// before an aircraft joined and after it left, and its days run from one year into the next.
import ./helpers { day, records_of }
import ./plan { Plan }
import ./report

const last_day = 5

type Day = Int where 0 <= it <= last_day

data Drawn { joined: Day?, left: Day?, found_on: Day?, clean_on: [Day?; 3] }

type DrawnFleet = List<Drawn> where 1 <= it.size <= 3

fn cell(at: Day?) -> Text {
  days = at else return ""
  "{day("2025-12-29").plus_days(days) else panic("it's in range")}"
}

fn Drawn.is_clean(self, found_on: Day, today: Day) -> Bool {
  @clean_on.any(clean => clean is some(at) and found_on < at <= today)
}

fn Drawn.has_own_finding(self, today: Day) -> Bool {
  @found_on is some(at) and not @is_clean(at, today) and today < (@left else last_day + 1)
}

fn expected_status(fleet: [Drawn]) -> Text {
  found_on =
    fleet.filter_map(drawn => drawn.found_on).max() else return "none open (no findings on record)"

  var tails = List<Text>()
  for id, drawn in fleet {
    if drawn.found_on == found_on { tails.push("N{id}") }
  }

  finding = "latest finding on {cell(found_on)}, on {tails.join(", ")}"
  for today in 0..=last_day {
    if fleet.any(drawn => drawn.has_own_finding(today)) { continue }
    members = fleet.filter(drawn => (drawn.joined else 0) <= today < (drawn.left else last_day + 1))
    if members.size > 0 and members.all(drawn => drawn.is_clean(found_on, today)) {
      return "none open ({finding}; fleet cleared on {cell(today)})"
    }
  }

  awaited = fleet.count(drawn => drawn.left is none and not drawn.is_clean(found_on, last_day))
  "OPEN ({finding}; {awaited} aircraft not yet inspected clean)"
}

fn printed_status(fleet: [Drawn]) -> Text {
  var listed = List<Text>(), hours = List<Text>(), results = List<Text>()
  for id, drawn in fleet {
    listed.push("N{id},{cell(drawn.joined)},{cell(drawn.left)}")
    hours.push("N{id},10")
    if drawn.found_on is some(at) { results.push("N{id},{cell(at)},{at},finding") }
    for clean in drawn.clean_on {
      if clean is some(at) { results.push("N{id},{cell(at)},{at},clean") }
    }
  }

  records = records_of(listed, hours, results)
  "{report.text(Plan.make(records, 25)).lines()[4]}"
}

test "an escalation closes on the first day that it can, and stays closed" (
  others: DrawnFleet,
  newest_joined: Day?,
  found_on: Day,
) {
  // No aircraft leaves before it joins, and one never leaves, or the records would be refused.
  var fleet = others.map(drawn => {
    Drawn { ..drawn, left: drawn.left.map(left => max(left, drawn.joined else 0)) }
  })

  fleet.push(Drawn { joined: newest_joined, left: none, found_on: none, clean_on: [none; 3] })
  expect printed_status(fleet) == "Escalation: {expected_status(fleet)}"

  // Scattered findings seldom leave time to clear the fleet, so this tries a single one too.
  for edit drawn in fleet { drawn.found_on = none }
  fleet[0].found_on = found_on
  for clean_on in 0..=last_day {
    fleet[others.size].clean_on[0] = clean_on
    expect printed_status(fleet) == "Escalation: {expected_status(fleet)}"
  }
}
