// Checks the rows of the three files against each other, and against the planning date.
import time { Date }
import ./csv_rows { BadRecords, Row }
import ./records {
  Aircraft, FlightHours, Hours, Inspection, Tail, could_have_flown, has_sound_dates,
  hours_match_fleet, hours_never_go_down, is_sound_fleet, is_sound_result,
}

pub fn read_fleet(rows: [Row<Aircraft>], today: Date) -> Map<Tail, Aircraft> {
  claim if succeeds { is_sound_fleet(result, today) and is_fleet_of(result, rows) }

  var listed = Map<Tail, Aircraft>()
  for at, row in rows {
    invariant is_fleet_of(listed, rows[..at])

    // The prover can find this by itself, but only after a long search.
    invariant every tail, aircraft in listed {
      aircraft.tail == tail and has_sound_dates(aircraft, today)
    }

    tail = upper_case(row.value.tail)
    (joined, left) = (row.value.joined, row.value.left)
    if listed.has(tail) { fail row.error("{tail} is listed twice") }
    if joined is some(date) { check_date(row, date, today) }
    if left is some(date) { check_date(row, date, today) }
    if joined is some(first) and left is some(last) and last < first {
      fail row.error("{tail} left before it joined")
    }

    listed[tail] = Aircraft { tail, joined, left }
  }

  if not listed.any((_, aircraft) => aircraft.left is none) {
    fail BadRecords { source: :fleet, message: "there are no aircraft in the fleet" }
  }

  listed
}

pub fn read_hours(rows: [Row<FlightHours>], listed: Map<Tail, Aircraft>) -> Map<Tail, Hours> {
  claim if succeeds {
    hours_match_fleet(result, listed) and are_hours_of(result, rows)
  }

  var hours = Map<Tail, Hours>()
  for at, row in rows {
    invariant are_hours_of(hours, rows[..at])

    tail = known_tail(row, row.value.tail, listed)
    if hours.has(tail) { fail row.error("{tail} is listed twice") }
    hours[tail] = row.value.hours
  }

  for tail, aircraft in listed {
    if aircraft.left is none and not hours.has(tail) {
      fail BadRecords { source: :hours, message: "{tail} is in the fleet, but has no hours" }
    }
  }

  hours
}

pub fn read_results(
  rows: [Row<Inspection>],
  today: Date,
  listed: Map<Tail, Aircraft>,
  hours: Map<Tail, Hours>,
) -> List<Inspection> {
  proved require hours_match_fleet(hours, listed)
  claim if succeeds {
    every inspection in result { is_sound_result(inspection, today, listed, hours) }
  }

  claim if succeeds {
    every inspection in result { could_have_flown(inspection, today, listed, hours) }
  }

  claim if succeeds { hours_never_go_down(result) and are_results_of(result, rows) }

  // A user only sees the first refusal, so this order matters: a fault in any one row, then hours
  // that go down, and last of all hours that can't have been flown.
  inspections = check_each_result(rows, today, listed, hours)
  check_hours_never_go_down(inspections, rows)
  check_hours_could_be_flown(inspections, rows, today, listed, hours)
  inspections
}

fn check_each_result(
  rows: [Row<Inspection>],
  today: Date,
  listed: Map<Tail, Aircraft>,
  hours: Map<Tail, Hours>,
) -> List<Inspection> {
  claim if succeeds { are_results_of(result, rows) }
  claim if succeeds {
    every inspection in result { is_sound_result(inspection, today, listed, hours) }
  }

  var inspections = List<Inspection>()
  for at, row in rows {
    invariant are_results_of(inspections, rows[..at])

    tail = known_tail(row, row.value.tail, listed)
    check_date(row, row.value.date, today)
    if hours.get(tail) is some(flown) and row.value.hours > flown {
      fail row.error("{tail} was inspected at {row.value.hours} hours, but has flown only {flown}")
    }

    inspections.push(Inspection { ..row.value, tail })
  }

  inspections
}

// Here and in the next check, `rows` only gives each inspection's line.
fn check_hours_never_go_down(inspections: [Inspection], rows: [Row<Inspection>]) {
  claim if succeeds { hours_never_go_down(inspections) }

  var readings = Map<Tail, List<Reading>>()
  for at, inspection in inspections {
    invariant every seen in inspections[..at] {
      readings.get(seen.tail) is some(history)
        and any reading in history { reading.date == seen.date and reading.hours == seen.hours }
    }

    readings.get_or_insert(inspection.tail, []).push(Reading.of(inspection, rows[at].line))
  }

  for tail, history in readings {
    if find_drop(history) is some((earlier, later)) {
      message = "{tail}'s hours go down from {earlier.describe()} to {later.describe()}"
      fail BadRecords { source: :results, message }
    }
  }
}

fn check_hours_could_be_flown(
  inspections: [Inspection],
  rows: [Row<Inspection>],
  today: Date,
  listed: Map<Tail, Aircraft>,
  hours: Map<Tail, Hours>,
) {
  proved require hours_match_fleet(hours, listed)
  claim if succeeds {
    every inspection in inspections { could_have_flown(inspection, today, listed, hours) }
  }

  for at, inspection in inspections {
    flown = hours.get(inspection.tail) else continue
    days = time.days_between(inspection.date, today) + 1
    if flown - inspection.hours > Hours(24) * days and listed.get(inspection.tail)?.left is none {
      from = Reading.of(inspection, rows[at].line).describe()
      message = "{inspection.tail}'s hours go up by more than 24 a day, from {from} to {flown} now"
      fail BadRecords { source: :results, message }
    }
  }
}

// An aircraft's hours on a date, as one line of the results gives them.
data Reading { date: Date, hours: Hours, line: Size }

fn Reading.of(inspection: Inspection, line: Size) -> Reading {
  Reading { date: inspection.date, hours: inspection.hours, line }
}

fn Reading.describe(self) -> Text { "{@hours} on {@date} (line {@line})" }

// Finds two of an aircraft's readings, of which the later has fewer hours.
fn find_drop(history: [Reading]) -> (Reading, Reading)? {
  claim if result is some((earlier, later)) {
    history.has(earlier)
      and history.has(later)
      and earlier.date < later.date
      and later.hours < earlier.hours
  }

  claim if result is none {
    every earlier in history {
      every later in history {
        if earlier.date < later.date { earlier.hours <= later.hours }
      }
    }
  }

  // One date's readings are sorted by their hours, so any drop is from one date to a later one.
  sorted = history.sorted_by(reading => (reading.date, reading.hours))
  for at in 1..sorted.size {
    invariant every j in 0..min(at, sorted.size) {
      every i in 0..j { sorted[i].hours <= sorted[j].hours }
    }

    if sorted[at].hours < sorted[at - 1].hours { return (sorted[at - 1], sorted[at]) }
  }

  none
}

// A mistyped year could otherwise make an aircraft look clean after every finding to come.
fn check_date<T>(row: Row<T>, date: Date, today: Date) {
  if date > today { fail row.error("{date} is after the planning date, {today}") }
}

fn known_tail<T>(row: Row<T>, written: Tail, listed: Map<Tail, Aircraft>) -> Tail {
  tail = upper_case(written)
  if not listed.has(tail) { fail row.error("{tail} isn't in the fleet list") }
  tail
}

fn upper_case(tail: Tail) -> Tail { tail.upper_ascii() }

// Here and below, each row has an entry of its own, in order. So no two rows share a key of a Map.
pub spec fn is_fleet_of(listed: Map<Tail, Aircraft>, rows: [Row<Aircraft>]) -> Bool {
  listed.size == rows.size and every at, entry in listed.entry_list() {
    is_capitalized(entry.key, rows[at].value.tail)
      and entry.value.joined == rows[at].value.joined
      and entry.value.left == rows[at].value.left
  }
}

pub spec fn are_hours_of(hours: Map<Tail, Hours>, rows: [Row<FlightHours>]) -> Bool {
  hours.size == rows.size and every at, entry in hours.entry_list() {
    is_capitalized(entry.key, rows[at].value.tail) and entry.value == rows[at].value.hours
  }
}

pub spec fn are_results_of(inspections: [Inspection], rows: [Row<Inspection>]) -> Bool {
  inspections.size == rows.size and every at, inspection in inspections {
    is_capitalized(inspection.tail, rows[at].value.tail)
      and inspection.date == rows[at].value.date
      and inspection.hours == rows[at].value.hours
      and inspection.result == rows[at].value.result
  }
}

spec fn is_capitalized(tail: Tail, written: Tail) -> Bool { tail == written.upper_ascii() }
