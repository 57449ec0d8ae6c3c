// Says what sound records are. csv_rows.stet reads the files, and cross_checks.stet refuses rows
// that aren't sound.
import csv
import time { Date }
import ./cross_checks { are_hours_of, are_results_of, is_fleet_of }
import ./csv_rows { fleet_rows, hours_rows, result_rows }

pub type Tail = Text where is_tail(it), "must be a tail number, in printable ASCII"
pub type Hours = Decimal(2) where it >= 0
pub type Outcome = clean | finding

fn is_tail(text: Str) -> Bool {
  not text.is_empty() and text.bytes.all(byte => byte is ' '..='~')
}

// An aircraft that's in the fleet, or once was. With no `joined`, it's been there from the start.
pub data Aircraft { tail: Tail, joined: Date?, left: Date? }

// Here and in an Inspection, `hours` is the airframe's total since it was new.
pub data FlightHours { tail: Tail, hours: Hours }

pub data Inspection { tail: Tail, date: Date, hours: Hours, result: Outcome }

pub Aircraft is csv.Csv
pub FlightHours is csv.Csv
pub Inspection is csv.Csv

// What's known on the planning date. The Rust relies on these claims, and doesn't check them again.
pub type Records {
  pub readonly date: Date,
  pub readonly aircraft: Map<Tail, Aircraft>,
  pub readonly hours: Map<Tail, Hours>,
  pub readonly inspections: List<Inspection>,
}
  claim is_sound_fleet(@aircraft, @date)
  claim hours_match_fleet(@hours, @aircraft)
  claim every inspection in @inspections { is_sound_result(inspection, @date, @aircraft, @hours) }
  claim hours_never_go_down(@inspections)
  claim every inspection in @inspections { could_have_flown(inspection, @date, @aircraft, @hours) }

// The fleet isn't empty, and each aircraft is under its own tail number, with dates that can be
// true.
pub spec fn is_sound_fleet(listed: Map<Tail, Aircraft>, today: Date) -> Bool {
  (any _, aircraft in listed { aircraft.left is none }) and every tail, aircraft in listed {
    aircraft.tail == tail and has_sound_dates(aircraft, today)
  }
}

pub spec fn has_sound_dates(aircraft: Aircraft, today: Date) -> Bool {
  (if aircraft.joined is some(joined) { joined <= today })
    and (if aircraft.left is some(left) { left <= today })
    and (if aircraft.joined is some(joined) and aircraft.left is some(left) { joined <= left })
}

// Every aircraft in the fleet has hours, and only listed aircraft do.
pub spec fn hours_match_fleet(hours: Map<Tail, Hours>, listed: Map<Tail, Aircraft>) -> Bool {
  (every tail, _ in hours { listed.has(tail) }) and every tail, aircraft in listed {
    if aircraft.left is none { hours.has(tail) }
  }
}

// The result is for a listed aircraft, and neither its date nor its hours are still to come.
pub spec fn is_sound_result(
  inspection: Inspection,
  today: Date,
  listed: Map<Tail, Aircraft>,
  hours: Map<Tail, Hours>,
) -> Bool {
  listed.has(inspection.tail)
    and inspection.date <= today
    and if hours.get(inspection.tail) is some(flown) { inspection.hours <= flown }
}

// No aircraft has a result with fewer hours than one of an earlier date.
pub spec fn hours_never_go_down(inspections: [Inspection]) -> Bool {
  every earlier in inspections {
    every later in inspections {
      if earlier.tail == later.tail and earlier.date < later.date { earlier.hours <= later.hours }
    }
  }
}

// If it's in the fleet, it has flown at most 24 hours on each day from the result's to today.
pub spec fn could_have_flown(
  inspection: Inspection,
  today: Date,
  listed: Map<Tail, Aircraft>,
  hours: Map<Tail, Hours>,
) -> Bool {
  days = today.day_number() - inspection.date.day_number() + 1
  if listed.get(inspection.tail) is some(aircraft) and aircraft.left is none {
    hours.get(inspection.tail) is some(flown)
      and flown.units - inspection.hours.units <= days * 24 * 100
  }
}

// Each file is read and checked before the next, so a fault in an earlier one is the one reported.
pub fn Records.read(date: Date, fleet_csv: Str, hours_csv: Str, results_csv: Str) -> Records {
  // A row that was dropped or replaced would leave records that agree, but aren't the files'.
  claim if succeeds { result.date == date }
  claim if succeeds {
    fleet_rows(fleet_csv) returns rows and is_fleet_of(result.aircraft, rows)
  }

  claim if succeeds {
    hours_rows(hours_csv) returns rows and are_hours_of(result.hours, rows)
  }

  claim if succeeds {
    result_rows(results_csv) returns rows and are_results_of(result.inspections, rows)
  }

  aircraft = cross_checks.read_fleet(fleet_rows(fleet_csv), date)
  hours = cross_checks.read_hours(hours_rows(hours_csv), aircraft)
  inspections = cross_checks.read_results(result_rows(results_csv), date, aircraft, hours)
  Records { date, aircraft, hours, inspections }
}

// The fleet is the aircraft that are listed and haven't left.
pub spec fn Records.is_in_fleet(self, tail: Tail) -> Bool {
  @aircraft.get(tail) is some(listed) and listed.left is none
}

pub fn Records.fleet(self) -> Set<Tail> {
  claim every tail: Tail { result.has(tail) == @is_in_fleet(tail) }

  var fleet = Set<Tail>()
  for tail, aircraft in @aircraft {
    if aircraft.left is none { fleet.add(tail) }
  }

  fleet
}
