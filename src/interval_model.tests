// Compares printed plans by intervals with a slow model of the rules in NOTES.md. Its days are
// small numbers, which run from one year into the next.
import random
import ./helpers { day, records_of }
import ./interval { Days, Interval }
import ./plan { Percent }
import ./progress { Progress }
import ./records { Tail }
import ./report

const today = 12
const never_left = 99

data Result { on: Int, hours: Int, is_clean: Bool }

// One that was always in the fleet joined on day -99.
data Airframe { tail: Text, joined: Int, left: Int, flown: Int, results: List<Result> }

data Model {
  aircraft: List<Airframe>,
  start: Int,
  days: Days,
  percent: Percent,
  away: List<Tail> = [],
}

fn date(on: Int) -> Text {
  "{day("2026-12-26").plus_days(on) else panic("it's in range")}"
}

fn Airframe.is_member(self, on: Int) -> Bool { @joined <= on < @left }

fn Airframe.has_result(self, from: Int, to: Int) -> Bool {
  @results.any(inspection => from <= inspection.on <= to)
}

fn Airframe.is_clean(self, found_on: Int, by_day: Int) -> Bool {
  @results.any(inspection => inspection.is_clean and found_on < inspection.on <= by_day)
}

fn Airframe.has_own_finding(self, on: Int) -> Bool {
  on < @left
    and @results.any(
      inspection => not inspection.is_clean
        and inspection.on <= on
        and not @is_clean(inspection.on, on)
    )
}

fn Airframe.hours_since(self, before_day: Int = today + 1) -> Int {
  last = @results
    .filter(inspection => inspection.on < before_day)
    .max_by(inspection => (inspection.on, inspection.hours))
  @flown - (last?.hours else 0)
}

fn Airframe.last_inspected(self) -> Text {
  date(@results.map(inspection => inspection.on).max() else return "never")
}

fn Model.fleet(self, on: Int) -> List<Airframe> { @aircraft.filter(each => each.is_member(on)) }

fn Model.required(self, on: Int) -> Int { (@fleet(on).size * @percent.units).ceil_div(10_000) }

fn Model.last_day(self, on: Int) -> Int {
  var last = on
  while (last + 1 - @start) % @days != 0 { last += 1 }
  last
}

fn Model.findings(self) -> List<Int> {
  @aircraft.flat_map(
    each => each.results
      .filter(inspection => not inspection.is_clean)
      .map(inspection => inspection.on)
  )
}

// The day of the latest finding, if an escalation was open at the end of this day.
fn Model.open_finding(self, on: Int) -> Int? {
  latest = try @findings().filter(found_on => found_on <= on).max()
  for closing in latest..=on {
    fleet = @fleet(closing)
    is_held = @aircraft.any(each => each.has_own_finding(closing))
    if fleet.size > 0 and fleet.all(each => each.is_clean(latest, closing)) and not is_held {
      return none
    }
  }

  latest
}

fn Model.due(self, awaited: Airframe) -> Int {
  var counts_as_of = List<Int>()
  for each in @aircraft {
    for inspection in each.results {
      if inspection.is_clean or awaited.is_clean(inspection.on, today) { continue }
      if inspection.on < awaited.joined and @open_finding(awaited.joined) is none { continue }
      counts_as_of.push(max(max(inspection.on, awaited.joined), each.joined))
    }
  }

  @last_day(counts_as_of.min() else panic("the latest finding counts"))
}

fn Model.previous_line(self, first: Int) -> Text {
  inspected = @fleet(first - 1).count(each => each.has_result(first - @days, first - 1))
  warning = if inspected < @required(first - 1) { ", SHORT" } else { "" }
  "Previous interval: {inspected} inspected (normal sample {@required(first - 1)}){warning}"
}

// The lines from "Previous interval" on, without the blank ones or the tables' padding.
fn Model.lines(self) -> List<Text> {
  (fleet, last, open) = (@fleet(today), @last_day(today), @open_finding(today))
  first = last + 1 - @days
  (done, rest) = (
    fleet.filter(each => each.is_done(open, first)),
    fleet.filter(each => not each.is_done(open, first)),
  )

  most = fleet.map(each => each.hours_since(first)).max()
  var visits = List<(Int, Int, Text)>()
  by_preference = rest.sorted_by(each => {
    (each.hours_since(first) != most, @away.has(each.tail), -each.hours_since())
  })

  for each in by_preference {
    is_highest = each.hours_since(first) == most
    if open is none and not is_highest and done.size + visits.size >= @required(today) { break }
    is_awaited = open is some(latest) and not each.is_clean(latest, today)
    due = if is_awaited { @due(each) } else { last }
    why = reason(open is not none, is_awaited, is_highest and not each.has_result(first, last))
    cells = "{each.tail} {each.hours_since()}.00 {each.last_inspected()} {date(due)}"
    visits.push(
      (due, -each.hours_since(), "{cells}{if due < today { " OVERDUE" } else { "" }} {why}")
    )
  }

  var lines: List<Text> = [@previous_line(first)]
  if @away.size > 0 { lines.push("Away: {@away.join(", ")}") }
  lines.push("Done in this interval: {done.size} aircraft")
  if done.size > 0 { lines.push("Tail Last inspected") }
  for each in done { lines.push("{each.tail} {each.last_inspected()}") }
  if visits.is_empty() { return lines + ["Nothing left to inspect in this interval."] }
  lines.push("Inspect {visits.size} aircraft:")
  lines.push("Tail Hours since Last inspected Due Why")
  lines + visits.sorted().map(visit => visit.2)
}

fn Airframe.is_done(self, open: Int?, first: Int) -> Bool {
  latest = open else return @has_result(first, today)
  @is_clean(max(latest, first - 1), today)
}

table reason(is_open: Bool, is_awaited: Bool, has_most: Bool) -> Str {
  false | _     | true  => "most hours since inspection"
  false | _     | false => "next by hours, to fill the sample"
  true  | true  | true  => "escalation: not yet inspected clean; most hours"
  true  | true  | false => "escalation: not yet inspected clean"
  true  | false | true  => "escalation: clean, but others aren't; most hours"
  true  | false | false => "escalation: clean, but others aren't"
}

fn Model.printed(self) -> List<Text> {
  var listed = List<Text>(), hours = List<Text>(), results = List<Text>()
  for each in @aircraft.reversed() {
    joined: Text = if each.joined < 0 { "" } else { date(each.joined) }
    left: Text = if each.left > today { "" } else { date(each.left) }
    listed.push("{each.tail},{joined},{left}")
    hours.push("{each.tail},{each.flown}")
    for inspection in each.results.reversed() {
      outcome = if inspection.is_clean { "clean" } else { "finding" }
      results.push("{each.tail},{date(inspection.on)},{inspection.hours},{outcome}")
    }
  }

  records = records_of(listed, hours, results)
  interval = Interval.holding(records.date, day(date(@start)), @days) else panic("it's in range")
  text = report.interval_text(Progress.make(records, @percent, interval, Set.of(@away.reversed())))
  text.lines()[5..].filter(line => line != "").map(line => line.words().list().join(" "))
}

// Results fall on any day, even before it joined or after it left, and often share one.
// The whole fleet is inspected on the day of the campaign, or few escalations would ever close.
fn draw_airframe(edit rng: random.Rng, id: Int, finding_odds: Int, campaign: Int) -> Airframe {
  joined = if rng.below(2) == 0 { -99 } else { rng.below(today + 1) }
  leaves = id > 0 and rng.below(4) == 0
  left = if leaves { max(joined, rng.below(today + 1)) } else { never_left }
  var days = List.filled_by(rng.below(6), _ => Int(rng.below(today + 1)))
  if joined <= campaign { days.push(campaign) }
  var flown = 0, results = List<Result>()
  for on in days.sorted() {
    flown += rng.below(3)
    results.push(Result { on, hours: flown, is_clean: rng.below(finding_odds) > 0 })
  }

  Airframe { tail: "N{id}", joined, left, flown: flown + rng.below(3), results }
}

test "a plan by intervals matches the model" (seed: u32, percent: Percent) {
  var rng = random.new(seed)
  for attempt in 0..12 {
    (finding_odds, campaign) = (3 + attempt, rng.below(today + 1))
    aircraft =
      List.filled_by(1 + rng.below(5), id => draw_airframe(edit rng, id, finding_odds, campaign))
    for days in [1, 3, 7] {
      model = Model { aircraft, start: rng.below(40) - 20, days, percent }
      expect model.printed() == model.lines()

      away = model.fleet(today).filter(_ => rng.below(2) == 0).map(each => Tail(each.tail))
      passing_over = Model { ..model, away }
      expect passing_over.printed() == passing_over.lines()
    }
  }
}
