// Compares plans with a model that lives through the fleet's history a day at a time, as the Rust
// does. escalation_model.tests works back from the latest finding instead.
import ./helpers { day, records_of }
import ./plan { Percent, Plan }
import ./records { Tail }

// With few aircraft and few hours, ties and cleared fleets are common.
type Id = Int where 0 <= it <= 3
type Flight = Int where 0 <= it <= 3
type Event = fly(Id, Flight) | clean(Id) | all_clean | finding(Id) | join | leave(Id) | next_day
type History = List<Event> where it.size <= 60

data Airframe { joined: Text = "", left: Text = "", flown: Int = 0, since: Int = 0 }

type Model {
  today: Int = 0,
  aircraft: List<Airframe> = [Airframe {}, Airframe {}],
  results: List<Text> = [],
  is_escalated: Bool = false,
  has_finding_today: Bool = false,
  clean_since_finding: Set<Int> = Set(),
}

fn Model.date(self) -> Text {
  "{day("2026-01-01").plus_days(@today) else panic("it's in range")}"
}

fn Model.fleet(self) -> List<Int> {
  List.filled_by(@aircraft.size, id => Int(id)).filter(id => @aircraft[id].left == "")
}

fn Model.inspect(edit self, id: Int, result: Str) {
  if not @fleet().has(id) { return }
  @results.push("N{id},{@date()},{@aircraft[id].flown},{result}")
  @aircraft[id].since = 0
  if result == "finding" {
    @is_escalated = true
    @has_finding_today = true
    @clean_since_finding = Set()
  } else if not @has_finding_today {
    @clean_since_finding.add(id)
  }
}

fn Model.end_day(edit self) {
  fleet = @fleet()
  if fleet.size > 0 and fleet.all(id => @clean_since_finding.has(id)) { @is_escalated = false }
  @has_finding_today = false
  @today += 1
}

fn Model.apply(edit self, event: Event) {
  match event {
    :fly(id, hours) => if @fleet().has(id) {
      @aircraft[id].flown += hours
      @aircraft[id].since += hours
    }
    :clean(id) => @inspect(id, "clean")
    :all_clean => for id in @fleet() { @inspect(id, "clean") }
    :finding(id) => @inspect(id, "finding")
    :join => if @aircraft.size < 10 { @aircraft.push(Airframe { joined: @date() }) }
    :leave(id) => if @fleet().has(id) { @aircraft[id].left = @date() }
    :next_day => @end_day()
  }
}

fn Model.sample(self, percent: Percent, away: [Int] = []) -> List<Text> {
  ranked = @fleet().sorted_by(id => -@aircraft[id].since)
  most = @aircraft[ranked[0]].since
  var sample = List<Int>()
  for id in ranked.sorted_by(id => away.has(id) and @aircraft[id].since < most) {
    is_short = sample.size * 10_000 < percent.units * ranked.size
    if @is_escalated or is_short or @aircraft[id].since == most { sample.push(id) }
  }

  ranked.filter(id => sample.has(id)).map(id => "N{id}")
}

fn Model.check(self, percent: Percent, is_reversed: Bool, is_away: [Bool; 10]) {
  var fleet = List<Text>(), hours = List<Text>()
  for id, airframe in @aircraft {
    fleet.push("N{id},{airframe.joined},{airframe.left}")
    hours.push("N{id},{airframe.flown}")
  }

  results = if is_reversed { @results.reversed() } else { copy @results }
  records = records_of(fleet, hours, results)
  made = Plan.make(records, percent)
  expect made.sample == @sample(percent)
  expect made.fleet.map((_, standing) => standing.hours_since.units)
    == @fleet().map(id => @aircraft[id].since * 100)

  expect (made.escalation is :open(_, _)) == @is_escalated
  if made.escalation is :open(_, awaiting) {
    expect awaiting.keys()
      == @fleet().filter(id => not @clean_since_finding.has(id)).map(id => "N{id}")
  }

  away = @fleet().filter(id => is_away[id])
  passing_over = Plan.make(records, percent, Set.of(away.map(id => Tail("N{id}"))))
  expect passing_over.sample == @sample(percent, away)
  expect passing_over.fleet == made.fleet and passing_over.escalation == made.escalation
}

test "each day's plan matches the model" (
  history: History,
  percent: Percent,
  is_reversed: Bool,
  is_away: [Bool; 10],
) {
  var model = Model {}
  for event in history + [:next_day] {
    model.apply(event)

    // An empty fleet is refused, which cross_checks.tests covers.
    if event is :next_day and model.fleet().size > 0 { model.check(percent, is_reversed, is_away) }
  }
}
